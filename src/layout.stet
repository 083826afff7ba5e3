// Where the graph keeps its totals and the starts of its lists, in the header page.
import ./memory { pair_at, same_outside }
import ./pager { Damaged, Pager, page_size, user_header_at }
import ./state { max_steps }
import ./sums

// Each of these takes eight bytes.
pub type Field =
  | root  // the start state, or 0 if there are no words
  | word_count
  | state_count
  | bucket_count  // the size of the lookup table
  | used_bytes    // in the slots of live states
  | free_bytes    // in the slots on the free lists
  | fresh_slot    // the address of the unused end of the newest page of slots, or 0

pub const free_lists_at = user_header_at + 8 * Field.all.size
pub const directories_at = free_lists_at + 4 * (max_steps + 1)
pub const max_directories = (sums.header_sums_at - directories_at) / 4

spec fn cell_of(field: Field) -> Int { user_header_at / 4 + 2 * Int(field) }

pub spec fn total(cells: [u32], field: Field) -> Int { pair_at(cells, cell_of(field)) }

// Says whether this cell of the header is one that storing or freeing a state may change.
pub spec fn is_for_slots(cell: Int) -> Bool {
  cell_of(:state_count) <= cell < cell_of(:bucket_count)
    or cell_of(:used_bytes) <= cell < directories_at / 4
}

pub spec fn is_part_of(cell: Int, field: Field) -> Bool {
  cell_of(field) <= cell < cell_of(field) + 2
}

pub spec fn leads_to_free_space(cell: Int) -> Bool {
  cell_of(:fresh_slot) <= cell < directories_at / 4
}

pub spec fn only_changes(before: [u32], after: [u32], field: Field) -> Bool {
  same_outside(before, after, cell_of(field), cell_of(field) + 2)
}

// Returns the address of the link to the first free slot for a state with this many steps.
pub fn free_list_link(step_count: Size) -> Size {
  require step_count <= max_steps

  free_lists_at + 4 * step_count
}

// Returns the address of the link to one of the lookup table's directory pages.
pub fn directory_link(index: Size) -> Size {
  if index >= max_directories { fail out_of_range(:bucket_count) }
  directories_at + 4 * index
}

// Only the words can outnumber the file's bytes. Loops rely on this limit to end in a damaged file.
pub fn get(edit pager: Pager, field: Field) -> Size {
  claim pager.cells() == (old pager).cells() and pager.follows(old pager)
  claim if succeeds and pager.is_faithful { result == total(pager.cells(), field) }

  value = Size.of(pager.get64(user_header_at + 8 * Int(field))) else fail out_of_range(field)
  if field != :word_count and value > pager.page_count() * page_size { fail out_of_range(field) }
  value
}

pub fn set(edit pager: Pager, field: Field, value: Size) {
  claim pager.follows(old pager)
  claim if succeeds {
    total(pager.cells(), field) == value and only_changes((old pager).cells(), pager.cells(), field)
  }

  pager.set64(user_header_at + 8 * Int(field), u64(value))
}

pub fn adjust(edit pager: Pager, field: Field, change: Int) {
  claim pager.follows(old pager)
  claim if succeeds { only_changes((old pager).cells(), pager.cells(), field) }

  value = Size.of(get(edit pager, field) + change) else fail out_of_range(field)
  set(edit pager, field, value)
}

pub fn out_of_range(field: Field) -> Damaged {
  Damaged { problem: "its header's {field.name} is out of range" }
}

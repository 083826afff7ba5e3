// Keeps each state in a slot inside one page. A slot has a count of the references to it, a link
// and the encoded state. The link chains live slots in the lookup table, and free ones in a list
// for each size.
import ./heap { Heap, is_heap, keeps_table, width }
import ./layout
import ./memory { has_bytes }
import ./pager { Damaged, Pager, page_size, usable_size }
import ./state { State, StateId }

pub const unit = 4  // A slot's id is its address divided by this.
const link_at = 4
const state_at = 8

pub spec fn are_sound(pager: Pager) -> Bool {
  pager.is_faithful and is_heap(pager.cells(), pager.heap)
}

pub fn size_for(step_count: Size) -> Size {
  claim result == unit * width(step_count)

  (state_at + state.encoded_size(step_count)).round_up(unit)
}

pub fn address(id: StateId) -> Size {
  if Int(id) * unit < page_size { fail Damaged { problem: "a link leads into the header" } }
  Int(id) * unit
}

// Returns the address of this slot's link.
pub fn link(id: StateId) -> Size { address(id) + link_at }

pub fn load(edit pager: Pager, id: StateId) -> State {
  claim pager.cells() == (old pager).cells() and pager.follows(old pager)
  claim if succeeds and are_sound(pager) and pager.heap.is_live(id) {
    state.is_encoding(pager.heap.contents[id], result.steps.size)
      and state.encodes(pager.heap.contents[id], result.is_final, result.steps)
  }

  proof if are_sound(pager) and pager.heap.is_live(id) { slot_starts_with_contents(pager, id) }
  pager.view(address(id), state_at, slot => state.decode(slot[state_at..]))
    else fail Damaged { problem: "state {id} is malformed" }
}

pub fn load_encoded(edit pager: Pager, id: StateId) -> List<u8> {
  claim pager.cells() == (old pager).cells() and pager.follows(old pager)
  claim if succeeds { state.is_encoded(result) }
  claim if succeeds and are_sound(pager) and pager.heap.is_live(id) {
    result == pager.heap.contents[id]
  }

  load(edit pager, id).encode()
}

pub fn holds(edit pager: Pager, id: StateId, encoded: [u8]) -> Bool {
  claim pager.cells() == (old pager).cells() and pager.follows(old pager)

  // Every byte counts, so a state only matches itself.
  claim if succeeds and are_sound(pager) and pager.heap.is_live(id) and state.is_encoded(encoded) {
    result == (pager.heap.contents[id] == encoded)
  }

  proof if are_sound(pager) and pager.heap.is_live(id) { slot_starts_with_contents(pager, id) }
  pager.view(address(id), state_at, slot => slot[state_at..].starts_with(encoded))
}

// Counts the steps that lead to this state, and the header's link if it's the root.
pub fn references(edit pager: Pager, id: StateId) -> u32 {
  claim pager.cells() == (old pager).cells() and pager.follows(old pager)
  claim if succeeds and pager.is_faithful { result == memory.cell_at(pager.cells(), id) }
  claim if succeeds and are_sound(pager) and pager.heap.is_live(id) {
    result == pager.heap.references[id]
  }

  pager.get32(address(id))
}

fn set_references(edit pager: Pager, id: StateId, count: u32) {
  require count > 0
  claim pager.follows(old pager)
  claim if succeeds
      and pager.is_faithful
      and are_sound(old pager)
      and (old pager).heap.is_live(id) {
    is_count_set(old pager, pager, id, count)
  }

  spec before = pager
  pager.set32(address(id), count)
  pager.heap =
    proof_only(Heap { ..pager.heap, references: pager.heap.references.with_item_at(id, count) })
  proof if are_sound(before) and before.heap.is_live(id) {
    heap.recounting(before.cells(), before.heap, pager.cells(), pager.heap, id, count)
  }
}

// Only this state's reference count has changed, and it's now `count`.
pub spec fn is_count_set(before: Pager, after: Pager, id: StateId, count: Int) -> Bool {
  are_sound(after)
    and 0 < count <= u32.max_value()
    and keeps_table(before.cells(), before.heap, after.cells(), after.heap, 0)
    and after.heap.contents == before.heap.contents
    and after.heap.references == before.heap.references.with_item_at(id, u32(count))
}

pub fn add_reference(edit pager: Pager, id: StateId) {
  count = references(edit pager, id)
  if count == 0 or count == u32.max_value() { fail miscounted(id) }
  set_references(edit pager, id, count + 1)
}

// The state has to have another reference. The last one goes with `free`.
pub fn drop_reference(edit pager: Pager, id: StateId) {
  count = references(edit pager, id)
  if count < 2 { fail miscounted(id) }
  set_references(edit pager, id, count - 1)
}

pub fn miscounted(id: StateId) -> Damaged {
  Damaged { problem: "state {id} has the wrong reference count" }
}

// Stores a state in the slot of that size that was freed last, if there is one. So a state that's
// freed and stored again by one edit tends to stay where it was.
pub fn allocate(edit pager: Pager, encoded: [u8], reference_count: u32 = 1) -> StateId {
  claim pager.follows(old pager)
  claim if succeeds
      and goes_on(old pager, pager)
      and state.is_encoded(encoded)
      and reference_count > 0 {
    not (old pager).heap.is_live(result)
      and is_stored(old pager, pager, result, encoded, reference_count)
  }

  step_count = state.step_count(encoded) else panic("these bytes come from State.encode")
  id = reuse(edit pager, step_count) else fresh_slot(edit pager, step_count)

  spec before = pager
  pager.set32(address(id), reference_count)
  pager.write(address(id) + state_at, encoded)
  pager.heap = proof_only(pager.heap.with_state(id, encoded, reference_count))
  proof if are_sound(before)
      and goes_on(old pager, pager)
      and state.is_encoded(encoded)
      and reference_count > 0 {
    heap.filling(before.cells(), before.heap, pager.cells(), id, encoded, step_count)
  }

  adjust(edit pager, :used_bytes, size_for(step_count))
  adjust(edit pager, :state_count, 1)
  id
}

// The slots were sound, and no wrong page has been read since.
pub spec fn goes_on(before: Pager, after: Pager) -> Bool { are_sound(before) and after.is_faithful }

// Only this slot's state has changed.
pub spec fn is_stored(before: Pager, after: Pager, id: StateId, encoded: [u8], count: u32) -> Bool {
  are_sound(after)
    and keeps_table(before.cells(), before.heap, after.cells(), after.heap, id)
    and after.heap.contents == before.heap.contents.with_item_at(id, encoded)
    and after.heap.references == before.heap.references.with_item_at(id, count)
}

// No state has changed, and nor has the lookup table.
spec fn keeps_states_and_table(before: Pager, after: Pager) -> Bool {
  are_sound(after)
    and keeps_table(before.cells(), before.heap, after.cells(), after.heap, 0)
    and after.heap.contents == before.heap.contents
    and after.heap.references == before.heap.references
}

spec fn is_free(pager: Pager, id: StateId, step_count: Int) -> Bool {
  pager.heap.roles[id] == :count(step_count) and not pager.heap.is_live(id)
}

// Takes a slot off the free list for this size, unless that's empty.
fn reuse(edit pager: Pager, step_count: Size) -> StateId? {
  claim pager.follows(old pager)
  claim if succeeds and goes_on(old pager, pager) {
    keeps_states_and_table(old pager, pager)
      and (result is not some(id) or is_free(pager, id, step_count))
  }

  list = layout.free_list_link(step_count)
  id = pager.get32(list)
  if id == 0 { return none }
  if references(edit pager, id) != 0 { fail miscounted(id) }
  pager.set32(list, pager.get32(link(id)))
  proof if goes_on(old pager, pager) {
    heap.reusing((old pager).cells(), pager.heap, pager.cells(), id, step_count)
  }

  adjust(edit pager, :free_bytes, -size_for(step_count))
  id
}

fn fresh_slot(edit pager: Pager, step_count: Size) -> StateId {
  require step_count <= state.max_steps
  claim pager.follows(old pager)
  claim if succeeds and goes_on(old pager, pager) {
    keeps_states_and_table(old pager, pager) and is_free(pager, result, step_count)
  }

  size = size_for(step_count)
  var start = layout.get(edit pager, :fresh_slot)
  if start == 0 or start % page_size + size > usable_size { start = pager.add_page() * page_size }
  layout.set(edit pager, :fresh_slot, start + size)
  id = StateId.of(start / unit) else fail layout.out_of_range(:fresh_slot)
  proof if goes_on(old pager, pager) {
    heap.cutting((old pager).cells(), pager.heap, pager.cells(), id, step_count)
  }

  pager.heap = proof_only(pager.heap.with_slot(id, step_count))
  id
}

// The state has to be out of the lookup table, since its link is reused.
pub fn free(edit pager: Pager, id: StateId, step_count: Size) {
  spec was = (old pager).heap
  spec is_valid = was.is_live(id) and state.is_encoding(was.contents[id], step_count)
  claim pager.follows(old pager)
  claim if succeeds and goes_on(old pager, pager) and is_valid {
    is_stored(old pager, pager, id, [], 0)
  }

  size = size_for(step_count)
  list = layout.free_list_link(step_count)
  pager.set32(address(id), 0)
  pager.set32(link(id), pager.get32(list))
  pager.set32(list, id)
  proof if goes_on(old pager, pager) and is_valid {
    heap.freeing((old pager).cells(), was, pager.cells(), id, step_count)
  }

  pager.heap = proof_only(was.with_state(id, [], 0))
  adjust(edit pager, :free_bytes, size)
  adjust(edit pager, :used_bytes, -size)
  adjust(edit pager, :state_count, -1)
}

fn adjust(edit pager: Pager, field: layout.Field, change: Int) {
  require field is :state_count | :used_bytes | :free_bytes
  claim pager.follows(old pager)
  claim if succeeds and goes_on(old pager, pager) { keeps_states_and_table(old pager, pager) }

  layout.adjust(edit pager, field, change)
  proof if goes_on(old pager, pager) {
    heap.slots_stay((old pager).cells(), pager.heap, pager.cells(), pager.heap)
  }
}

proof fn slot_starts_with_contents(pager: Pager, id: StateId) {
  require are_sound(pager), pager.heap.is_live(id)
  claim pager.bytes_from(unit * id)[state_at..].starts_with(pager.heap.contents[id])
  claim state.is_encoded(pager.heap.contents[id])

  pager.reads_its_bytes(unit * id + state_at, pager.heap.contents[id])
}

// Keeps each state in a slot inside one page. A slot has a count of the references to it, a link
// and the encoded state. The link chains live slots in the lookup table, and free ones in a list
// for each size.
import ./layout
import ./pager { Damaged, Pager, page_size, usable_size }
import ./state { State, StateId }

pub const unit = 4  // A slot's id is its address divided by this.
const link_at = 4
const state_at = 8

pub fn size_for(step_count: Size) -> Size {
  (state_at + state.encoded_size(step_count)).round_up(unit)
}

pub fn address(id: StateId) -> Size {
  if Int(id) * unit < page_size { fail Damaged { problem: "a link leads into the header" } }
  Int(id) * unit
}

// Returns the address of this slot's link.
pub fn link(id: StateId) -> Size { address(id) + link_at }

pub fn load(edit pager: Pager, id: StateId) -> State {
  pager.view(address(id), state_at, slot => state.decode(slot[state_at..]))
    else fail Damaged { problem: "state {id} is malformed" }
}

pub fn holds(edit pager: Pager, id: StateId, encoded: [u8]) -> Bool {
  pager.view(address(id), state_at, slot => slot[state_at..].starts_with(encoded))
}

// Counts the steps that lead to this state, and the header's link if it's the root.
pub fn references(edit pager: Pager, id: StateId) -> u32 { pager.get32(address(id)) }

pub fn add_reference(edit pager: Pager, id: StateId) {
  count = references(edit pager, id)
  if count == 0 or count == u32.max_value() { fail miscounted(id) }
  pager.set32(address(id), count + 1)
}

// The state has to have another reference. The last one goes with `free`.
pub fn drop_reference(edit pager: Pager, id: StateId) {
  count = references(edit pager, id)
  if count < 2 { fail miscounted(id) }
  pager.set32(address(id), count - 1)
}

pub fn miscounted(id: StateId) -> Damaged {
  Damaged { problem: "state {id} has the wrong reference count" }
}

// Stores a state in the slot of that size that was freed last, if there is one. So a state that's
// freed and stored again by one edit tends to stay where it was.
pub fn allocate(edit pager: Pager, encoded: [u8], reference_count: u32 = 1) -> StateId {
  step_count = state.step_count(encoded) else panic("these bytes come from State.encode")
  size = size_for(step_count)
  list = layout.free_list_link(step_count)
  var id = pager.get32(list)
  if id == 0 {
    id = fresh_slot(edit pager, size)
  } else {
    if references(edit pager, id) != 0 { fail miscounted(id) }
    pager.set32(list, pager.get32(link(id)))
    layout.adjust(edit pager, :free_bytes, -size)
  }

  pager.set32(address(id), reference_count)
  pager.write(address(id) + state_at, encoded)
  layout.adjust(edit pager, :used_bytes, size)
  layout.adjust(edit pager, :state_count, 1)
  id
}

fn fresh_slot(edit pager: Pager, size: Size) -> StateId {
  var start = layout.get(edit pager, :fresh_slot)
  if start == 0 or start % page_size + size > usable_size { start = pager.add_page() * page_size }
  layout.set(edit pager, :fresh_slot, start + size)
  StateId.of(start / unit) else fail layout.out_of_range(:fresh_slot)
}

// The state has to be out of the lookup table, since its link is reused.
pub fn free(edit pager: Pager, id: StateId, step_count: Size) {
  size = size_for(step_count)
  list = layout.free_list_link(step_count)
  pager.set32(address(id), 0)
  pager.set32(link(id), pager.get32(list))
  pager.set32(list, id)
  layout.adjust(edit pager, :free_bytes, size)
  layout.adjust(edit pager, :used_bytes, -size)
  layout.adjust(edit pager, :state_count, -1)
}

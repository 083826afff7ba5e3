// The stored states, as the graph sees them: a slot and its place in the lookup table, together.
// The claims here are about whole states, so the code above needn't know about bytes or chains.
import ./automaton { is_live }
import ./heap { id_count }
import ./layout
import ./lookup
import ./pager { Pager, is_blank }
import ./slots
import ./state { State, StateId, encodes, is_encoding }

// For proofs: each id's state, and a rank that's higher for a state that was stored later.
pub spec data Picture { states: List<State>, ranks: List<Int>, next_rank: Int }
  where states.size == id_count and ranks.size == id_count

pub spec fn Picture.empty() -> Picture {
  claim result.next_rank == 0 and every each in result.states { each.is_empty() }

  ids = range_list(0, id_count)
  Picture { states: ids.map(_ => State.new()), ranks: ids.map(_ => 0), next_rank: 0 }
}

pub spec fn Picture.with_state(self, id: StateId, added: State) -> Picture {
  Picture {
    states: @states.with_item_at(id, added),
    ranks: @ranks.with_item_at(id, @next_rank),
    next_rank: @next_rank + 1,
  }
}

pub spec fn Picture.without(self, id: StateId) -> Picture {
  Picture { ..self, states: @states.with_item_at(id, State.new()) }
}

// No two states are the same, and each was stored after its targets.
pub spec fn Picture.is_reduced(self) -> Bool {
  automaton.is_ranked(@states, @ranks)
    and @next_rank >= 0
    and every id: StateId { not is_live(@states, id) or @ranks[id] < @next_rank }
}

pub proof fn Picture.stays_reduced(self, id: StateId, added: State) {
  require @is_reduced(), not is_live(@states, id), not @states.has(added)
  require automaton.leads_to_live_states(@states, added)
  claim @with_state(id, added).is_reduced()
}

// The file has just the states of `pager.picture`, each in its own slot and in the lookup table.
pub spec fn is_sound(pager: Pager) -> Bool {
  opaque
  lookup.is_sound(pager) and every id: StateId { is_in_file(pager, id) }
}

spec fn is_in_file(pager: Pager, id: StateId) -> Bool {
  pager.chains.has(id) == pager.heap.is_live(id)
    and is_live(pager.states(), id) == pager.heap.is_live(id)
    and (not pager.heap.is_live(id) or is_encoding_of(pager.heap.contents[id], pager.states()[id]))
}

spec fn is_encoding_of(bytes: [u8], whole: State) -> Bool {
  opaque
  is_encoding(bytes, whole.steps.size) and encodes(bytes, whole.is_final, whole.steps)
}

pub spec fn root_id(pager: Pager) -> Int { layout.total(pager.cells(), :root) }

// The file was sound, and no wrong page has been read since.
pub spec fn goes_on(before: Pager, after: Pager) -> Bool { is_sound(before) and after.is_faithful }

// Nothing has changed but the cache.
pub spec fn only_reads(before: Pager, after: Pager) -> Bool {
  after.follows(before)
    and after.cells() == before.cells()
    and after.heap == before.heap
    and after.chains == before.chains
    and after.picture == before.picture
    and (not goes_on(before, after) or is_sound(after))
}

// The file is sound, has this picture and these reference counts, and has the root that it had.
pub spec fn becomes(before: Pager, after: Pager, picture: Picture, references: [u32]) -> Bool {
  is_sound(after)
    and after.picture == picture
    and after.heap.references == references
    and root_id(after) == root_id(before)
}

pub proof fn live_states_have_references(pager: Pager) {
  require is_sound(pager)
  claim pager.is_faithful and not is_live(pager.states(), 0)
  claim every id: StateId {
    is_live(pager.states(), id) == (pager.heap.references[id] > 0)
  }
}

// Starts a file with no states, in a pager that has just a blank header.
pub fn create(edit pager: Pager, expected_states: Size = 0) {
  claim pager.follows(old pager)
  claim if succeeds and pager.is_faithful and is_blank((old pager).cells()) {
    is_sound(pager) and pager.picture == Picture.empty() and root_id(pager) == 0
  }

  pager.picture = proof_only(Picture.empty())
  lookup.create(edit pager, expected_states)
}

pub fn load(edit pager: Pager, id: StateId) -> State {
  claim only_reads(old pager, pager)
  claim if succeeds and goes_on(old pager, pager) and is_live(pager.states(), id) {
    result == pager.states()[id]
  }

  slots.load(edit pager, id)
}

pub fn references(edit pager: Pager, id: StateId) -> u32 {
  claim only_reads(old pager, pager)
  claim if succeeds and goes_on(old pager, pager) and is_live(pager.states(), id) {
    result == pager.heap.references[id]
  }

  slots.references(edit pager, id)
}

pub fn add_reference(edit pager: Pager, id: StateId) {
  claim pager.follows(old pager)
  claim if succeeds and goes_on(old pager, pager) and is_live((old pager).states(), id) {
    is_count_changed(old pager, pager, id, 1)
  }

  slots.add_reference(edit pager, id)
  proof if goes_on(old pager, pager) and is_live(pager.states(), id) {
    recounting(old pager, pager, id)
  }
}

// The state has to have another reference. The last one goes with `remove`.
pub fn drop_reference(edit pager: Pager, id: StateId) {
  claim pager.follows(old pager)
  claim if succeeds and goes_on(old pager, pager) and is_live((old pager).states(), id) {
    is_count_changed(old pager, pager, id, -1)
  }

  slots.drop_reference(edit pager, id)
  proof if goes_on(old pager, pager) and is_live(pager.states(), id) {
    recounting(old pager, pager, id)
  }
}

// Only this state's reference count has changed, by this much.
pub spec fn is_count_changed(before: Pager, after: Pager, id: StateId, change: Int) -> Bool {
  count = before.heap.references[id] + change
  0 < count <= u32.max_value()
    and becomes(before, after, before.picture, before.heap.references.with_item_at(id, u32(count)))
}

// A state, and the bytes that it's stored and looked up by.
pub type Encoded { bytes: List<u8>, pub readonly state: ProofOnly<State> }
  claim is_encoding_of(@bytes, @state)

pub fn Encoded.of(whole: State) -> Encoded {
  claim result.state == whole

  Encoded { bytes: whole.encode(), state: proof_only(whole) }
}

// Returns the stored state that's the same as this one, if there is one.
pub fn find(edit pager: Pager, wanted: Encoded) -> StateId? {
  spec states = (old pager).states()
  claim only_reads(old pager, pager)
  claim if succeeds and goes_on(old pager, pager) {
    match result {
      some(twin) => is_live(states, twin) and states[twin] == wanted.state
      none => every id: StateId { not is_live(states, id) or states[id] != wanted.state }
    }
  }

  prove if is_sound(pager) {
    every id: StateId {
      lookup.lists(pager, id, wanted.bytes) == (is_live(states, id) and states[id] == wanted.state)
    }
  }

  lookup.find(edit pager, wanted.bytes)
}

// Stores a state that `find` doesn't find.
pub fn add(edit pager: Pager, added: Encoded, reference_count: u32 = 1) -> StateId {
  require reference_count > 0
  spec was = old pager
  claim pager.follows(was)
  claim if succeeds and goes_on(was, pager) and not added.state.is_empty() {
    not is_live(was.states(), result)
      and becomes(
        was,
        pager,
        was.picture.with_state(result, added.state),
        was.heap.references.with_item_at(result, reference_count),
      )
  }

  id = slots.allocate(edit pager, added.bytes, reference_count)
  proof if goes_on(was, pager) { lookup.slot_changes(was, pager, id) }

  lookup.insert(edit pager, id, added.bytes)
  pager.picture = proof_only(pager.picture.with_state(id, added.state))
  id
}

// Takes out the state with this id, which is `removed`.
pub fn remove(edit pager: Pager, id: StateId, removed: State) {
  spec was = old pager
  spec is_valid = is_live(was.states(), id) and was.states()[id] == removed
  claim pager.follows(was)
  claim if succeeds and goes_on(was, pager) and is_valid {
    becomes(was, pager, was.picture.without(id), was.heap.references.with_item_at(id, 0))
  }

  prove if is_sound(was) { is_in_file(was, id) }
  lookup.remove(edit pager, id, removed.encode())
  spec unlisted = pager
  slots.free(edit pager, id, removed.steps.size)
  proof if goes_on(was, pager) and is_valid { lookup.slot_changes(unlisted, pager, id) }
  pager.picture = proof_only(pager.picture.without(id))
}

// Sets the root or the number of words.
pub fn set_total(edit pager: Pager, field: layout.Field, value: Size) {
  require field is :root | :word_count
  claim pager.follows(old pager)
  claim if succeeds and goes_on(old pager, pager) {
    is_sound(pager) and root_id(pager) == if field is :root { value } else { root_id(old pager) }
  }

  layout.set(edit pager, field, value)
  proof if goes_on(old pager, pager) { lookup.total_changes(old pager, pager, field) }
}

proof fn recounting(before: Pager, after: Pager, id: StateId) {
  require is_sound(before), is_live(before.states(), id)
  require slots.is_count_set(before, after, id, after.heap.references[id])
  require after.chains == before.chains, after.picture == before.picture
  claim is_sound(after) and root_id(after) == root_id(before)

  lookup.slot_changes(before, after, 0)
}

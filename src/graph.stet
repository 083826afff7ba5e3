// The word graph: testing a word, and adding and removing words while the graph stays minimal.
//
// Between edits, every stored state accepts some ending, can be reached from the root and is in the
// lookup table, and no two have the same contents. Together these mean that no two are equivalent.
import ./automaton { agree, incoming, is_live, leads_to_live_states }
import ./layout
import ./pager { Pager }
import ./state { State, StateId, Step }
import ./stored { Encoded }

// Asks for a word to be in the list, or not to be.
pub data Change { word: Text, is_wanted: Bool }

// One change for each word. They're sorted, so that each state on their paths is opened just once.
pub type Batch { changes: List<Change> }

pub data Tally { added: Size, removed: Size }

// If several changes name one word, the last counts.
pub fn Batch.of(take changes: List<Change>) -> Batch {
  changes.reverse()
  changes.sort_by(change => change.word[..])
  changes.dedup_by(change => change.word[..])
  Batch { changes }
}

// Returns the pages of a graph with no words.
pub fn new() -> Pager {
  var pager = Pager.new()
  stored.create(edit pager)
  pager
}

// Returns none if there are no words.
pub fn root(edit pager: Pager) -> StateId? {
  id = StateId.of(layout.get(edit pager, :root)) else fail layout.out_of_range(:root)
  if id == 0 { none } else { id }
}

pub fn has(edit pager: Pager, word: Str) -> Bool {
  var id = root(edit pager) else return false
  for label in word.bytes {
    id = stored.load(edit pager, id).target(label) else return false
  }

  stored.load(edit pager, id).is_final
}

// After a failure the pages are half edited, and mustn't be committed.
pub fn apply(edit pager: Pager, batch: Batch) -> Tally {
  is_needed = batch.changes.map(change => has(edit pager, change.word) != change.is_wanted)
  var tally = Tally { added: 0, removed: 0 }
  if not is_needed.has(true) { return tally }

  start = root(edit pager)
  var draft = Draft { tip: open(edit pager, start) }
  for i, change in batch.changes {
    if not is_needed[i] { continue }
    draft.move_to(edit pager, change.word)
    draft.tip.is_final = change.is_wanted
    if change.is_wanted { tally.added += 1 } else { tally.removed += 1 }
  }

  draft.move_to(edit pager, "")
  end = close(edit pager, draft.tip)
  stored.set_total(edit pager, :root, Int(end else 0))
  word_count = Size.of(layout.get(edit pager, :word_count) + tally.added - tally.removed)
    else fail layout.out_of_range(:word_count)
  stored.set_total(edit pager, :word_count, word_count)
  tally
}

// The open states along one path from the root. Nothing stored leads to them, so a change to `tip`
// affects only the words that start with `labels`. Each parent lacks the step that the path takes.
type Draft { parents: List<State> = [], labels: List<u8> = [], tip: State }

// Closes the states that aren't on this word's path, and opens the rest of that path.
fn Draft.move_to(edit self, edit pager: Pager, word: [u8]) {
  shared = word.common_prefix(@labels).size
  while @labels.size > shared and @labels.pop() is some(label) {
    child = replace(edit @tip, @parents.pop() else panic("each label has a parent"))

    // allow(slow-guard): `link` goes over the steps anyway
    if close(edit pager, child) is some(id) { @tip.link(label, id) }
  }

  for label in word[shared..] {
    child = open(edit pager, @tip.unlink(label))
    @parents.push(replace(edit @tip, child))
    @labels.push(label)
  }
}

// Trades a reference to a stored state for a state that may be changed, and that holds a reference
// to each of its targets. A shared state is copied, and any other is taken out of the file.
fn open(edit pager: Pager, reference: StateId?) -> State {
  spec was = old pager
  spec is_valid = is_tidy(was) and (reference is not some(id) or held(was, id) > 0)
  claim pager.follows(was)
  claim if succeeds and pager.is_faithful and is_valid {
    is_tidy(pager)
      and agree(was.states(), pager.states())
      and result == state_for(was, reference)
      and leads_to_live_states(was.states(), result)
      and every id: StateId {
        held(pager, id) == held(was, id) - Int(reference == id) + result.links_to(id)
      }
  }

  id = reference else return State.new()
  proof if is_valid { held_states_are_live(was) }
  opened = stored.load(edit pager, id)
  if stored.references(edit pager, id) == 1 {
    stored.remove(edit pager, id, opened)
    proof if pager.is_faithful and is_valid { removing(was, pager, id) }
  } else {
    stored.drop_reference(edit pager, id)
    spec dropped = pager
    for at, step in opened.steps {
      invariant pager.follows(dropped)
      invariant if pager.is_faithful and is_valid {
        is_recounted(dropped, pager, opened.steps[..at], 1)
      }

      stored.add_reference(edit pager, step.target)
    }
  }

  opened
}

// Trades an open state for a reference to a stored one, or for none if it accepts nothing. Its
// targets are already merged, so an equivalent state has exactly the same contents.
fn close(edit pager: Pager, opened: State) -> StateId? {
  spec was = old pager
  spec is_valid = is_tidy(was) and every id: StateId { held(was, id) >= opened.links_to(id) }
  claim pager.follows(was)

  // Whether it's merged or not, the stored state has just the open one's steps, and ends a word
  // only if that does. So it accepts exactly the same endings.
  claim if succeeds and pager.is_faithful and is_valid { state_for(pager, result) == opened }

  claim if succeeds and pager.is_faithful and is_valid {
    is_tidy(pager)
      and agree(was.states(), pager.states())
      and leads_to_live_states(pager.states(), opened)
      and every id: StateId {
        held(pager, id) == held(was, id) + Int(result == id) - opened.links_to(id)
      }
  }

  if opened.is_empty() { return none }

  proof if is_valid { targets_are_live(was, opened) }
  encoded = Encoded.of(opened)
  if stored.find(edit pager, encoded) is some(twin) {
    stored.add_reference(edit pager, twin)
    spec merged = pager
    for at, step in opened.steps {
      invariant pager.follows(merged)
      invariant if pager.is_faithful and is_valid {
        is_recounted(merged, pager, opened.steps[..at], -1)
      }

      stored.drop_reference(edit pager, step.target)
    }

    return twin
  }

  id = stored.add(edit pager, encoded)
  proof if pager.is_faithful and is_valid { adding(was, pager, id, opened) }
  id
}

// Counts the references to a state that don't come from stored ones. The header has one to the
// root, and during an edit the open states have the others.
spec fn held(pager: Pager, id: StateId) -> Int {
  pager.heap.references[id] - incoming(pager.states(), id)
}

// The stored states are all different, have no loop, and are counted at least as often as they're
// linked to. This holds even during an edit.
spec fn is_tidy(pager: Pager) -> Bool {
  stored.is_sound(pager)
    and pager.picture.is_reduced()
    and every id: StateId { held(pager, id) >= 0 }
}

spec fn state_for(pager: Pager, reference: StateId?) -> State {
  if reference is some(id) { pager.states()[id] } else { State.new() }
}

// Each of these steps' targets has gained or lost a reference.
spec fn is_recounted(before: Pager, after: Pager, steps: [Step], change: Int) -> Bool {
  stored.is_sound(after) and after.picture == before.picture and every id: StateId {
    count = steps.count(step => step.target == id)
    after.heap.references[id]
      == before.heap.references[id] + if change > 0 { count } else { -count }
  }
}

proof fn held_states_are_live(pager: Pager) {
  require is_tidy(pager)
  claim every id: StateId { held(pager, id) == 0 or is_live(pager.states(), id) }

  stored.live_states_have_references(pager)
}

proof fn targets_are_live(pager: Pager, opened: State) {
  require is_tidy(pager), every id: StateId { held(pager, id) >= opened.links_to(id) }
  claim leads_to_live_states(pager.states(), opened)

  held_states_are_live(pager)
  prove every step in opened.steps { opened.links_to(step.target) > 0 }
}

// A state can go if its one reference is held, since then no step leads to it.
proof fn removing(before: Pager, after: Pager, id: StateId) {
  require is_tidy(before), held(before, id) > 0, before.heap.references[id] == 1
  require stored.becomes(
    before,
    after,
    before.picture.without(id),
    before.heap.references.with_item_at(id, 0),
  )
  claim is_tidy(after) and agree(before.states(), after.states())
  claim every other: StateId {
    held(after, other)
      == held(before, other) - Int(other == id) + before.states()[id].links_to(other)
  }

  automaton.replacing_a_state(before.states(), id, State.new())
  prove every from in 0..before.states().size { before.states()[from].links_to(id) == 0 } by {
    automaton.a_step_is_incoming(before.states(), from, id)
  }

  prove every from in before.states() {
    every step in from.steps { step.target != id }
  }

  prove after.picture.is_reduced()
}

proof fn adding(before: Pager, after: Pager, id: StateId, added: State) {
  require is_tidy(before), every other: StateId { held(before, other) >= added.links_to(other) }
  require not is_live(before.states(), id), not added.is_empty(), not before.states().has(added)
  require stored.becomes(
    before,
    after,
    before.picture.with_state(id, added),
    before.heap.references.with_item_at(id, 1),
  )
  claim is_tidy(after) and agree(before.states(), after.states())
  claim every other: StateId {
    held(after, other) == held(before, other) + Int(other == id) - added.links_to(other)
  }

  stored.live_states_have_references(before)
  targets_are_live(before, added)
  automaton.replacing_a_state(before.states(), id, added)
  before.picture.stays_reduced(id, added)
}

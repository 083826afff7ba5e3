// The word graph: testing a word, and adding and removing words while the graph stays minimal.
//
// Between edits, every stored state accepts some ending, can be reached from the root and is in the
// lookup table, and no two have the same contents. Together these mean that no two are equivalent.
import ./layout
import ./pager { Pager }
import ./state { State, StateId }
import ./stored { Encoded }

// Asks for a word to be in the list, or not to be.
pub data Change { word: Text, is_wanted: Bool }

// One change for each word. They're sorted, so that each state on their paths is opened just once.
pub type Batch { changes: List<Change> }

pub data Tally { added: Size, removed: Size }

// If several changes name one word, the last counts.
pub fn Batch.of(take changes: List<Change>) -> Batch {
  changes.reverse()
  changes.sort_by(change => change.word[..])
  changes.dedup_by(change => change.word[..])
  Batch { changes }
}

// Returns the pages of a graph with no words.
pub fn new() -> Pager {
  var pager = Pager.new()
  stored.create(edit pager)
  pager
}

// Returns none if there are no words.
pub fn root(edit pager: Pager) -> StateId? {
  id = StateId.of(layout.get(edit pager, :root)) else fail layout.out_of_range(:root)
  if id == 0 { none } else { id }
}

pub fn has(edit pager: Pager, word: Str) -> Bool {
  var id = root(edit pager) else return false
  for label in word.bytes {
    id = stored.load(edit pager, id).target(label) else return false
  }

  stored.load(edit pager, id).is_final
}

// After a failure the pages are half edited, and mustn't be committed.
pub fn apply(edit pager: Pager, batch: Batch) -> Tally {
  is_needed = batch.changes.map(change => has(edit pager, change.word) != change.is_wanted)
  var tally = Tally { added: 0, removed: 0 }
  if not is_needed.has(true) { return tally }

  start = root(edit pager)
  var draft = Draft { tip: open(edit pager, start) }
  for i, change in batch.changes {
    if not is_needed[i] { continue }
    draft.move_to(edit pager, change.word)
    draft.tip.is_final = change.is_wanted
    if change.is_wanted { tally.added += 1 } else { tally.removed += 1 }
  }

  draft.move_to(edit pager, "")
  end = close(edit pager, draft.tip)
  stored.set_total(edit pager, :root, Int(end else 0))
  word_count = Size.of(layout.get(edit pager, :word_count) + tally.added - tally.removed)
    else fail layout.out_of_range(:word_count)
  stored.set_total(edit pager, :word_count, word_count)
  tally
}

// The open states along one path from the root. Nothing stored leads to them, so a change to `tip`
// affects only the words that start with `labels`. Each parent lacks the step that the path takes.
type Draft { parents: List<State> = [], labels: List<u8> = [], tip: State }

// Closes the states that aren't on this word's path, and opens the rest of that path.
fn Draft.move_to(edit self, edit pager: Pager, word: [u8]) {
  shared = word.common_prefix(@labels).size
  while @labels.size > shared and @labels.pop() is some(label) {
    child = replace(edit @tip, @parents.pop() else panic("each label has a parent"))

    // allow(slow-guard): `link` goes over the steps anyway
    if close(edit pager, child) is some(id) { @tip.link(label, id) }
  }

  for label in word[shared..] {
    child = open(edit pager, @tip.unlink(label))
    @parents.push(replace(edit @tip, child))
    @labels.push(label)
  }
}

// Trades a reference to a stored state for a state that may be changed, and that holds a reference
// to each of its targets. A shared state is copied, and any other is taken out of the file.
fn open(edit pager: Pager, reference: StateId?) -> State {
  id = reference else return State.new()
  opened = stored.load(edit pager, id)
  if stored.references(edit pager, id) == 1 {
    stored.remove(edit pager, id, opened)
  } else {
    stored.drop_reference(edit pager, id)
    for step in opened.steps { stored.add_reference(edit pager, step.target) }
  }

  opened
}

// Trades an open state for a reference to a stored one, or for none if it accepts nothing. Its
// targets are already merged, so an equivalent state has exactly the same contents.
fn close(edit pager: Pager, opened: State) -> StateId? {
  // A state is only ever merged with one that has the same steps, and ends a word if it does.
  claim if succeeds and stored.goes_on(old pager, pager) {
    every stored.find(_, _) returned found {
      found is not some(twin) or (old pager).picture.states[twin] == opened
    }
  }

  if opened.is_empty() { return none }

  encoded = Encoded.of(opened)
  if stored.find(edit pager, encoded) is some(twin) {
    stored.add_reference(edit pager, twin)
    for step in opened.steps { stored.drop_reference(edit pager, step.target) }
    return twin
  }

  stored.add(edit pager, encoded)
}

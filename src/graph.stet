// The word graph: testing a word, and adding and removing words while the graph stays minimal.
//
// Between edits, every stored state accepts some ending, can be reached from the root and is in the
// lookup table, and no two have the same contents. Together these mean that no two are equivalent.
part proofs/batch, proofs/graph, batch, draft, batches_in_order

import ./automaton {
  Ending, accepts, agree, incoming, is_live, leads_to_live_states, state_accepts,
}
import ./heap { id_count }
import ./layout
import ./pager { Pager }
import ./state { State, StateId, Step }
import ./stored { Encoded, only_reads, root_id }

pub data Tally { added: Size, removed: Size }

// This is true of a new file, and each edit keeps it true. The header's link to the root is the
// only reference that doesn't come from a step.
pub spec fn is_sound(pager: Pager) -> Bool {
  is_tidy(pager)
    and root_id(pager) < id_count
    and every id: StateId { held(pager, id) == Int(id != 0 and id == root_id(pager)) }
}

// The graph was sound, and no wrong page has been read since.
pub spec fn goes_on(before: Pager, after: Pager) -> Bool { is_sound(before) and after.is_faithful }

pub spec fn has_word(pager: Pager, word: [u8]) -> Bool {
  accepts(pager.states(), root_id(pager), word)
}

// No two live states are equivalent, and the root leads to each of them.
pub spec fn is_minimal(pager: Pager) -> Bool {
  opaque
  automaton.has_no_equivalent_states(pager.states()) and every id: StateId {
    if is_live(pager.states(), id) { is_in_use(pager, id) }
  }
}

spec fn is_in_use(pager: Pager, id: StateId) -> Bool {
  any beginning: Ending {
    automaton.state_after(pager.states(), root_id(pager), beginning.labels) == id
  }
}

// Returns the pages of a graph with no words.
pub fn new() -> Pager {
  claim if succeeds {
    is_sound(result) and every word: Ending { not has_word(result, word.labels) }
  }

  var pager = Pager.new()
  stored.create(edit pager)
  pager
}

// Returns none if there are no words.
pub fn root(edit pager: Pager) -> StateId? {
  claim only_reads(old pager, pager)
  claim if succeeds and pager.is_faithful { (result else 0) == root_id(pager) and result != 0 }

  id = StateId.of(layout.get(edit pager, :root)) else fail layout.out_of_range(:root)
  if id == 0 { none } else { id }
}

pub fn has(edit pager: Pager, word: Str) -> Bool {
  claim only_reads(old pager, pager)
  claim if succeeds and goes_on(old pager, pager) { result == has_word(old pager, word.bytes) }

  var id = root(edit pager) else return false
  for at, label in word.bytes {
    invariant if goes_on(old pager, pager) {
      is_live(pager.states(), id)
        and accepts(pager.states(), id, word.bytes[at..]) == has_word(old pager, word.bytes)
    }

    id = stored.load(edit pager, id).target(label) else return false
  }

  stored.load(edit pager, id).is_final
}

// After a failure the pages are half edited, and mustn't be committed.
pub fn apply(edit pager: Pager, batch: Batch) -> Tally {
  spec was = old pager
  claim pager.follows(was)
  claim if succeeds and goes_on(was, pager) { is_sound(pager) and is_edited(was, pager, batch) }
  claim if succeeds and goes_on(was, pager) {
    result.added
        == batch.changes.count(change => change.is_wanted and not has_word(was, change.word.bytes))
      and result.removed
        == batch.changes.count(change => not change.is_wanted and has_word(was, change.word.bytes))
  }

  is_needed = find_needed(edit pager, batch.changes)
  var tally = Tally { added: 0, removed: 0 }
  if not is_needed.has(true) { return tally }

  spec looked = pager
  var draft = Draft.start(edit pager)
  for i, change in batch.changes {
    spec done = batch.changes[..i]

    invariant pager.follows(looked)
    invariant if goes_on(was, pager) {
      draft.is_open_in(pager) and every word: Ending {
        draft.has_word(pager, word.labels)
          == (last_wish(done, word.labels) else has_word(was, word.labels))
      }
    }

    invariant if goes_on(was, pager) {
      tally.added == done.count(each => each.is_wanted and not has_word(was, each.word.bytes))
        and tally.removed
          == done.count(each => not each.is_wanted and has_word(was, each.word.bytes))
    }

    prove last_wish(done, change.word.bytes) is none
    prove batch.changes[..i + 1][..i] == done
    if not is_needed[i] { continue }
    draft.move_to(edit pager, change.word)
    draft.set_final(pager, change.is_wanted)
    if change.is_wanted { tally.added += 1 } else { tally.removed += 1 }
  }

  draft.finish(edit pager)
  word_count = Size.of(layout.get(edit pager, :word_count) + tally.added - tally.removed)
    else fail layout.out_of_range(:word_count)
  stored.set_total(edit pager, :word_count, word_count)
  tally
}

// Each word that the batch names is there if it's wanted, and every other word is as it was.
pub spec fn is_edited(before: Pager, after: Pager, batch: Batch) -> Bool {
  every word: Ending {
    has_word(after, word.labels)
      == (last_wish(batch.changes, word.labels) else has_word(before, word.labels))
  }
}

// Says whether each change would make a difference.
fn find_needed(edit pager: Pager, changes: [Change]) -> List<Bool> {
  spec was = old pager
  claim only_reads(was, pager)
  claim if succeeds and goes_on(was, pager) {
    result.size == changes.size and every i, change in changes {
      result[i] == (has_word(was, change.word.bytes) != change.is_wanted)
    }
  }

  var is_needed = List<Bool>()
  for at, change in changes {
    invariant only_reads(was, pager) and is_needed.size == at

    is_needed.push(has(edit pager, change.word) != change.is_wanted)
  }

  is_needed
}

// Counts the references to a state that don't come from stored ones. The header has one to the
// root, and during an edit the open states have the others.
pub spec fn held(pager: Pager, id: StateId) -> Int {
  pager.heap.references[id] - incoming(pager.states(), id)
}

// The stored states are all different, have no loop, and are counted at least as often as they're
// linked to. This holds even during an edit.
spec fn is_tidy(pager: Pager) -> Bool {
  stored.is_sound(pager)
    and pager.picture.is_reduced()
    and every id: StateId { held(pager, id) >= 0 }
}

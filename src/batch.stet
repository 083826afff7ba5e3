// Changes that are made and counted together: those of an `add`, a `remove` or one file of an
// `apply`.
part of graph

// Asks for a word to be in the list, or not to be.
pub data Change { word: Text, is_wanted: Bool }

// One change for each word. They're sorted, so that each state on their paths is opened just once.
pub type Batch { pub readonly changes: List<Change> }
  claim names_each_word_once(@changes)

spec fn names_each_word_once(changes: [Change]) -> Bool {
  every j in 0..changes.size {
    every i in 0..j { changes[i].word != changes[j].word }
  }
}

// Says whether the last change that names this word wants it, or returns none if none does.
pub spec fn last_wish(changes: [Change], word: [u8]) -> Bool? {
  claim (result is none) == every change in changes { change.word.bytes != word }
  claim if result is some(is_wanted) {
    any change in changes { change.word.bytes == word and change.is_wanted == is_wanted }
  }

  last = changes.last() else return none
  if last.word.bytes == word {
    last.is_wanted
  } else {
    last_wish(changes[..changes.size - 1], word)
  }
}

// If several changes name one word, the last counts.
pub fn Batch.of(take changes: List<Change>) -> Batch {
  claim every word: Ending {
    last_wish(result.changes, word.labels) == last_wish(old changes, word.labels)
  }

  changes.reverse()
  sort_by_word(edit changes)
  spec sorted = changes
  proof deduping_leaves_no_word_twice(sorted)
  changes.dedup_by(change => change.word[..])
  prove every word: Ending {
    last_wish(changes, word.labels) == last_wish(old changes, word.labels)
  } by {
    reversing_puts_the_last_first(old changes, word.labels)
    deduping_keeps_the_first(sorted, word.labels)
  }

  Batch { changes }
}

fn sort_by_word(edit changes: List<Change>) {
  claim is_grouped(changes)
  claim every word: Ending {
    first_change(changes, word.labels) == first_change(old changes, word.labels)
  }

  changes.sort_by(change => change.word[..])
}

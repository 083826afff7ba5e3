// Lemmas about sorting a batch, and dropping all but the last change to each word.
part of graph

spec fn first_change(changes: [Change], word: [u8]) -> Change? {
  changes.first_where(change => change.word.bytes == word)
}

proof fn reversing_puts_the_last_first(changes: [Change], word: [u8]) {
  claim first_change(changes.reversed(), word)?.is_wanted == last_wish(changes, word)

  if changes.last() is some(last) {
    reversing_puts_the_last_first(changes[..changes.size - 1], word)
  }
}

proof fn deduping_keeps_the_first(changes: [Change], word: [u8]) {
  claim first_change(changes.deduped_by(each => each.word[..]), word) == first_change(changes, word)

  if changes.size > 0 { deduping_keeps_the_first(changes[..changes.size - 1], word) }
}

// The changes that name one word are next to each other.
spec fn is_grouped(changes: [Change]) -> Bool {
  every j in 0..changes.size {
    every i in 0..j {
      changes[i].word != changes[j].word or changes[j - 1].word == changes[j].word
    }
  }
}

proof fn deduping_leaves_no_word_twice(changes: [Change]) {
  require is_grouped(changes)
  claim names_each_word_once(changes.deduped_by(each => each.word[..]))

  claim every kept in changes.deduped_by(each => each.word[..]) { changes.has(kept) }

  if changes.size > 0 { deduping_leaves_no_word_twice(changes[..changes.size - 1]) }
}

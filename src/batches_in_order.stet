// Several batches, made one after another in the same pages.
part of graph

// Returns a tally for each batch, which is counted against the words that the earlier ones left.
// After a failure the pages are half edited, and mustn't be committed.
pub fn apply_in_order(edit pager: Pager, batches: [Batch]) -> List<Tally> {
  spec was = old pager
  claim pager.follows(was)
  claim if succeeds { result.size == batches.size }
  claim if succeeds and goes_on(was, pager) {
    is_sound(pager) and is_edited_in_order(was, pager, batches)
  }

  claim if succeeds and goes_on(was, pager) {
    every i, tally in result { is_tally_after(was, batches[..i], batches[i], tally) }
  }

  var tallies = List<Tally>()
  for at, batch in batches {
    invariant if goes_on(was, pager) {
      is_sound(pager) and is_edited_in_order(was, pager, batches[..at])
    }

    tallies.push(apply(edit pager, batch))
  }

  tallies
}

// Each word is there or not as the last batch that names it says, or as it was if none does.
pub spec fn is_edited_in_order(before: Pager, after: Pager, batches: [Batch]) -> Bool {
  every word: Ending {
    has_word(after, word.labels) == has_word_after(before, batches, word.labels)
  }
}

spec fn has_word_after(start: Pager, batches: [Batch], word: [u8]) -> Bool {
  last = batches.last() else return has_word(start, word)
  last_wish(last.changes, word) else has_word_after(start, batches[..batches.size - 1], word)
}

// The tally counts the batch's changes that make a difference, once the earlier ones are made.
spec fn is_tally_after(start: Pager, earlier: [Batch], batch: Batch, tally: Tally) -> Bool {
  tally.added == batch.changes.count(change => {
    change.is_wanted and not has_word_after(start, earlier, change.word.bytes)
  })
    and tally.removed == batch.changes.count(change => {
      not change.is_wanted and has_word_after(start, earlier, change.word.bytes)
    })
}

spec fn none_names(batches: [Batch], word: [u8]) -> Bool {
  every batch in batches {
    every change in batch.changes { change.word.bytes != word }
  }
}

// No word comes or goes unless it's named, and only a later batch can undo a change.
pub proof fn only_named_words_change(start: Pager, batches: [Batch], word: [u8]) {
  claim if none_names(batches, word) {
    has_word_after(start, batches, word) == has_word(start, word)
  }

  claim every i, batch in batches {
    every change in batch.changes {
      if change.word.bytes == word and none_names(batches[i + 1..], word) {
        has_word_after(start, batches, word) == change.is_wanted
      }
    }
  }

  if batches.size > 0 {
    only_named_words_change(start, batches[..batches.size - 1], word)
  }
}

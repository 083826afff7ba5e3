// Several batches, made one after another in the same pages.
part of graph

// Returns a tally for each batch, which is counted against the words that the earlier ones left.
// After a failure the pages are half edited, and mustn't be committed.
pub fn apply_in_order(edit pager: Pager, batches: [Batch]) -> List<Tally> {
  var tallies = List<Tally>()
  for batch in batches { tallies.push(apply(edit pager, batch)) }
  tallies
}

// Each word is there or not as the last batch that names it says, or as it was if none does.
pub spec fn is_edited_in_order(before: Pager, after: Pager, batches: [Batch]) -> Bool {
  every word: Ending {
    has_word(after, word.labels) == has_word_after(before, batches, word.labels)
  }
}

spec fn has_word_after(start: Pager, batches: [Batch], word: [u8]) -> Bool {
  last = batches.last() else return has_word(start, word)
  last_wish(last.changes, word) else has_word_after(start, batches[..batches.size - 1], word)
}

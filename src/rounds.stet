// Several batches, made one after another in the same pages.
part of graph

// Returns a tally for each batch, which is counted against the words that the earlier ones left.
// After a failure the pages are half edited, and mustn't be committed.
pub fn apply_in_order(edit pager: Pager, batches: [Batch]) -> List<Tally> {
  var tallies = List<Tally>()
  for batch in batches { tallies.push(apply(edit pager, batch)) }
  tallies
}

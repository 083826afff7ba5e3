// Graphs and graph files for tests to start from.
import ./graph { Batch, Change }
import ./journal
import ./pager { Pager, page_size }
import ./turn { Turn }

// The first release wrote this file, which has "café", "tap" and "top", and no sum pages.
pub const first_format: [u8] = embed "golden/first_format.graph"

// Earlier builds wrote these, as they added "tip" to "café", "tap" and "top".
pub const second_format: [u8] = embed "golden/second_format.graph"
pub const first_journal: [u8] = embed "golden/first_format.journal"
pub const second_journal: [u8] = embed "golden/second_format.journal"

pub fn graph_with(words: [Text]) -> Pager {
  var pager = graph.new()
  set_words(edit pager, words, is_wanted: true)
  pager
}

pub fn set_words(edit pager: Pager, words: [Text], is_wanted: Bool) {
  _ = graph.apply(edit pager, Batch.of(words.map(word => Change { word, is_wanted })))
}

// The pager was opened on the file `graph`, in the working folder.
pub fn commit_to_file(take pager: Pager) {
  var turn = Turn.wait(".", shared: false)
  journal.commit(edit turn, pager)
}

// Returns the file with one page as it was before.
pub fn with_old_page(before: [u8], after: [u8], number: Size) -> List<u8> {
  (start, end) = (number * page_size, (number + 1) * page_size)
  concat([after[..start], before[start..end], after[end..]])
}

// Gives unused space back, by packing the live states into new pages. That's an ordinary change to
// the pages, so it goes through the journal like any other.
import ./layout
import ./lookup
import ./pager { Pager, page_size }
import ./slots
import ./snapshot
import ./state { StateId }

// Packing takes time in proportion to the file, so it waits until a share of the file is free.
pub fn is_due(edit pager: Pager) -> Bool {
  layout.get(edit pager, :free_bytes) > pager.page_count() * page_size / 4
}

pub fn compact(edit pager: Pager) {
  live = snapshot.read(edit pager)
  word_count = layout.get(edit pager, :word_count)
  pager.clear()
  lookup.create(edit pager, expected_states: live.states.size)

  var ids = List<StateId>()
  for at, references in live.reference_counts() {
    encoded = snapshot.renumbered(live.states[at], position => ids[position]).encode()
    id = slots.allocate(edit pager, encoded, references)
    lookup.insert(edit pager, id, encoded)
    ids.push(id)
  }

  layout.set(edit pager, :root, Int(ids.last() else 0))
  layout.set(edit pager, :word_count, word_count)
}

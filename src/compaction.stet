// Gives unused space back, by packing the live states into new pages. That's an ordinary change to
// the pages, so it goes through the journal like any other.
part proofs/compaction

import ./automaton { Ending, accepts, incoming, is_live }
import ./chains { is_distinct }
import ./graph { has_word }
import ./heap { id_count }
import ./layout
import ./minimal
import ./pager { Pager, page_size }
import ./snapshot { Snapshot, are_in, is_renumbered }
import ./state { State, StateId }
import ./stored { Encoded }

// Packing takes time in proportion to the file, so it waits until a share of the file is free.
pub fn is_due(edit pager: Pager) -> Bool {
  claim stored.only_reads(old pager, pager)

  layout.get(edit pager, :free_bytes) > pager.page_count() * page_size / 4
}

pub fn compact(edit pager: Pager) {
  spec was = old pager
  claim pager.follows(was)
  claim if succeeds and graph.goes_on(was, pager) {
    graph.is_sound(pager)
      and every word: Ending { has_word(pager, word.labels) == has_word(was, word.labels) }
  }

  live = snapshot.read(edit pager)
  word_count = layout.get(edit pager, :word_count)
  counts = live.reference_counts()
  pager.clear()
  stored.create(edit pager, expected_states: live.states.size)

  spec cleared = pager
  var ids = List<StateId>()
  for at, references in counts {
    invariant pager.follows(cleared) and ids.size == at
    invariant if graph.goes_on(was, pager) { is_packed(pager, live.states, counts, ids) }

    spec before = pager
    renamed = snapshot.renumbered(live.states[at], position => ids[position])
    id = stored.add(edit pager, Encoded.of(renamed), references)
    proof if graph.goes_on(was, pager) {
      copies_differ(was, live)
      packing(before, pager, live.states, counts, ids, id, renamed)
    }

    ids.push(id)
  }

  spec packed = pager
  stored.set_total(edit pager, :root, Int(ids.last() else 0))
  stored.set_total(edit pager, :word_count, word_count)
  proof if graph.goes_on(was, pager) {
    stored.live_states_have_references(was)
    stored.live_states_have_references(pager)
    prove live.states[..ids.size] == live.states
    prove every id: StateId {
      graph.held(pager, id) == Int(id != 0 and id == stored.root_id(pager))
    } by {
      if ids.find(id) is some(at) {
        prove incoming(pager.states(), ids[at]) == incoming(live.states, u32(at))
      }
    }

    prove every word: Ending { has_word(pager, word.labels) == has_word(was, word.labels) } by {
      if ids.size > 0 {
        // The old graph and the new one both accept what the snapshot does.
        copies_accept_the_same(live.states, was.states(), live.ids, ids.size - 1, word.labels)
        copies_accept_the_same(live.states, pager.states(), ids, ids.size - 1, word.labels)
      }
    }
  }
}

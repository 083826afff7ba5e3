// Gives unused space back, by packing the live states into new pages. That's an ordinary change to
// the pages, so it goes through the journal like any other.
import ./automaton { Ending, accepts, incoming, is_live }
import ./chains { is_distinct }
import ./graph { has_word }
import ./heap { id_count }
import ./layout
import ./minimal
import ./pager { Pager, page_size }
import ./snapshot { Snapshot, are_in, is_renumbered }
import ./state { State, StateId }
import ./stored { Encoded }

// Packing takes time in proportion to the file, so it waits until a share of the file is free.
pub fn is_due(edit pager: Pager) -> Bool {
  claim stored.only_reads(old pager, pager)

  layout.get(edit pager, :free_bytes) > pager.page_count() * page_size / 4
}

pub fn compact(edit pager: Pager) {
  spec was = old pager
  claim pager.follows(was)
  claim if succeeds and graph.goes_on(was, pager) {
    graph.is_sound(pager)
      and every word: Ending { has_word(pager, word.labels) == has_word(was, word.labels) }
  }

  live = snapshot.read(edit pager)
  word_count = layout.get(edit pager, :word_count)
  counts = live.reference_counts()
  pager.clear()
  stored.create(edit pager, expected_states: live.states.size)

  spec cleared = pager
  var ids = List<StateId>()
  for at, references in counts {
    invariant pager.follows(cleared) and ids.size == at
    invariant if graph.goes_on(was, pager) { is_packed(pager, live.states, counts, ids) }

    spec before = pager
    renamed = snapshot.renumbered(live.states[at], position => ids[position])
    id = stored.add(edit pager, Encoded.of(renamed), references)
    proof if graph.goes_on(was, pager) {
      copies_differ(was, live)
      packing(before, pager, live.states, counts, ids, id, renamed)
    }

    ids.push(id)
  }

  spec packed = pager
  stored.set_total(edit pager, :root, Int(ids.last() else 0))
  stored.set_total(edit pager, :word_count, word_count)
  proof if graph.goes_on(was, pager) {
    stored.live_states_have_references(was)
    stored.live_states_have_references(pager)
    prove live.states[..ids.size] == live.states
    prove every id: StateId {
      graph.held(pager, id) == Int(id != 0 and id == stored.root_id(pager))
    } by {
      if ids.find(id) is some(at) {
        prove incoming(pager.states(), ids[at]) == incoming(live.states, u32(at))
      }
    }

    prove every word: Ending { has_word(pager, word.labels) == has_word(was, word.labels) } by {
      if ids.size > 0 {
        copies_accept_the_same(live.states, was.states(), live.ids, ids.size - 1, word.labels)
        copies_accept_the_same(live.states, pager.states(), ids, ids.size - 1, word.labels)
      }
    }
  }
}

// The file has the first of these states and no others, each with its final count.
spec fn is_packed(pager: Pager, copies: [State], counts: [u32], ids: [StateId]) -> Bool {
  stored.is_sound(pager)
    and pager.picture.is_reduced()
    and are_in(copies, pager.states(), ids)
    and ids.size <= counts.size
    and ids.size <= id_count
    and (every id: StateId {
      ids.has(id) or (not is_live(pager.states(), id) and incoming(pager.states(), id) == 0)
    })
    and every at, id in ids {
      pager.heap.references[id] == counts[at]
        and incoming(pager.states(), id) == incoming(copies[..ids.size], u32(at))
    }
}

proof fn copies_differ(pager: Pager, live: Snapshot) {
  require graph.is_sound(pager), live.is_of(pager)
  claim minimal.is_reduced(live.states) and live.states.size <= id_count

  pigeonhole_in_range(live.ids, id => Int(id), 0, id_count)
  prove every b in 0..live.states.size {
    every a in 0..b { live.states[a] != live.states[b] }
  } by {
    same_renumbering(
      live.states[a],
      pager.states()[live.ids[a]],
      live.states[b],
      pager.states()[live.ids[b]],
      live.ids,
    )
  }
}

// Renumbering keeps different states apart, and equal ones equal.
proof fn same_renumbering(a: State, new_a: State, b: State, new_b: State, ids: [StateId]) {
  require is_renumbered(a, new_a, ids), is_renumbered(b, new_b, ids), is_distinct(ids)
  claim (a == b) == (new_a == new_b)
}

proof fn renumbering_keeps_links(original: State, renamed: State, ids: [StateId]) {
  require is_renumbered(original, renamed, ids), is_distinct(ids), ids.size <= id_count
  claim every at, id in ids { renamed.links_to(id) == original.links_to(u32(at)) }
  claim every id: StateId { ids.has(id) or renamed.links_to(id) == 0 }
}

proof fn packing(
  before: Pager,
  after: Pager,
  copies: [State],
  counts: [u32],
  ids: [StateId],
  id: StateId,
  renamed: State,
) {
  spec at = ids.size

  require is_packed(before, copies, counts, ids), minimal.is_reduced(copies)
  require at < copies.size, copies.size == counts.size, copies.size <= id_count
  require is_renumbered(copies[at], renamed, ids), not is_live(before.states(), id)
  require stored.becomes(
    before,
    after,
    before.picture.with_state(id, renamed),
    before.heap.references.with_item_at(id, counts[at]),
  )

  claim is_packed(after, copies, counts, ids + [id])

  prove every other: StateId { before.states()[other] != renamed } by {
    if ids.find(other) is some(i) {
      same_renumbering(copies[i], before.states()[other], copies[at], renamed, ids)
    }
  }

  before.picture.stays_reduced(id, renamed)
  prove are_in(copies, after.states(), ids + [id])

  automaton.replacing_a_state(before.states(), id, renamed)
  renumbering_keeps_links(copies[at], renamed, ids)
  prove copies[..at + 1] == copies[..at] + [copies[at]]
  prove every earlier in copies[..at + 1] { earlier.links_to(u32(at)) == 0 }
  prove incoming(copies[..at + 1], u32(at)) == 0
}

proof fn copies_accept_the_same(
  copies: [State],
  states: [State],
  ids: [StateId],
  at: Int,
  ending: [u8],
) {
  require are_in(copies, states, ids), 0 <= at < ids.size
  claim accepts(copies, at, ending) == accepts(states, ids[at], ending)
  decreases ending.size

  prove is_renumbered(copies[at], states[ids[at]], ids)

  if ending.size > 0 and copies[at].target(ending[0]) is some(target) {
    prove states[ids[at]].target(ending[0]) == ids[target]
    copies_accept_the_same(copies, states, ids, target, ending[1..])
  }
}

// Packing gives each state a new id. These lemmas show that nothing else changes.
part of compaction

// The file has the first of these states and no others, each with its final count.
spec fn is_packed(pager: Pager, copies: [State], counts: [u32], ids: [StateId]) -> Bool {
  stored.is_sound(pager)
    and pager.picture.is_reduced()
    and are_in(copies, pager.states(), ids)
    and ids.size <= counts.size
    and ids.size <= id_count
    and (every id: StateId {
      ids.has(id) or (not is_live(pager.states(), id) and incoming(pager.states(), id) == 0)
    })
    and every at, id in ids {
      pager.heap.references[id] == counts[at]
        and incoming(pager.states(), id) == incoming(copies[..ids.size], u32(at))
    }
}

proof fn copies_differ(pager: Pager, live: Snapshot) {
  require graph.is_sound(pager), live.is_of(pager)
  claim minimal.is_reduced(live.states) and live.states.size <= id_count

  pigeonhole_in_range(live.ids, id => Int(id), 0, id_count)
}

// Renumbering keeps different states apart, and equal ones equal.
proof fn same_renumbering(a: State, new_a: State, b: State, new_b: State, ids: [StateId]) {
  require is_renumbered(a, new_a, ids), is_renumbered(b, new_b, ids), is_distinct(ids)
  claim (a == b) == (new_a == new_b)
}

proof fn renumbering_keeps_links(original: State, renamed: State, ids: [StateId]) {
  require is_renumbered(original, renamed, ids), is_distinct(ids), ids.size <= id_count
  claim every at, id in ids { renamed.links_to(id) == original.links_to(u32(at)) }
  claim every id: StateId { ids.has(id) or renamed.links_to(id) == 0 }
}

proof fn packing(
  before: Pager,
  after: Pager,
  copies: [State],
  counts: [u32],
  ids: [StateId],
  id: StateId,
  renamed: State,
) {
  spec at = ids.size

  require is_packed(before, copies, counts, ids), minimal.is_reduced(copies)
  require at < copies.size, copies.size == counts.size, copies.size <= id_count
  require is_renumbered(copies[at], renamed, ids), not is_live(before.states(), id)
  require stored.becomes(
    before,
    after,
    before.picture.with_state(id, renamed),
    before.heap.references.with_item_at(id, counts[at]),
  )

  claim is_packed(after, copies, counts, ids + [id])

  prove every other: StateId { before.states()[other] != renamed } by {
    if ids.find(other) is some(i) {
      same_renumbering(copies[i], before.states()[other], copies[at], renamed, ids)
    }
  }

  before.picture.stays_reduced(id, renamed)
  prove are_in(copies, after.states(), ids + [id])

  automaton.replacing_a_state(before.states(), id, renamed)
  renumbering_keeps_links(copies[at], renamed, ids)
  prove every earlier in copies[..at + 1] { earlier.links_to(u32(at)) == 0 }
  prove incoming(copies[..at + 1], u32(at)) == 0
}

proof fn copies_accept_the_same(
  copies: [State],
  states: [State],
  ids: [StateId],
  at: Int,
  ending: [u8],
) {
  require are_in(copies, states, ids), 0 <= at < ids.size
  claim accepts(copies, at, ending) == accepts(states, ids[at], ending)
  decreases ending.size

  if ending.size > 0 and copies[at].target(ending[0]) is some(target) {
    copies_accept_the_same(copies, states, ids, target, ending[1..])
  }
}

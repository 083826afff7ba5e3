// Lemmas about a sound graph, and about opening and closing its states.
part of graph

pub proof fn sound_graphs_are_minimal(pager: Pager) {
  require is_sound(pager)
  claim is_minimal(pager)

  automaton.ranked_states_differ(pager.states(), pager.picture.ranks)
  prove every id: StateId {
    if is_live(pager.states(), id) { is_in_use(pager, id) }
  } by {
    beginning = Ending { labels: path_to(pager, id) }
    prove automaton.state_after(pager.states(), root_id(pager), beginning.labels) == id
  }
}

// Any state but the root has its references from steps, so this goes back along those.
spec fn path_to(pager: Pager, id: StateId) -> [u8] {
  require is_sound(pager) and is_live(pager.states(), id)
  claim automaton.state_after(pager.states(), root_id(pager), result) == id
  decreases pager.picture.next_rank - pager.picture.ranks[id]

  if id == root_id(pager) { return [] }
  proof stored.live_states_have_references(pager)
  prove incoming(pager.states(), id) > 0
  parent = pager.states().find_where(from => from.links_to(id) > 0) else never
  step = pager.states()[parent].steps.first_where(each => each.target == id) else never
  path_to(pager, u32(parent)) + [step.label]
}

pub proof fn root_is_live(pager: Pager) {
  require is_sound(pager)
  claim is_live(pager.states(), root_id(pager)) == (root_id(pager) != 0)
}

proof fn held_states_are_live(pager: Pager) {
  require is_tidy(pager)
  claim every id: StateId { held(pager, id) == 0 or is_live(pager.states(), id) }
}

proof fn targets_are_live(pager: Pager, opened: State) {
  require is_tidy(pager), every id: StateId { held(pager, id) >= opened.links_to(id) }
  claim leads_to_live_states(pager.states(), opened)
}

// A state can go if its one reference is held, since then no step leads to it.
proof fn removing(before: Pager, after: Pager, id: StateId) {
  require is_tidy(before), held(before, id) > 0, before.heap.references[id] == 1
  require stored.becomes(
    before,
    after,
    before.picture.without(id),
    before.heap.references.with_item_at(id, 0),
  )
  claim is_tidy(after) and agree(before.states(), after.states())
  claim every other: StateId {
    held(after, other)
      == held(before, other) - Int(other == id) + before.states()[id].links_to(other)
  }

  prove after.picture.is_reduced()
}

proof fn adding(before: Pager, after: Pager, id: StateId, added: State) {
  require is_tidy(before), every other: StateId { held(before, other) >= added.links_to(other) }
  require not is_live(before.states(), id), not added.is_empty(), not before.states().has(added)
  require stored.becomes(
    before,
    after,
    before.picture.with_state(id, added),
    before.heap.references.with_item_at(id, 1),
  )
  claim is_tidy(after) and agree(before.states(), after.states())
  claim every other: StateId {
    held(after, other) == held(before, other) + Int(other == id) - added.links_to(other)
  }

  stored.live_states_have_references(before)
  before.picture.stays_reduced(id, added)
}

spec fn Draft.has_live_targets(self, states: [State]) -> Bool {
  leads_to_live_states(states, @tip)
    and every parent in @parents { leads_to_live_states(states, parent) }
}

proof fn open_targets_are_live(draft: Draft, pager: Pager) {
  require draft.is_open_in(pager)
  claim draft.has_live_targets(pager.states())

  targets_are_live(pager, draft.tip)
}

proof fn all_endings_stay(a: [State], b: [State], from: State) {
  require agree(a, b), leads_to_live_states(a, from), leads_to_live_states(b, from)
  claim every ending: Ending {
    state_accepts(a, from, ending.labels) == state_accepts(b, from, ending.labels)
  } by {
    automaton.endings_stay(a, b, from, ending.labels)
  }
}

proof fn path_stays(
  a: [State],
  b: [State],
  parents: [State],
  labels: [u8],
  tip: State,
  word: [u8],
) {
  require agree(a, b), parents.size == labels.size
  require leads_to_live_states(a, tip), leads_to_live_states(b, tip)
  require every parent in parents {
    leads_to_live_states(a, parent) and leads_to_live_states(b, parent)
  }

  claim path_accepts(a, parents, labels, tip, word) == path_accepts(b, parents, labels, tip, word)
  decreases labels.size

  if labels.is_prefix_of(word) {
    automaton.endings_stay(a, b, tip, word[labels.size..])
  } else {
    last = labels.size - 1
    path_stays(a, b, parents[..last], labels[..last], parents[last], word)
  }
}

// A path has the same words if its tip's child is open too, and the tip lacks the step to it.
proof fn splitting_a_step(states: [State], short: Draft, long: Draft, word: [u8]) {
  spec depth = short.labels.size

  require long.labels.size == depth + 1,
    long.labels[..depth] == short.labels,
    long.parents[..depth] == short.parents

  spec label = long.labels[depth]
  spec parent = long.parents[depth]

  require parent.is_final == short.tip.is_final
  require every other: u8 {
    other == label or parent.target(other) == short.tip.target(other)
  }

  require if short.tip.target(label) is some(id) {
    states.get(id) == long.tip
  } else {
    long.tip.is_empty()
  }

  claim path_accepts(states, short.parents, short.labels, short.tip, word)
    == path_accepts(states, long.parents, long.labels, long.tip, word)
}

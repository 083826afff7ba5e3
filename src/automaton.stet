// What a graph means, apart from how it's stored: the endings that its states accept, and when two
// of them are equivalent. All of this is for proofs. A graph here is a list of states by id, in
// which an id that's not in use has an empty state.
import ./state { State, StateId }

pub spec fn accepts(states: [State], id: Int, ending: [u8]) -> Bool {
  decreases ending.size

  from = states.get(id) else return false
  if ending.size == 0 { return from.is_final }
  from.target(ending[0]) is some(target) and accepts(states, target, ending[1..])
}

// The same, for a state that needn't be in the list.
pub spec fn state_accepts(states: [State], from: State, ending: [u8]) -> Bool {
  if ending.size == 0 { return from.is_final }
  from.target(ending[0]) is some(target) and accepts(states, target, ending[1..])
}

// Returns the state that these labels lead to, or none if a step is missing.
pub spec fn state_after(states: [State], id: Int, labels: [u8]) -> Int? {
  decreases labels.size

  label = labels.last() else return id
  from = try states.get(try state_after(states, id, labels[..labels.size - 1]))
  Int(try from.target(label))
}

// An `every` over this covers endings of any length, which one over a list doesn't.
pub spec data Ending { labels: List<u8> }

pub spec fn are_equivalent(states: [State], a: Int, b: Int) -> Bool {
  every ending: Ending {
    accepts(states, a, ending.labels) == accepts(states, b, ending.labels)
  }
}

pub spec fn is_live(states: [State], id: Int) -> Bool {
  0 <= id < states.size and not states[id].is_empty()
}

pub spec fn has_no_equivalent_states(states: [State]) -> Bool {
  every b in 0..states.size {
    every a in 0..b {
      if is_live(states, a) and is_live(states, b) { not are_equivalent(states, a, b) }
    }
  }
}

// Each step leads to a live state of a lower rank, and no two live states have the same contents.
pub spec fn is_ranked(states: [State], ranks: [Int]) -> Bool {
  ranks.size == states.size and every id in 0..states.size {
    if is_live(states, id) {
      ranks[id] >= 0
        and (every step in states[id].steps {
          is_live(states, step.target) and ranks[step.target] < ranks[id]
        })
        and every other in 0..states.size { other == id or states[other] != states[id] }
    }
  }
}

// Counts the steps that lead to this state.
pub spec fn incoming(states: [State], id: StateId) -> Int {
  claim result >= 0

  states.sum(from => from.links_to(id))
}

pub spec fn leads_to_live_states(states: [State], from: State) -> Bool {
  every step in from.steps { is_live(states, step.target) }
}

// No id stands for different states in the two graphs, and no step in either leads nowhere.
pub spec fn agree(a: [State], b: [State]) -> Bool {
  opaque
  every id in 0..a.size {
    if is_live(a, id) and is_live(b, id) {
      a[id] == b[id] and leads_to_live_states(a, a[id]) and leads_to_live_states(b, b[id])
    }
  }
}

// So storing or removing one state doesn't change what the others accept.
pub proof fn endings_stay(a: [State], b: [State], from: State, ending: [u8]) {
  require agree(a, b), leads_to_live_states(a, from), leads_to_live_states(b, from)
  claim state_accepts(a, from, ending) == state_accepts(b, from, ending)
  decreases ending.size

  if ending.size > 0 and from.target(ending[0]) is some(target) {
    endings_stay(a, b, a[target], ending[1..])
  }
}

pub proof fn replacing_a_state(states: [State], at: Int, added: State) {
  require 0 <= at < states.size
  claim every id: StateId {
    incoming(states.with_item_at(at, added), id)
      == incoming(states, id) - states[at].links_to(id) + added.links_to(id)
  }
}

pub proof fn ranked_states_differ(states: [State], ranks: [Int]) {
  require is_ranked(states, ranks)
  claim has_no_equivalent_states(states)

  prove every b in 0..states.size {
    every a in 0..b {
      if is_live(states, a) and is_live(states, b) { not are_equivalent(states, a, b) }
    }
  } by {
    tell_apart(states, ranks, a, b)
  }
}

proof fn tell_apart(states: [State], ranks: [Int], a: Int, b: Int) {
  require is_ranked(states, ranks) and is_live(states, a) and is_live(states, b) and a != b
  claim not are_equivalent(states, a, b)

  ending = Ending { labels: difference(states, ranks, a, b) }
  prove accepts(states, a, ending.labels) != accepts(states, b, ending.labels)
}

// Returns an ending that this state accepts.
spec fn sample(states: [State], ranks: [Int], id: Int) -> [u8] {
  require is_ranked(states, ranks) and is_live(states, id)
  claim accepts(states, id, result)
  decreases ranks[id]

  if states[id].is_final { return [] }
  step = states[id].steps[0]
  rest = sample(states, ranks, step.target)
  proof follow(states, id, step.label, rest)
  [step.label] + rest
}

// Returns an ending that just one of the two states accepts.
spec fn difference(states: [State], ranks: [Int], a: Int, b: Int) -> [u8] {
  require is_ranked(states, ranks) and is_live(states, a) and is_live(states, b) and a != b
  claim accepts(states, a, result) != accepts(states, b, result)
  decreases ranks[a] + ranks[b]

  if states[a].is_final != states[b].is_final { return [] }
  label = first_difference(states[a], states[b], 0)
  rest = match (states[a].target(label), states[b].target(label)) {
    (some(x), some(y)) => difference(states, ranks, x, y)
    (some(x), none) | (none, some(x)) => sample(states, ranks, x)
    (none, none) => []
  }

  proof follow(states, a, label, rest)
  proof follow(states, b, label, rest)
  [label] + rest
}

// Returns a label that the two states treat differently, given that their first steps agree.
spec fn first_difference(a: State, b: State, agreed: Int) -> u8 {
  require a.steps != b.steps and 0 <= agreed <= min(a.steps.size, b.steps.size)
  require every i in 0..agreed { a.steps[i] == b.steps[i] }
  claim a.target(result) != b.target(result)
  decreases a.steps.size - agreed

  if agreed == a.steps.size { return b.steps[agreed].label }
  if agreed == b.steps.size { return a.steps[agreed].label }
  if a.steps[agreed] == b.steps[agreed] { return first_difference(a, b, agreed + 1) }
  min(a.steps[agreed].label, b.steps[agreed].label)
}

proof fn follow(states: [State], id: Int, label: u8, rest: [u8]) {
  require 0 <= id < states.size
  claim accepts(states, id, [label] + rest)
    == (states[id].target(label) is some(target) and accepts(states, target, rest))
}

// A quick test of a graph in memory, and the proof that passing it rules out equivalent states.
// Here a state's id is its position in the list.
import ./state { State, Step }

pub spec fn accepts(states: [State], id: Int, ending: [u8]) -> Bool {
  decreases ending.size

  from = states.get(id) else return false
  if ending.size == 0 { return from.is_final }
  from.target(ending[0]) is some(target) and accepts(states, target, ending[1..])
}

// An `every` over this covers endings of any length, which one over a list doesn't.
pub spec data Ending { labels: List<u8> }

pub spec fn are_equivalent(states: [State], a: Int, b: Int) -> Bool {
  every ending: Ending {
    accepts(states, a, ending.labels) == accepts(states, b, ending.labels)
  }
}

// Each state accepts something, comes after its targets, and differs from the rest.
pub spec fn is_reduced(states: [State]) -> Bool {
  every id in 0..states.size {
    not states[id].is_empty()
      and (every step in states[id].steps { step.target < id })
      and every earlier in 0..id { states[earlier] != states[id] }
  }
}

// The states have to be listed with each after its targets.
pub fn is_minimal(states: [State]) -> Bool {
  claim result == is_reduced(states)

  claim if result {
    every b in 0..states.size {
      every a in 0..b { not are_equivalent(states, a, b) }
    }
  }

  var seen = Set<State>()
  for id, each in states {
    // The states so far pass, and `seen` has just those.
    invariant is_reduced(states[..id])
    invariant every other: State { seen.has(other) == states[..id].has(other) }

    if each.is_empty() or each.steps.any(step => step.target >= id) { return false }
    if not seen.add(each) { return false }
  }

  prove every b in 0..states.size {
    every a in 0..b { not are_equivalent(states, a, b) }
  } by {
    tell_apart(states, a, b)
  }

  true
}

proof fn tell_apart(states: [State], a: Int, b: Int) {
  require is_reduced(states) and 0 <= a < b < states.size
  claim not are_equivalent(states, a, b)

  ending = Ending { labels: difference(states, a, b) }
  prove accepts(states, a, ending.labels) != accepts(states, b, ending.labels)
}

// Returns an ending that this state accepts.
spec fn sample(states: [State], id: Int) -> [u8] {
  require is_reduced(states) and 0 <= id < states.size
  claim accepts(states, id, result)
  decreases id

  if states[id].is_final { return [] }
  step = states[id].steps[0]
  rest = sample(states, step.target)
  proof follow(states, id, step.label, rest)
  [step.label] + rest
}

// Returns an ending that just one of the two states accepts.
spec fn difference(states: [State], a: Int, b: Int) -> [u8] {
  require is_reduced(states) and 0 <= a < states.size and 0 <= b < states.size and a != b
  claim accepts(states, a, result) != accepts(states, b, result)
  decreases a + b

  if states[a].is_final != states[b].is_final { return [] }
  label = first_difference(states[a], states[b], 0)
  rest = match (states[a].target(label), states[b].target(label)) {
    (some(x), some(y)) => difference(states, x, y)
    (some(x), none) | (none, some(x)) => sample(states, x)
    (none, none) => []
  }

  proof follow(states, a, label, rest)
  proof follow(states, b, label, rest)
  [label] + rest
}

// Returns a label that the two states treat differently, given that their first steps agree.
spec fn first_difference(a: State, b: State, agreed: Int) -> u8 {
  require a.steps != b.steps and 0 <= agreed <= min(a.steps.size, b.steps.size)
  require every i in 0..agreed { a.steps[i] == b.steps[i] }
  claim a.target(result) != b.target(result)
  decreases a.steps.size - agreed

  if agreed == a.steps.size { return b.steps[agreed].label }
  if agreed == b.steps.size { return a.steps[agreed].label }
  if a.steps[agreed] == b.steps[agreed] { return first_difference(a, b, agreed + 1) }
  min(a.steps[agreed].label, b.steps[agreed].label)
}

proof fn follow(states: [State], id: Int, label: u8, rest: [u8]) {
  require 0 <= id < states.size
  claim accepts(states, id, [label] + rest)
    == (states[id].target(label) is some(target) and accepts(states, target, rest))
}

// A quick test of a graph in memory, which rules out equivalent states.
// Here a state's id is its position in the list.
import ./automaton { are_equivalent }
import ./state { State }

// Each state accepts something, comes after its targets, and differs from the rest.
pub spec fn is_reduced(states: [State]) -> Bool {
  every id in 0..states.size {
    not states[id].is_empty()
      and (every step in states[id].steps { step.target < id })
      and every earlier in 0..id { states[earlier] != states[id] }
  }
}

// The states have to be listed with each after its targets.
pub fn is_minimal(states: [State]) -> Bool {
  claim result == is_reduced(states)

  claim if result {
    every b in 0..states.size {
      every a in 0..b { not are_equivalent(states, a, b) }
    }
  }

  var seen = Set<State>()
  for id, each in states {
    // The states so far pass, and `seen` has just those.
    invariant is_reduced(states[..id])
    invariant every other: State { seen.has(other) == states[..id].has(other) }

    if each.is_empty() or each.steps.any(step => step.target >= id) { return false }
    if not seen.add(each) { return false }
  }

  proof automaton.ranked_states_differ(states, range_list(0, states.size))
  true
}

// Reads all the live states into memory, for the jobs that go over the whole graph.
import ./graph
import ./layout
import ./pager { Damaged, Pager }
import ./slots
import ./state { State, StateId, Step }

// A step's target here is a position in `states`, and is before the step's own state. So the root
// is last. `ids` has each state's id in the file.
pub data Snapshot { states: List<State>, ids: List<StateId> }

// A state whose first `steps_done` targets have been read.
data Visit { id: StateId, stored: State, steps_done: Size = 0 }

pub fn read(edit pager: Pager) -> Snapshot {
  root = graph.root(edit pager) else return Snapshot { states: [], ids: [] }
  state_count = layout.get(edit pager, :state_count)
  var states = List<State>(), positions = Map<StateId, u32>()
  var path: List<Visit> = [Visit { id: root, stored: slots.load(edit pager, root) }]
  while path.pop() is some(visit) {
    if visit.stored.steps.get(visit.steps_done) is not some(step) {
      positions[visit.id] = u32(states.size)
      states.push(renumbered(visit.stored, target => positions[target]))
      continue
    }

    target = step.target
    path.push(Visit { ..visit, steps_done: visit.steps_done + 1 })
    if positions.has(target) { continue }
    if path.size >= state_count { fail Damaged { problem: "a path in the graph has no end" } }
    path.push(Visit { id: target, stored: slots.load(edit pager, target) })
  }

  Snapshot { states, ids: positions.keys() }
}

pub fn renumbered(original: State, new_id: fn(StateId) -> StateId) -> State {
  steps = original.steps.map(step => Step { label: step.label, target: new_id(step.target) })
  State.of(original.is_final, steps) else panic("the labels are as they were")
}

// Counts the steps that lead to each state, and one more for the root.
pub fn Snapshot.reference_counts(self) -> List<u32> {
  var counts = List.filled(@states.size, u32(0))
  for each in @states {
    for step in each.steps { counts[step.target] += 1 }
  }

  if not counts.is_empty() { counts[counts.size - 1] += 1 }
  counts
}

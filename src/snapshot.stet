// Reads all the live states into memory, for the jobs that go over the whole graph.
import ./automaton { is_live }
import ./chains { is_distinct }
import ./graph
import ./layout
import ./pager { Damaged, Pager }
import ./state { State, StateId, Step }
import ./stored { only_reads, root_id }

// A step's target here is a position in `states`, and is before the step's own state. So the root
// is last. `ids` has each state's id in the file.
pub data Snapshot { states: List<State>, ids: List<StateId> }

// A state whose first `steps_done` targets have been read.
data Visit { id: StateId, state: State, steps_done: Size = 0 }

// `renamed` is `original` with each target replaced by the id that's at that position.
pub spec fn is_renumbered(original: State, renamed: State, ids: [StateId]) -> Bool {
  original.is_final == renamed.is_final
    and original.steps.size == renamed.steps.size
    and every i, step in original.steps {
      step.label == renamed.steps[i].label and ids.get(step.target) == renamed.steps[i].target
    }
}

// The first states of `copies` are in the graph `states` with these ids, each after its targets.
pub spec fn are_in(copies: [State], states: [State], ids: [StateId]) -> Bool {
  ids.size <= copies.size and is_distinct(ids) and every at, id in ids {
    is_live(states, id)
      and is_renumbered(copies[at], states[id], ids)
      and every step in copies[at].steps { step.target < at }
  }
}

pub spec fn Snapshot.is_of(self, pager: Pager) -> Bool {
  @states.size == @ids.size
    and are_in(@states, pager.states(), @ids)
    and (@ids.last() else 0) == root_id(pager)
}

pub fn read(edit pager: Pager) -> Snapshot {
  spec was = old pager
  claim only_reads(was, pager)
  claim if succeeds and graph.goes_on(was, pager) { result.is_of(was) }

  root = graph.root(edit pager) else return Snapshot { states: [], ids: [] }
  state_count = layout.get(edit pager, :state_count)
  var states = List<State>(), ids = List<StateId>(), positions = Map<StateId, u32>()
  var path: List<Visit> = [Visit { id: root, state: stored.load(edit pager, root) }]
  proof if graph.is_sound(was) { graph.root_is_live(was) }
  while path.pop() is some(visit) {
    invariant only_reads(was, pager) and states.size == ids.size
    invariant if graph.goes_on(was, pager) {
      are_in(states, was.states(), ids) and indexes(positions, ids)
    }

    invariant if graph.goes_on(was, pager) {
      is_path(was, path, positions) and root == root_id(was)
    }

    invariant if path.first() is some(first) { first.id == root } else { ids.last() == root }

    if visit.state.steps.get(visit.steps_done) is not some(step) {
      renamed = renumbered(visit.state, target => positions[target])
      prove if graph.goes_on(was, pager) {
        is_renumbered(renamed, visit.state, ids) and not ids.has(visit.id)
      }

      positions[visit.id] = u32(states.size)
      states.push(renamed)
      ids.push(visit.id)
      continue
    }

    target = step.target
    path.push(Visit { ..visit, steps_done: visit.steps_done + 1 })
    if positions.has(target) { continue }
    if path.size >= state_count { fail Damaged { problem: "a path in the graph has no end" } }
    path.push(Visit { id: target, state: stored.load(edit pager, target) })
  }

  Snapshot { states, ids }
}

spec fn indexes(positions: Map<StateId, u32>, ids: [StateId]) -> Bool {
  (every at, id in ids { positions.get(id) is some(position) and position == at })
    and every id: StateId {
      if positions.get(id) is some(position) { ids.get(position) == id }
    }
}

// Each state on the path is still to be copied. The targets of the steps that it has done have been
// copied, apart from the one that's next on the path.
spec fn is_path(pager: Pager, path: [Visit], positions: Map<StateId, u32>) -> Bool {
  every depth, visit in path {
    is_live(pager.states(), visit.id)
      and visit.state == pager.states()[visit.id]
      and not positions.has(visit.id)
      and (every above in 0..depth {
        pager.picture.ranks[visit.id] < pager.picture.ranks[path[above].id]
      })
      and every i, step in visit.state.steps {
        i >= visit.steps_done
          or positions.has(step.target)
          or path.get(depth + 1)?.id == step.target
      }
  }
}

pub fn renumbered(original: State, new_id: fn(StateId) -> StateId) -> State {
  steps = original.steps.map(step => Step { label: step.label, target: new_id(step.target) })
  State.of(original.is_final, steps) else panic("the labels are as they were")
}

// Counts the steps that lead to each state, and one more for the root.
pub fn Snapshot.reference_counts(self) -> List<u32> {
  claim result.size == @states.size
  claim every id: StateId {
    if id < result.size {
      result[id] == automaton.incoming(@states, id) + Int(id == result.size - 1)
    }
  }

  var counts = List.filled(@states.size, u32(0))
  for each in @states {
    spec before = counts
    for i, step in each.steps {
      invariant every id: StateId {
        if id < counts.size {
          counts[id] == before[id] + each.steps[..i].count(done => done.target == id)
        }
      }

      counts[step.target] += 1
    }
  }

  if not counts.is_empty() { counts[counts.size - 1] += 1 }
  counts
}

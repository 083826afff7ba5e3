import system { FakeDisk }

with Fs, Disk, FileInfo, FileControl = FakeDisk.new()

fn state_with(step_count: Size, target: StateId) -> State {
  var made = State.new()
  for label in 0..step_count { made.link(u8(label), target) }
  made
}

table Width | steps: Size {
  leaf      | 0
  narrow    | 1
  wide      | 26
  widest    | 256
}

type Action = store(Width, StateId) | free(u8)

test "storing and freeing states leaves the others alone" (actions: List<Action>) {
  var pager = Pager.new(), live = List<(StateId, State)>()
  for action in actions {
    match action {
      :store(width, target) => {
        made = state_with(width.steps, target)
        live.push((allocate(edit pager, made.encode()), made))
      }
      :free(choice) => if not live.is_empty() {
        (id, freed) = live.remove(Int(choice) % live.size)
        free(edit pager, id, freed.steps.size)
      }
    }
  }

  for (id, stored) in live { expect load(edit pager, id) == stored }
  expect layout.get(edit pager, :state_count) == live.size
  expect layout.get(edit pager, :used_bytes) == live.sum(((_, kept)) => size_for(kept.steps.size))
}

test "a freed slot is used again by a state of its size" {
  var pager = Pager.new()
  first = allocate(edit pager, state_with(2, 5).encode())
  free(edit pager, first, 2)
  expect allocate(edit pager, state_with(1, 5).encode()) != first
  expect layout.get(edit pager, :free_bytes) == 20
  expect allocate(edit pager, state_with(2, 6).encode()) == first
  expect layout.get(edit pager, :free_bytes) == 0
}

test "a slot doesn't cross into the next page" {
  var pager = Pager.new()
  ids = List.filled_by(4, _ => allocate(edit pager, state_with(256, 5).encode()))
  expect ids.map(id => address(id) / page_size) == [2, 2, 2, 3]
}

test "a reference count can't reach zero or rise from it" {
  var pager = Pager.new()
  id = allocate(edit pager, State.new().encode())
  add_reference(edit pager, id)
  drop_reference(edit pager, id)
  expect drop_reference(edit pager, id) fails Damaged { .. }
  free(edit pager, id, 0)
  expect add_reference(edit pager, id) fails Damaged { .. }
}

test "a slot doesn't match a state that differs in any one byte" {
  var pager = Pager.new()
  encoded = state_with(each(Width.all).steps, 5).encode()
  id = allocate(edit pager, encoded)
  expect holds(edit pager, id, encoded)
  for at in 0..encoded.size {
    var other = copy encoded
    other[at] ^= 1
    expect not holds(edit pager, id, other)
  }
}

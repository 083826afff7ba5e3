fn state_with(is_final: Bool, steps: [Step]) -> State {
  var state = State { is_final }
  for step in steps {
    _ = state.unlink(step.label)
    state.link(step.label, step.target)
  }

  state
}

test "a state reads back, whatever follows it" (is_final: Bool, steps: List<Step>, rest: List<u8>) {
  state = state_with(is_final, steps)
  expect decode(state.encode() + rest) == state
}

test "the order in which steps are added doesn't show" {
  (a, b) = (Step { label: 'a', target: 7 }, Step { label: 'b', target: 0x0102_0304 })
  expect state_with(true, [a, b]) == state_with(true, [b, a])
  expect state_with(true, [b, a]).encode() == [5, 0, 'a', 7, 0, 0, 0, 'b', 4, 3, 2, 1]
}

test "a state can have a step for every byte" {
  state = state_with(false, List.filled_by(256, i => Step { label: u8(i), target: u32(i + 1) }))
  expect decode(state.encode()) == state
  expect state.target(255) == 256
}

test "bytes that are cut short or out of order are no state" {
  expect decode([1]) is none
  expect decode([2, 0, 'a', 7, 0, 0]) is none
  expect decode([4, 0, 'b', 7, 0, 0, 0, 'a', 7, 0, 0, 0]) is none
  expect decode([4, 0, 'a', 7, 0, 0, 0, 'a', 8, 0, 0, 0]) is none
}

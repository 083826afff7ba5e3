import ./state { Step }

fn state_to(is_final: Bool, target: u32?) -> State {
  steps: List<Step> = if target is some(id) { [Step { label: 'a', target: id }] } else { [] }
  State.of(is_final, steps) else panic("one step is in order")
}

expect is_minimal([])
expect is_minimal([state_to(true, none), state_to(true, 0), state_to(false, 0)])

test "twins, dead ends and loops are refused" {
  end = state_to(true, none)
  expect not is_minimal([end, state_to(false, 0), state_to(false, 0)])
  expect not is_minimal([end, state_to(false, none)])
  expect not is_minimal([end, state_to(true, 1)])
}

fn Gate.run_for(edit self, time: Duration) {
  for _ in 0..time / step_time { @step() }
}

test "a gate opens at its speed, and stops at its target" {
  var gate = Gate(12.5, 0)
  gate.obey(:move_to(300))
  gate.run_for(1m)
  expect gate.opening() == 125 and not gate.is_at_rest()
  gate.run_for(10m)
  expect gate.opening() == 300 and gate.is_at_rest()
}

test "a closing gate can be stopped" {
  var gate = Gate(60, 1000)
  gate.obey(:move_to(0))
  gate.run_for(10s)
  gate.obey(:stop)
  gate.run_for(10s)
  expect gate.opening() == 900 and gate.is_at_rest()
}

test "the slowest speed isn't rounded away" {
  var gate = Gate(0.01, 0)
  gate.obey(:move_to(1000))
  gate.run_for(10m)
  expect gate.opening() == 1
}

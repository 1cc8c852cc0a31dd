fn Gate.run_for(edit self, time: Duration) {
  for _ in 0..time / step_time { @step() }
}

test "a gate opens at its speed, and stops at its target" {
  var gate = Gate(12.5, 0)
  gate.obey(:move_to(300))
  gate.run_for(1m)
  expect gate.opening() == 125 and not gate.is_at_rest()
  gate.run_for(10m)
  expect gate.opening() == 300 and gate.is_at_rest()
}

test "a closing gate can be stopped" {
  var gate = Gate(60, 1000)
  gate.obey(:move_to(0))
  gate.run_for(10s)
  gate.obey(:stop)
  gate.run_for(10s)
  expect gate.opening() == 900 and gate.is_at_rest()
}

test "the slowest speed isn't rounded away" {
  var gate = Gate(0.01, 0)
  gate.obey(:move_to(1000))
  gate.run_for(10m)
  expect gate.opening() == 1
}

test "a fault that stops a gate leaves it stopped after the repair" {
  fault: Fault = each(:jam, :power, :local)
  var gate = Gate(60, 0)
  gate.obey(:move_to(1000))
  gate.run_for(10s)
  gate.set_fault(fault, true)
  gate.run_for(10s)
  gate.set_fault(fault, false)
  gate.run_for(10s)
  expect gate.opening() == 100 and gate.is_at_rest()
}

test "a jam stalls a gate even if it's repaired before the next step" {
  var gate = Gate(60, 0)
  is_moving_first = each(true, false)
  if is_moving_first { gate.obey(:move_to(1000)) }
  gate.set_fault(:jam, true)
  if not is_moving_first { gate.obey(:move_to(1000)) }
  has_raised_alarm = gate.has_stalled
  gate.set_fault(:jam, false)
  gate.run_for(10s)
  expect gate.opening() == 0 and has_raised_alarm
}

test "a jam stays hidden until the gate is told to move" {
  var gate = Gate(60, 0)
  gate.set_fault(:jam, true)
  gate.run_for(1s)
  expect not gate.has_stalled
  gate.obey(:move_to(500))
  gate.step()
  expect gate.has_stalled and gate.opening() == 0
  gate.set_fault(:jam, false)
  expect not gate.has_stalled
}

test "a gate with no power, or in local control, refuses orders" {
  var gate = Gate(60, 0)
  gate.set_fault(:power, true)
  expect gate.obey(:move_to(1)) fails :no_power
  gate.set_fault(:local, true)
  expect gate.obey(:stop) fails :in_local
}

test "a failed sensor keeps its first reading while the gate moves" {
  var gate = Gate(60, 100)
  gate.set_fault(:sensor, true)
  gate.obey(:move_to(200))
  gate.run_for(10s)
  gate.set_fault(:sensor, true)
  expect gate.opening() == 200 and gate.stuck_reading == 100
}

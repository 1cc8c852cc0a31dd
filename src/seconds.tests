import ./gate

expect Seconds(90).duration() == 1.5m and in_seconds(12.5s) == 12.5

test "any exercise time is shown exactly, since it's a whole number of steps" (steps: u32) {
  time = gate.step_time * steps
  expect in_seconds(time).duration() == time
}

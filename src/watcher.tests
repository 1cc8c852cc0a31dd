fn point(role: Role, value: i32, is_online: Bool = true) -> Point {
  Point { kind: :analog_input, index: 0, value, is_online, role }
}

// Returns the values that become events, as one point goes through these states.
fn reported(states: [Point]) -> List<i32> {
  var watcher = Watcher(Deadbands {}, states[..1]), values = List<i32>()
  for state in states[1..] {
    for change in watcher.scan([state], Moment.epoch()) { values.push(change.point.value) }
  }

  values
}

test "a slow drift is measured from the last event" {
  levels: [i32] = [100, 105, 109, 110, 119, 101, 100]
  expect reported(levels.map(level => point(:level, level))) == [110, 100]
}

test "where a gate stops is always reported, and so is a flow that ends" {
  expect reported([point(:steady_opening, 0), point(:changing_opening, 3)]) == []
  expect reported([point(:changing_opening, 0), point(:steady_opening, 3)]) == [3]
  expect reported([point(:flow, 5), point(:flow, 1), point(:flow, 0), point(:flow, 0)]) == [0]
}

expect reported([point(:alarm, 0), point(:alarm, 1), point(:alarm, 1), point(:alarm, 0)]) == [1, 0]
expect reported([point(:steady_opening, 4), point(:steady_opening, 4, is_online: false)]) == [4]
expect reported([point(:output, 0), point(:output, 500)]) == []

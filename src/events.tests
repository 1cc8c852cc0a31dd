fn change(value: i32) -> Change {
  Change {
    class: :three,
    point: Point { kind: :analog_input, index: 0, value },
    time: Moment.epoch(),
  }
}

fn queue_after(capacity: Size, values: [i32]) -> EventQueue {
  var queue = EventQueue(capacity)
  for value in values { queue.add(change(value)) }

  queue
}

fn EventQueue.values(self) -> List<i32> { @events().map(event => event.change.point.value) }

test "a full queue keeps its events, and loses the new one" {
  expect not queue_after(2, [7, 8]).has_overflowed()
  queue = queue_after(2, [7, 8, 9])
  expect queue.values() == [7, 8] and queue.has_overflowed()
}

test "an overflow ends once it's been confirmed and there's room" {
  var queue = queue_after(2, [7, 8, 9])
  queue.announce()
  queue.confirm(Set())
  expect queue.has_overflowed()
  queue.confirm(Set.of([1]))
  expect queue.values() == [7] and not queue.has_overflowed()
}

test "a loss between a response and its confirmation still has to be announced" {
  var queue = queue_after(1, [7, 8])
  queue.announce()
  queue.add(change(9))
  queue.confirm(Set.of([0]))
  expect queue.values() == [] and queue.has_overflowed()
}

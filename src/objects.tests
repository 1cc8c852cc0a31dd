import ./events { Change }
import ./hex

fn item(format: Format, index: u16, value: i32, is_online: Bool = true) -> Item {
  :value(format, Point { kind: format.kind, index, value, is_online })
}

fn packed(items: [Item]) -> List<Text> { pack(items).map(part => hex.text(part.objects)) }

expect packed([]) == [""]
expect packed([item(:binary, 2, 1), item(:binary, 3, 0)]) == ["01 02 01 02 00 03 00 81 01"]

expect packed([item(:analog_32, 0, -2, is_online: false)])
  == ["1e 01 01 00 00 00 00 00 fe ff ff ff"]

expect packed([item(:bare_analog_32, 0, 0x010203)]) == ["1e 03 01 00 00 00 00 03 02 01 00"]

test "a value that doesn't fit in 16 bits is flagged" {
  items = [item(:analog_16, 0, 32767), item(:analog_16, 1, 32768), item(:analog_16, 2, -40_000)]
  expect packed(items) == ["1e 02 01 00 00 02 00 01 ff 7f 21 ff 7f 21 00 80"]
}

test "a gap or another format begins a new header" {
  expect packed([item(:binary, 0, 0), item(:binary, 2, 0), item(:output, 3, 0)])
    == ["01 02 01 00 00 00 00 01 01 02 01 02 00 02 00 01 0a 02 01 03 00 03 00 01"]
}

test "a long run is split between fragments, and never inside an object" {
  parts = pack(List.filled_by(408, i => item(:analog_32, u16(i), 7)))
  expect parts.map(part => part.objects.size) == [7 + 407 * 5, 7 + 5]
  expect hex.text(parts[1].objects) == "1e 01 01 97 01 97 01 01 07 00 00 00"
}

fn event(format: Format, id: EventId, index: u16, value: i32) -> Item {
  point = Point { kind: format.kind, index, value }
  change = Change { class: :one, point, time: Moment.from_ms(0x01_02_03_04_05_06) }
  :event(format, Event { id, change })
}

test "an event has its index, and may have its time" {
  expect packed([event(:binary_event, 0, 9, 1), event(:binary_event, 1, 2, 0)])
    == ["02 01 28 02 00 09 00 81 02 00 01"]
  expect packed([event(:timed_binary_event, 0, 9, 1)])
    == ["02 02 28 01 00 09 00 81 06 05 04 03 02 01"]
  expect packed([event(:event_32, 0, 3, 7)]) == ["20 01 28 01 00 03 00 01 07 00 00 00"]
  expect packed([event(:event_16, 0, 3, 7)]) == ["20 02 28 01 00 03 00 01 07 00"]
  expect packed([event(:timed_event_32, 0, 3, 7)])
    == ["20 03 28 01 00 03 00 01 07 00 00 00 06 05 04 03 02 01"]
  expect packed([event(:timed_event_16, 0, 3, 7)])
    == ["20 04 28 01 00 03 00 01 07 00 06 05 04 03 02 01"]
}

test "each fragment lists just the events that it carries" {
  parts = pack(List.filled_by(157, i => event(:timed_event_32, i, 0, 0)) + [item(:binary, 0, 0)])
  expect parts.map(part => part.objects.size) == [5 + 156 * 13, 5 + 13 + 8]
  expect parts.map(part => part.event_ids) == [Set.of(List.filled_by(156, i => i)), Set.of([156])]
}

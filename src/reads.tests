import ./hex

const present: [Point] = [
  Point { kind: :binary_input, index: 0, value: 1 },
  Point { kind: :analog_input, index: 0, value: 5 },
  Point { kind: :analog_input, index: 1, value: 6 },
]

fn ask(request: Str) -> (Text, Problem?) {
  Answer { parts, problem } = answer(hex.bytes(request), present, [])
  (parts.map(part => hex.text(part.objects)).join(" | "), problem)
}

test "class 0 is every point, once" {
  expect ask(each("3c 01 06", "3c 01 06 1e 00 06 3c 01 06"))
    == ("01 02 01 00 00 00 00 81 1e 01 01 00 00 01 00 01 05 00 00 00 01 06 00 00 00", none)
}

expect ask("1e 04 06") == ("1e 04 01 00 00 01 00 05 00 06 00", none)
expect ask("1e 04 00 01 01") == ("1e 04 01 01 00 01 00 06 00", none)
expect ask("1e 04 07 01") == ("1e 04 01 00 00 00 00 05 00", none)

test "what exists is sent, and what doesn't is reported" {
  expect ask("1e 04 01 01 00 ff ff") == ("1e 04 01 01 00 01 00 06 00", :bad_parameter)
  expect ask("14 00 06 01 00 06") == ("01 02 01 00 00 00 00 81", :unknown_object)
  expect ask(each("1e 09 06", "3c 09 06")) == ("", :unknown_object)
}

test "a request that can't be parsed gets nothing" {
  expect ask(each("01 00 06 1e", "01 00 06 1e 01 17 01 00", "3c 01 07 01")) == ("", :bad_parameter)
}

fn queued() -> List<Event> {
  classes: [Class] = [:three, :one, :two, :three, :one]
  List.filled_by(classes.size, id => {
    point = present[if classes[id] is :three { 1 } else { 0 }]
    Event { id, change: Change { class: classes[id], point, time: Moment.epoch() } }
  })
}

fn event_ids(request: Str) -> List<Int> {
  answer(hex.bytes(request), present, queued()).parts[0].event_ids.keys()
}

test "events come in the order that they happened, whatever order the request has" {
  expect event_ids("3c 02 06 3c 03 06 3c 04 06") == [0, 1, 2, 3, 4]
  expect event_ids("02 00 06 20 00 06 3c 02 06") == [0, 1, 2, 3, 4]
}

test "a poll gets the oldest events of the class or the kind that it names" {
  expect event_ids("3c 01 06") == []
  expect event_ids("3c 02 06") == [1, 4]
  expect event_ids("3c 03 06") == [2]
  expect event_ids("3c 04 07 01") == [0]
  expect event_ids("02 01 08 02 00") == [1, 2]
  expect event_ids("3c 02 07 00") == []
}

test "events come before present values" {
  parts = answer(hex.bytes("1e 04 07 01 20 02 07 01"), present, queued()).parts
  expect hex.text(parts[0].objects) == "20 02 28 01 00 00 00 01 05 00 1e 04 01 00 00 00 00 05 00"
}

expect ask("3c 02 00 00 01") == ("", :bad_parameter)
expect ask("3c 00 06") == ("", :unknown_object)

// ## Readings that can't be trusted

test "a read without flags still gets them for a reading that's offline or doesn't fit" {
  gauges = [
    Point { kind: :analog_input, index: 0, value: 106_000 },
    Point { kind: :analog_input, index: 1, value: 6 },
    Point { kind: :analog_input, index: 2, value: 7, is_online: false },
  ]
  (request, expected) = each(
    (
      "1e 03 06",
      "1e 03 01 00 00 01 00 10 9e 01 00 06 00 00 00 1e 01 01 02 00 02 00 00 07 00 00 00",
    ),
    ("1e 04 00 00 01", "1e 02 01 00 00 00 00 21 ff 7f 1e 04 01 01 00 01 00 06 00"),
  )
  expect hex.text(answer(hex.bytes(request), gauges, []).parts[0].objects) == expected
}

// The flags and the value that a master takes from a fragment's only object. Without flags, DNP3
// says that a reading is online and in range.
fn as_understood(bytes: [u8]) -> (u8, Int) {
  (group, variation) = (bytes[0], bytes[1])
  object = bytes[7..]  // after a range, or a count and an index
  (flags, rest) = if group == 30 and variation > 2 {
    (u8(0x01), object)
  } else {
    (object[0], object[1..])
  }

  if variation % 2 == 1 {
    return (flags, Int(i32.wrap(rest.le32(0) else panic("cut short"))))
  }

  (flags, Int(i16.wrap(rest.le16(0) else panic("cut short"))))
}

test "in any format, a master gets the true reading or is told that it hasn't" (
  drawn: i32,
  is_online: Bool,
) {
  for value in [drawn, 32767, 32768, -32768, -32769] {
    point = Point { kind: :analog_input, index: 0, value, is_online }
    event = Event { id: 0, change: Change { class: :three, point, time: Moment.epoch() } }
    for format in Format.all.filter(it => it.kind is :analog_input) {
      part = answer([format.group, format.variation, 0x06], [point], [event]).parts[0]
      (flags, shown) = as_understood(part.objects)
      expect ((flags & 0x01) != 0) == is_online
      expect ((flags & 0x20) != 0) == (shown != value)
    }
  }
}

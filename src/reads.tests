import ./hex

const present: [Point] = [
  Point { kind: :binary_input, index: 0, value: 1 },
  Point { kind: :analog_input, index: 0, value: 5 },
  Point { kind: :analog_input, index: 1, value: 6 },
]

fn ask(request: Str) -> (Text, Problem?) {
  Answer { parts, problem } = answer(hex.bytes(request), present)
  (parts.map(part => hex.text(part.objects)).join(" | "), problem)
}

test "class 0 is every point, once" {
  expect ask(each("3c 01 06", "3c 01 06 1e 00 06 3c 01 06"))
    == ("01 02 01 00 00 00 00 81 1e 01 01 00 00 01 00 01 05 00 00 00 01 06 00 00 00", none)
}

expect ask("1e 04 06") == ("1e 04 01 00 00 01 00 05 00 06 00", none)
expect ask("1e 04 00 01 01") == ("1e 04 01 01 00 01 00 06 00", none)
expect ask("1e 04 07 01") == ("1e 04 01 00 00 00 00 05 00", none)

test "what exists is sent, and what doesn't is reported" {
  expect ask("1e 04 01 01 00 ff ff") == ("1e 04 01 01 00 01 00 06 00", :bad_parameter)
  expect ask("14 00 06 01 00 06") == ("01 02 01 00 00 00 00 81", :unknown_object)
  expect ask(each("1e 09 06", "3c 09 06")) == ("", :unknown_object)
}

test "a request that can't be parsed gets nothing" {
  expect ask(each("01 00 06 1e", "01 00 06 1e 01 17 01 00", "3c 01 07 01")) == ("", :bad_parameter)
}

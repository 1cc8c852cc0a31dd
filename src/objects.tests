import ./hex

fn item(format: Format, index: u16, value: i32, is_online: Bool = true) -> Item {
  Item { format, point: Point { kind: format.kind, index, value, is_online } }
}

fn packed(items: [Item]) -> List<Text> { pack(items).map(part => hex.text(part.objects)) }

expect packed([]) == [""]
expect packed([item(:binary, 2, 1), item(:binary, 3, 0)]) == ["01 02 01 02 00 03 00 81 01"]

expect packed([item(:analog_32, 0, -2, is_online: false)])
  == ["1e 01 01 00 00 00 00 00 fe ff ff ff"]

expect packed([item(:bare_analog_32, 0, 0x010203)]) == ["1e 03 01 00 00 00 00 03 02 01 00"]

test "a value that doesn't fit in 16 bits is flagged" {
  items = [item(:analog_16, 0, 32767), item(:analog_16, 1, 32768), item(:analog_16, 2, -40_000)]
  expect packed(items) == ["1e 02 01 00 00 02 00 01 ff 7f 21 ff 7f 21 00 80"]
}

test "a gap or another format begins a new header" {
  expect packed([item(:binary, 0, 0), item(:binary, 2, 0), item(:output, 3, 0)])
    == ["01 02 01 00 00 00 00 01 01 02 01 02 00 02 00 01 0a 02 01 03 00 03 00 01"]
}

test "a long run is split between fragments, and never inside an object" {
  parts = pack(List.filled_by(408, i => item(:analog_32, u16(i), 7)))
  expect parts.map(part => part.objects.size) == [7 + 407 * 5, 7 + 5]
  expect hex.text(parts[1].objects) == "1e 01 01 97 01 97 01 01 07 00 00 00"
}

// Writes points as DNP3 objects, and packs those into fragments.
import ./application { Objects, bit_if }
import ./points { Kind, Point }

// The first row of each group is the one that a master gets if it leaves the choice to us.
pub table Format | kind: Kind     | group: u8 | variation: u8 | has_flags: Bool | value_size: Int {
  binary         | :binary_input  | 1         | 2             | true            | 0
  output         | :binary_output | 10        | 2             | true            | 0
  analog_32      | :analog_input  | 30        | 1             | true            | 4
  analog_16      | :analog_input  | 30        | 2             | true            | 2
  bare_analog_32 | :analog_input  | 30        | 3             | false           | 4
  bare_analog_16 | :analog_input  | 30        | 4             | false           | 2
  target_32      | :analog_output | 40        | 1             | true            | 4
  target_16      | :analog_output | 40        | 2             | true            | 2
}

const online_flag: u8 = 0x01
const over_range_flag: u8 = 0x20
const state_flag: u8 = 0x80
const header_size = 7

// Variation 0 stands for any.
pub fn Format.find(group: u8, variation: u8) -> Format? {
  Format.all.first_where(it => it.group == group and (variation == 0 or it.variation == variation))
}

pub fn Format.default_for(kind: Kind) -> Format {
  Format.all.first_where(it => it.kind == kind) else panic("every kind has a format")
}

pub data Item { format: Format, point: Point }

fn Item.encode(self) -> List<u8> {
  value = @point.value

  // DNP3 sends a value that doesn't fit as the nearest one that does, and flags it.
  narrow = i16(value.clamp(-32768, 32767))
  flags = bit_if(@point.is_online, online_flag)
    | bit_if(@format.value_size == 2 and narrow != value, over_range_flag)
    | bit_if(@format.value_size == 0 and value != 0, state_flag)

  var out = List<u8>()
  if @format.has_flags { out.push(flags) }
  if @format.value_size == 2 { out.put_le16(u16.wrap(narrow)) }
  if @format.value_size == 4 { out.put_le32(u32.wrap(value)) }
  out
}

// Whether this item can share a header with the one before it.
fn Item.continues(self, previous: Item) -> Bool {
  @format == previous.format and Int(@point.index) == Int(previous.point.index) + 1
}

// Appends one header, with as many of the first items as it can cover and the fragment has room
// for. Returns how many that was.
fn put_run(edit out: List<u8>, items: [Item]) -> Size {
  first = items.first() else return 0
  room = application.max_objects_size - out.size - header_size
  var body = List<u8>(), count = 0
  while count < items.size and (count == 0 or items[count].continues(items[count - 1])) {
    object = items[count].encode()
    if body.size + object.size > room { break }
    body.extend(object)
    count += 1
  }

  if count == 0 { return 0 }
  out.extend([first.format.group, first.format.variation, 0x01])
  out.put_le16(first.point.index)
  out.put_le16(items[count - 1].point.index)
  out.extend(body)
  count
}

// What one fragment of a response holds.
pub data Part { objects: Objects }

// Returns the items in order, in at least one part.
pub fn pack(items: [Item]) -> List<Part> {
  var parts = List<Part>(), at = 0
  loop {
    var objects = List<u8>()
    loop {
      count = put_run(edit objects, items[at..])
      if count == 0 { break }
      at += count
    }

    parts.push(Part { objects })
    if at == items.size { return parts }
  }
}

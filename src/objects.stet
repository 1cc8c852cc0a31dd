// Writes points as DNP3 objects, and packs those into fragments.
import ./application { Objects, bit_if }
import ./events { Event, EventId }
import ./points { Kind, Point }

// What an object says: a present value, an event, or an event and its time.
pub type Use = value | event | timed_event

// The first row of each group is the one that a master gets if it leaves the choice to us.
pub table Format     | kind: Kind     | use: Use     | group: u8 | variation: u8 | has_flags: Bool | size: Int {
  binary             | :binary_input  | :value       | 1         | 2             | true            | 0
  timed_binary_event | :binary_input  | :timed_event | 2         | 2             | true            | 0
  binary_event       | :binary_input  | :event       | 2         | 1             | true            | 0
  output             | :binary_output | :value       | 10        | 2             | true            | 0
  analog_32          | :analog_input  | :value       | 30        | 1             | true            | 4
  analog_16          | :analog_input  | :value       | 30        | 2             | true            | 2
  bare_analog_32     | :analog_input  | :value       | 30        | 3             | false           | 4
  bare_analog_16     | :analog_input  | :value       | 30        | 4             | false           | 2
  timed_event_32     | :analog_input  | :timed_event | 32        | 3             | true            | 4
  timed_event_16     | :analog_input  | :timed_event | 32        | 4             | true            | 2
  event_32           | :analog_input  | :event       | 32        | 1             | true            | 4
  event_16           | :analog_input  | :event       | 32        | 2             | true            | 2
  target_32          | :analog_output | :value       | 40        | 1             | true            | 4
  target_16          | :analog_output | :value       | 40        | 2             | true            | 2
}

const online_flag: u8 = 0x01
const over_range_flag: u8 = 0x20
const state_flag: u8 = 0x80

// Variation 0 stands for any.
pub fn Format.find(group: u8, variation: u8) -> Format? {
  Format.all.first_where(it => it.group == group and (variation == 0 or it.variation == variation))
}

pub fn Format.default_for(kind: Kind, use: Use) -> Format {
  Format.all.first_where(it => it.kind == kind and it.use == use)
    else panic("outputs have no events")
}

fn Format.put_point(self, edit out: List<u8>, point: Point) {
  // DNP3 sends a value that doesn't fit as the nearest one that does, and flags it.
  narrow = i16(point.value.clamp(-32768, 32767))
  flags = bit_if(point.is_online, online_flag)
    | bit_if(@size == 2 and narrow != point.value, over_range_flag)
    | bit_if(@size == 0 and point.value != 0, state_flag)

  if @has_flags { out.push(flags) }
  if @size == 2 { out.put_le16(u16.wrap(narrow)) }
  if @size == 4 { out.put_le32(u32.wrap(point.value)) }
}

pub type Item = value(format: Format, point: Point) | event(format: Format, event: Event)

fn Item.encode(self) -> List<u8> {
  var out = List<u8>()
  match self {
    :value(format, point) => format.put_point(edit out, point)
    :event(format, event) => {
      out.put_le16(event.change.point.index)
      format.put_point(edit out, event.change.point)
      if format.use is :timed_event { out.extend(u64.wrap(event.change.time.ms()).le_bytes()[..6]) }
    }
  }

  out
}

// Whether this item can share a header with the one before it.
fn Item.continues(self, previous: Item) -> Bool {
  match (previous, self) {
    (:value(a, before), :value(b, point)) => a == b and Int(point.index) == Int(before.index) + 1
    (:event(a, _), :event(b, _)) => a == b
    else => false
  }
}

// The header of a run that begins with this item. Values have a range of indexes, and events a
// count.
fn Item.header(self, count: u16) -> List<u8> {
  match self {
    :value(format, point) => {
      last = point.index + count - 1
      concat([[format.group, format.variation, 0x01], point.index.le_bytes(), last.le_bytes()])
    }
    :event(format, _) => concat([[format.group, format.variation, 0x28], count.le_bytes()])
  }
}

// Appends one header, with as many of the first items as it can cover and the fragment has room
// for. Returns how many that was.
fn put_run(edit out: List<u8>, items: [Item]) -> Size {
  first = items.first() else return 0
  room = application.max_objects_size - out.size - first.header(1).size
  var body = List<u8>(), count = 0
  while count < items.size and (count == 0 or items[count].continues(items[count - 1])) {
    object = items[count].encode()
    if body.size + object.size > room { break }
    body.extend(object)
    count += 1
  }

  if count == 0 { return 0 }
  out.extend(first.header(u16(count)))
  out.extend(body)
  count
}

// What one fragment of a response holds.
pub data Part { objects: Objects, event_ids: Set<EventId> }

// Returns the items in order, in at least one part.
pub fn pack(items: [Item]) -> List<Part> {
  var parts = List<Part>(), at = 0
  loop {
    start = at
    var objects = List<u8>()
    loop {
      count = put_run(edit objects, items[at..])
      if count == 0 { break }
      at += count
    }

    ids = items[start..at].filter_map(item => if item is :event(_, event) {
      event.id
    } else {
      none
    })

    parts.push(Part { objects, event_ids: Set.of(ids) })
    if at == items.size { return parts }
  }
}

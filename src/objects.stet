// Writes points as DNP3 objects, and packs those into fragments.
import ./application { Objects, bit_if }
import ./events { Event, EventId }
import ./points { Kind, Point }

// What an object says: a present value, an event, or an event and its time.
pub type Use = value | event | timed_event

// The first row of each group is the one that a master gets if it leaves the choice to us.
pub table Format     | kind: Kind     | use: Use     | group: u8 | variation: u8 | has_flags: Bool | size: Int {
  binary             | :binary_input  | :value       | 1         | 2             | true            | 0
  timed_binary_event | :binary_input  | :timed_event | 2         | 2             | true            | 0
  binary_event       | :binary_input  | :event       | 2         | 1             | true            | 0
  output             | :binary_output | :value       | 10        | 2             | true            | 0
  analog_32          | :analog_input  | :value       | 30        | 1             | true            | 4
  analog_16          | :analog_input  | :value       | 30        | 2             | true            | 2
  bare_analog_32     | :analog_input  | :value       | 30        | 3             | false           | 4
  bare_analog_16     | :analog_input  | :value       | 30        | 4             | false           | 2
  timed_event_32     | :analog_input  | :timed_event | 32        | 3             | true            | 4
  timed_event_16     | :analog_input  | :timed_event | 32        | 4             | true            | 2
  event_32           | :analog_input  | :event       | 32        | 1             | true            | 4
  event_16           | :analog_input  | :event       | 32        | 2             | true            | 2
  target_32          | :analog_output | :value       | 40        | 1             | true            | 4
  target_16          | :analog_output | :value       | 40        | 2             | true            | 2
}

const online_flag: u8 = 0x01
const over_range_flag: u8 = 0x20
const state_flag: u8 = 0x80

// Variation 0 stands for any.
pub fn Format.find(group: u8, variation: u8) -> Format? {
  Format.all.first_where(it => it.group == group and (variation == 0 or it.variation == variation))
}

pub fn Format.default_for(kind: Kind, use: Use) -> Format {
  Format.all.first_where(it => it.kind == kind and it.use == use)
    else panic("outputs have no events")
}

// An object without flags says that its point is online and that its value fits. Any other point
// goes in the format of the same size that has them.
pub fn Format.able_to_show(self, point: Point) -> Format {
  match self {
    :bare_analog_32 if not point.is_online => :analog_32
    :bare_analog_16 if not point.is_online or i16.of(point.value) is none => :analog_16
    else => self
  }
}

fn Format.put_point(self, edit out: List<u8>, point: Point) {
  claim out == old out + point_bytes(self, point)

  // DNP3 sends a value that doesn't fit as the nearest one that does, and flags it.
  narrow = i16(point.value.clamp(-32768, 32767))
  flags = bit_if(point.is_online, online_flag)
    | bit_if(@size == 2 and narrow != point.value, over_range_flag)
    | bit_if(@size == 0 and point.value != 0, state_flag)

  if @has_flags { out.push(flags) }
  if @size == 2 { out.put_le16(u16.wrap(narrow)) }
  if @size == 4 { out.put_le32(u32.wrap(point.value)) }
}

pub type Item = value(format: Format, point: Point) | event(format: Format, event: Event)

fn Item.encode(self) -> List<u8> {
  claim result == object_bytes(self)

  var out = List<u8>()
  match self {
    :value(format, point) => format.put_point(edit out, point)
    :event(format, event) => {
      out.put_le16(event.change.point.index)
      format.put_point(edit out, event.change.point)
      if format.use is :timed_event { out.extend(u64.wrap(event.change.time.ms()).le_bytes()[..6]) }
    }
  }

  out
}

// Whether this item can share a header with the one before it.
fn Item.continues(self, previous: Item) -> Bool {
  match (previous, self) {
    (:value(a, before), :value(b, point)) => a == b and Int(point.index) == Int(before.index) + 1
    (:event(a, _), :event(b, _)) => a == b
    else => false
  }
}

// The header of a run that begins with this item. Values have a range of indexes, and events a
// count.
fn Item.header(self, count: u16) -> List<u8> {
  claim result == header_bytes(self, count)

  match self {
    :value(format, point) => {
      last = point.index + count - 1
      concat([[format.group, format.variation, 0x01], point.index.le_bytes(), last.le_bytes()])
    }
    :event(format, _) => concat([[format.group, format.variation, 0x28], count.le_bytes()])
  }
}

// Appends one header, with as many of the first items as it can cover and the fragment has room
// for. Returns how many that was.
fn put_run(edit out: List<u8>, items: [Item]) -> Size {
  claim result <= items.size and is_run(items[..result])
  claim out == old out + run_bytes(items[..result])

  first = items.first() else return 0
  room = application.max_objects_size - out.size - first.header(1).size
  var body = List<u8>(), count = 0
  while count < items.size and (count == 0 or items[count].continues(items[count - 1])) {
    invariant is_run(items[..count]) and body == items[..count].flat_map(object_bytes)

    object = items[count].encode()
    if body.size + object.size > room { break }
    body.extend(object)
    count += 1
  }

  if count == 0 { return 0 }
  out.extend(first.header(u16(count)))
  out.extend(body)
  count
}

// What one fragment of a response holds.
pub type Part {
  pub readonly objects: Objects,
  pub readonly event_ids: Set<EventId>,
  runs: ProofOnly<List<List<Item>>>,
}
  // Its bytes are whole runs of objects, and it lists just the events among those.
  claim @objects == @runs.flat_map(run => run_bytes(run)) and every run in @runs { is_run(run) }
  claim are_ids_of(@event_ids, events_of(@runs))

// The events that this part's bytes spell, in order.
pub spec fn Part.events(self) -> [Event] { events_of(@runs) }

pub spec fn carried_by(parts: [Part]) -> [Event] { parts.flat_map(part => part.events()) }

// Returns the items in order, in at least one part.
pub fn pack(items: [Item]) -> List<Part> {
  claim result.size > 0 and carried_by(result) == events_in(items)

  var parts = List<Part>(), at = 0
  loop {
    invariant carried_by(parts) == events_in(items[..at])

    (part, count) = fill_part(items[at..])
    parts.push(part)
    at += count
    if at == items.size { return parts }
  }
}

// Returns a part with as many of the first items as fit, and how many that was.
fn fill_part(items: [Item]) -> (Part, Size) {
  claim result.1 <= items.size and result.0.events() == events_in(items[..result.1])

  var objects = List<u8>(), at = 0
  var runs: ProofOnly<List<List<Item>>> = proof_only([])
  loop {
    invariant events_of(runs) == events_in(items[..at])

    count = put_run(edit objects, items[at..])
    if count == 0 { break }
    runs = proof_only(runs + [items[at..at + count]])
    at += count
  }

  (Part { objects, event_ids: ids_in(items[..at]), runs }, at)
}

fn ids_in(items: [Item]) -> Set<EventId> {
  claim are_ids_of(result, events_in(items))

  var ids = Set<EventId>()
  for item in items {
    if item is :event(_, event) { ids.add(event.id) }
  }

  ids
}

// ## What the claims mean

pub spec fn events_in(items: [Item]) -> [Event] { items.flat_map(event_in) }

spec fn event_in(item: Item) -> [Event] {
  if item is :event(_, event) { [event] } else { [] }
}

spec fn events_of(runs: [List<Item>]) -> [Event] { runs.flat_map(run => events_in(run)) }

pub spec fn are_ids_of(ids: Set<EventId>, events: [Event]) -> Bool {
  every id: EventId { ids.has(id) == events.any(event => event.id == id) }
}

// Whether one header describes all of these items.
spec fn is_run(items: [Item]) -> Bool {
  every i in 0..items.size {
    match (items[0], items[i]) {
      (:value(a, first), :value(b, point)) => a == b and point.index == first.index + i
      (:event(a, _), :event(b, _)) => a == b
      else => false
    }
  }
}

spec fn run_bytes(run: [Item]) -> [u8] {
  if run.is_empty() { [] } else { header_bytes(run[0], run.size) + run.flat_map(object_bytes) }
}

spec fn header_bytes(first: Item, count: Int) -> [u8] {
  match first {
    :value(format, point) => [format.group, format.variation, 0x01]
      + two_bytes(point.index)
      + two_bytes(point.index + count - 1)
    :event(format, _) => [format.group, format.variation, 0x28] + two_bytes(count)
  }
}

spec fn object_bytes(item: Item) -> [u8] {
  match item {
    :value(format, point) => point_bytes(format, point)
    :event(format, event) => {
      untimed = two_bytes(event.change.point.index) + point_bytes(format, event.change.point)
      if format.use is :timed_event {
        untimed + u64.wrap(event.change.time.ms()).le_bytes()[..6]
      } else {
        untimed
      }
    }
  }
}

spec fn point_bytes(format: Format, point: Point) -> [u8] {
  online: u8 = if point.is_online { 0x01 } else { 0 }
  narrow = max(-32768, min(32767, Int(point.value)))
  other: u8 = if format.size == 0 and point.value != 0 {
    0x80
  } else if format.size == 2 and narrow != point.value {
    0x20
  } else {
    0
  }

  flags: [u8] = if format.has_flags { [online | other] } else { [] }
  match format.size {
    2 => flags + two_bytes(narrow)
    4 => flags + u32.wrap(point.value).le_bytes()
    else => flags
  }
}

spec fn two_bytes(number: Int) -> [u8] { u16.wrap(number).le_bytes() }

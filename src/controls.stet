// Reads the controls in a select or an operate request, and echoes them with their statuses.
import cursor { Cursor }
import ./application { Header, Objects, Problem }
import ./gate { Gate, Opening, Order }
import ./plant { Plant }
import ./points

pub table Status | code: u8 {
  success        | 0
  timeout        | 1
  no_select      | 2
  not_supported  | 4
  hardware_error | 6
  local          | 7
  out_of_range   | 12
}

// `gate` counts from 0.
pub type Control = order(gate: Size, order: Order) | refused(Status)

// The control codes that press a button: pulse on, latch on, and a pulse of the "close" relay.
const pressing_codes: [u8] = [0x01, 0x03, 0x41]

pub data Located { control: Control, status_at: Size }

// The status that this control was given in its request's echo.
pub fn Located.status_in(self, echoed: [u8]) -> Status {
  Status.all.first_where(it => it.code == echoed[@status_at]) else panic("that isn't an echo")
}

// Answers a request with its own objects, and the status that `decide` gives each control. If any
// of the request can't be parsed, `decide` isn't called at all.
pub fn echo(request: [u8], gate_count: Size, decide: fn(Control) -> Status) -> Objects
    fails Problem {
  controls = parse(request, gate_count)
  var objects = copy request
  for located in controls { objects[located.status_at] = decide(located.control).code }

  objects
}

pub fn parse(request: [u8], gate_count: Size) -> List<Located> fails Problem {
  spec spelled = spelled_by(request, gate_count)
  claim if succeeds {
    result.size == spelled.size and every i in 0..result.size { result[i].control == spelled[i] }
  }

  if request.size > application.max_objects_size { fail Problem.bad_parameter }
  controls = read_controls(request, gate_count) catch cursor.Error(_) { fail Problem.bad_parameter }
  if controls.is_empty() { fail Problem.bad_parameter }
  controls
}

fn read_controls(request: [u8], gate_count: Size) -> List<Located> {
  var input = cursor.new(request), controls = List<Located>()
  spec whole = spelled_by(request, gate_count)
  while not input.is_at_end() {
    invariant whole == controls.map(it => it.control) + spelled_by(input.rest, gate_count)

    header = application.read_header(edit input)
    :indexed(count, is_wide) = header.range else fail Problem.bad_parameter
    spec layout = Layout { group: header.group, variation: header.variation, is_wide }
    for done in 0..count {
      invariant whole
        == controls.map(it => it.control) + objects_in(input.rest, count - done, layout, gate_count)

      index: Size = if is_wide { input.le16() } else { input.u8() }
      control = read_control(edit input, header, index, gate_count)
      controls.push(Located { control, status_at: input.position() })
      _ = input.u8()
    }
  }

  controls
}

// Reads one object, up to its status byte.
fn read_control(edit input: Cursor, header: Header, index: Size, gate_count: Size) -> Control {
  spec size = body_size(header.group, header.variation)
  claim if succeeds {
    size <= old input.rest.size
      and input.rest == (old input.rest)[size..]
      and result == meaning_of(header.group, index, (old input.rest)[..size], gate_count)
  }

  match (header.group, header.variation) {
    (12, 1) => {
      code = input.u8()
      count = input.u8()
      _ = input.bytes(8)  // A button has no use for the pulse's times.
      press(index, code, count, gate_count)
    }
    (41, 1) => set_target(index, i32.wrap(input.le32()), gate_count)
    (41, 2) => set_target(index, i16.wrap(input.le16()), gate_count)
    else => fail Problem.unknown_object
  }
}

fn press(index: Size, code: u8, count: u8, gate_count: Size) -> Control {
  number = index / points.buttons.size
  if number >= gate_count or count != 1 or not pressing_codes.has(code) {
    return :refused(:not_supported)
  }

  :order(number, points.buttons[index % points.buttons.size])
}

fn set_target(index: Size, value: Int, gate_count: Size) -> Control {
  if index >= gate_count { return :refused(:not_supported) }
  :order(index, :move_to(Opening.of(value) else return :refused(:out_of_range)))
}

// ## What a request's bytes say
//
// This follows DNP3 and the point list in README.md, and shares nothing with the parser.

// A header has a group, a variation, a qualifier and a count.
spec fn spelled_by(bytes: [u8], gate_count: Size) -> [Control] {
  opaque

  decreases (bytes.size, 0)

  [group, variation, qualifier, ..] = bytes else return []
  width = if qualifier == 0x28 { 2 } else { 1 }
  if bytes.size < 3 + width { return [] }
  count = little_endian(bytes[3..3 + width])
  objects_in(
    bytes[3 + width..],
    count,
    Layout { group, variation, is_wide: width == 2 },
    gate_count,
  )
}

spec data Layout { group: u8, variation: u8, is_wide: Bool }

// Each object has an index, a body and a status. Another header may follow the last one.
spec fn objects_in(bytes: [u8], count: Int, layout: Layout, gate_count: Size) -> [Control] {
  decreases (bytes.size, 1)

  if count <= 0 { return spelled_by(bytes, gate_count) }
  width = if layout.is_wide { 2 } else { 1 }
  end = width + body_size(layout.group, layout.variation)
  if bytes.size <= end { return [] }
  [meaning_of(layout.group, little_endian(bytes[..width]), bytes[width..end], gate_count)]
    + objects_in(bytes[end + 1..], count - 1, layout, gate_count)
}

spec fn body_size(group: u8, variation: u8) -> Int {
  if group == 12 { 10 } else if variation == 1 { 4 } else { 2 }
}

spec fn meaning_of(group: u8, index: Int, body: [u8], gate_count: Size) -> Control {
  if group == 12 {
    is_pressed = body is [0x01 | 0x03 | 0x41, 1, ..]
    if not (is_pressed and 0 <= index < 3 * gate_count) { return :refused(:not_supported) }
    return match index % 3 {
      0 => :order(index / 3, :move_to(1000))
      1 => :order(index / 3, :move_to(0))
      else => :order(index / 3, :stop)
    }
  }

  if not (0 <= index < gate_count) { return :refused(:not_supported) }
  opening = little_endian(body)  // A negative one reads as too large.
  if 0 <= opening <= 1000 { :order(index, :move_to(opening)) } else { :refused(:out_of_range) }
}

// ## What obeying means

// A request that can't be parsed has no controls.
pub spec fn listed_in(request: [u8], gate_count: Size) -> [Control] {
  if parse(request, gate_count) succeeds { spelled_by(request, gate_count) } else { [] }
}

// Whether a request has only orders, for gates that have power and aren't in local control.
pub spec fn is_acceptable(request: [u8], plant: Plant) -> Bool {
  listed = listed_in(request, plant.gates.size)
  listed.size > 0 and every control in listed {
    control is :order(number, _)
      and plant.gates.get(number) is some(named)
      and named.has_power
      and not named.is_local
  }
}

// A gate goes by the last control that names it, and keeps its target if there's none.
spec fn target_after(controls: [Control], number: Int, before: Gate) -> Int {
  latest = controls.last() else return before.target
  if latest is :order(named, order) and named == number { return before.target_after(order) }
  target_after(controls[..controls.size - 1], number, before)
}

spec fn cause_a_stall(controls: [Control], number: Int, before: Gate) -> Bool {
  controls.any(it => it is :order(named, order) and named == number and before.stalls_on(order))
}

// Whether each gate has the target that these controls give it, or has stalled on one of them, and
// nothing else has changed.
pub spec fn were_obeyed(controls: [Control], plant: Plant, before: Plant) -> Bool {
  plant.has_lake_of(before)
    and plant.gates.size == before.gates.size
    and every i in 0..plant.gates.size {
      was = before.gates[i]
      plant.gates[i].was_sent_to(
        target_after(controls, i, was),
        cause_a_stall(controls, i, was),
        was,
      )
    }
}

pub spec fn was_obeyed(request: [u8], plant: Plant, before: Plant) -> Bool {
  were_obeyed(listed_in(request, before.gates.size), plant, before)
}

pub proof fn one_more_is_obeyed(
  controls: [Control],
  done: Int,
  plant: Plant,
  midway: Plant,
  before: Plant,
) {
  require 0 <= done < controls.size
  require were_obeyed(controls[..done], midway, before),
    were_obeyed([controls[done]], plant, midway)
  claim were_obeyed(controls[..done + 1], plant, before)
}

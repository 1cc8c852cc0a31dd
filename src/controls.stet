// Reads the controls in a select or an operate request, and echoes them with their statuses.
import cursor { Cursor }
import ./application { Header, Objects, Problem }
import ./gate { Gate, Opening, Order }
import ./plant { Plant }
import ./points

pub table Status | code: u8 {
  success        | 0
  timeout        | 1
  no_select      | 2
  not_supported  | 4
  hardware_error | 6
  local          | 7
  out_of_range   | 12
}

// `gate` counts from 0.
pub type Control = order(gate: Size, order: Order) | refused(Status)

// The control codes that press a button: pulse on, latch on, and a pulse of the "close" relay.
const pressing_codes: [u8] = [0x01, 0x03, 0x41]

data Located { control: Control, status_at: Size }

// Answers a request with its own objects, and the status that `decide` gives each control. If any
// of the request can't be parsed, `decide` isn't called at all.
pub fn echo(request: [u8], gate_count: Size, decide: fn(Control) -> Status) -> Objects
    fails Problem {
  controls = parse(request, gate_count)
  var objects = copy request
  for located in controls { objects[located.status_at] = decide(located.control).code }

  objects
}

fn parse(request: [u8], gate_count: Size) -> List<Located> fails Problem {
  if request.size > application.max_objects_size { fail Problem.bad_parameter }
  controls = read_controls(request, gate_count) catch cursor.Error(_) { fail Problem.bad_parameter }
  if controls.is_empty() { fail Problem.bad_parameter }
  controls
}

fn read_controls(request: [u8], gate_count: Size) -> List<Located> {
  var input = cursor.new(request), controls = List<Located>()
  while not input.is_at_end() {
    header = application.read_header(edit input)
    :indexed(count, is_wide) = header.range else fail Problem.bad_parameter
    for _ in 0..count {
      index: Size = if is_wide { input.le16() } else { input.u8() }
      control = read_control(edit input, header, index, gate_count)
      controls.push(Located { control, status_at: input.position() })
      _ = input.u8()
    }
  }

  controls
}

// Reads one object, up to its status byte.
fn read_control(edit input: Cursor, header: Header, index: Size, gate_count: Size) -> Control {
  match (header.group, header.variation) {
    (12, 1) => {
      code = input.u8()
      count = input.u8()
      _ = input.bytes(8)  // A button has no use for the pulse's times.
      press(index, code, count, gate_count)
    }
    (41, 1) => set_target(index, i32.wrap(input.le32()), gate_count)
    (41, 2) => set_target(index, i16.wrap(input.le16()), gate_count)
    else => fail Problem.unknown_object
  }
}

fn press(index: Size, code: u8, count: u8, gate_count: Size) -> Control {
  number = index / points.buttons.size
  if number >= gate_count or count != 1 or not pressing_codes.has(code) {
    return :refused(:not_supported)
  }

  :order(number, points.buttons[index % points.buttons.size])
}

fn set_target(index: Size, value: Int, gate_count: Size) -> Control {
  if index >= gate_count { return :refused(:not_supported) }
  :order(index, :move_to(Opening.of(value) else return :refused(:out_of_range)))
}

// ## What obeying means

// A request that can't be parsed has no controls.
pub spec fn listed_in(request: [u8], gate_count: Size) -> [Control] {
  if parse(request, gate_count) returns found { found.map(it => it.control) } else { [] }
}

// A gate goes by the last control that names it, and keeps its target if there's none.
spec fn target_after(controls: [Control], number: Int, before: Gate) -> Int {
  latest = controls.last() else return before.target
  if latest is :order(named, order) and named == number { return before.target_after(order) }
  target_after(controls[..controls.size - 1], number, before)
}

// Whether each gate has the target that these controls give it, and nothing else has changed.
pub spec fn were_obeyed(controls: [Control], plant: Plant, before: Plant) -> Bool {
  plant.has_lake_of(before)
    and plant.gates.size == before.gates.size
    and every i in 0..plant.gates.size {
      plant.gates[i].was_sent_to(target_after(controls, i, before.gates[i]), before.gates[i])
    }
}

pub spec fn was_obeyed(request: [u8], plant: Plant, before: Plant) -> Bool {
  were_obeyed(listed_in(request, before.gates.size), plant, before)
}

pub proof fn one_more_is_obeyed(
  earlier: [Control],
  next: Control,
  plant: Plant,
  midway: Plant,
  before: Plant,
) {
  require were_obeyed(earlier, midway, before), were_obeyed([next], plant, midway)
  claim were_obeyed(earlier + [next], plant, before)
}

// The point map: which DNP3 points the dam has, and what each reads now. README.md lists them.
import ./gate { Gate, Order }
import ./plant { Plant }

pub type Kind = binary_input | binary_output | analog_input | analog_output

// A master polls for events by class, and the first is the most urgent.
pub type Class = one | two | three

// What a point tells of, which decides when it has an event.
pub table Role     | class: Class? {
  alarm            | :one
  status           | :two
  level            | :three
  flow             | :three
  changing_opening | :three
  steady_opening   | :three
  output           | none
}

// A binary point's value is 0 or 1.
pub data Point { kind: Kind, index: u16, value: i32, is_online: Bool = true, role: Role = :output }

// Each gate has a binary output for each of these, in this order.
pub const buttons: [Order] = [:move_to(1000), :move_to(0), :stop]

data Reading { role: Role, value: i32, is_online: Bool = true }

// Returns every point, in order of kind and then of index.
pub fn read_all(plant: Plant) -> List<Point> {
  contacts = lake_contacts(plant) + plant.gates.flat_map(it => gate_contacts(it))
  gauges = lake_gauges(plant) + plant.gates.flat_map(it => gate_gauges(plant, it))
  released = List.filled(plant.gates.size * buttons.size, Reading { role: :output, value: 0 })
  targets = plant.gates.map(it => Reading { role: :output, value: i32(it.target_opening()) })

  numbered(:binary_input, contacts)
    + numbered(:binary_output, released)
    + numbered(:analog_input, gauges)
    + numbered(:analog_output, targets)
}

fn numbered(kind: Kind, readings: [Reading]) -> List<Point> {
  List.filled_by(readings.size, i => {
    Reading { role, value, is_online } = readings[i]
    Point { kind, index: u16(i), value, is_online, role }
  })
}

fn lake_contacts(plant: Plant) -> List<Reading> {
  [contact(:alarm, plant.is_lake_high()), contact(:alarm, plant.is_overtopping())]
}

fn gate_contacts(of: Gate) -> List<Reading> {
  [
    contact(:status, of.target > of.position),
    contact(:status, of.target < of.position),
    contact(:status, of.position == 0),
    contact(:status, of.position == gate.fully_open),
    contact(:alarm, of.has_stalled),
    contact(:alarm, not of.has_power),
    contact(:alarm, of.is_local),
    contact(:alarm, of.stuck_reading is not none),
  ]
}

// What the debrief calls the alarm that has this binary input.
pub fn alarm_name(index: u16) -> Text {
  if index == 0 { return "lake high" }
  if index == 1 { return "lake overtopping" }
  name = match (index - 2) % 8 {
    4 => "stalled"
    5 => "power"
    6 => "local"
    7 => "sensor"
    else => panic("that contact isn't an alarm")
  }

  "gate {(index - 2) / 8 + 1} {name}"
}

fn lake_gauges(plant: Plant) -> List<Reading> {
  level = Reading { role: :level, value: rounded(plant.level * 1000.0) }
  [level, flow(plant.inflow), flow(plant.outflow())]
}

fn gate_gauges(plant: Plant, of: Gate) -> List<Reading> {
  opening = Reading {
    role: if of.is_at_rest() { :steady_opening } else { :changing_opening },
    value: i32(of.stuck_reading else of.opening()),
    is_online: of.stuck_reading is none,
  }

  [opening, flow(plant.flow_through(of))]
}

fn contact(role: Role, is_on: Bool) -> Reading {
  Reading { role, value: if is_on { 1 } else { 0 } }
}

fn flow(cubic_meters_a_second: F64) -> Reading {
  Reading { role: :flow, value: rounded(cubic_meters_a_second * 10.0) }
}

fn rounded(value: F64) -> i32 {
  i32(value.round().to_int() else panic("the scenario's bounds keep readings finite"))
}

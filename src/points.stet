// The point map: which DNP3 points the dam has, and what each reads now. README.md lists them.
import ./gate { Gate, Order }
import ./plant { Plant }

pub type Kind = binary_input | binary_output | analog_input | analog_output

// A master polls for events by class, and the first is the most urgent.
pub type Class = one | two | three

// What a point tells of, which decides when it has an event.
pub table Role     | class: Class? {
  alarm            | :one
  status           | :two
  level            | :three
  flow             | :three
  changing_opening | :three
  steady_opening   | :three
  output           | none
}

// A binary point's value is 0 or 1.
pub data Point { kind: Kind, index: u16, value: i32, is_online: Bool = true, role: Role = :output }

// Each gate has a binary output for each of these, in this order.
pub const buttons: [Order] = [:move_to(1000), :move_to(0), :stop]

data Reading { role: Role, value: i32, is_online: Bool = true }

// Returns every point, in order of kind and then of index.
pub fn read_all(plant: Plant) -> List<Point> {
  contacts = lake_contacts(plant) + plant.gates.flat_map(it => gate_contacts(it))
  gauges = lake_gauges(plant) + plant.gates.flat_map(it => gate_gauges(plant, it))
  released = List.filled(plant.gates.size * buttons.size, Reading { role: :output, value: 0 })
  targets = plant.gates.map(it => Reading { role: :output, value: i32(it.target_opening()) })

  numbered(:binary_input, contacts)
    + numbered(:binary_output, released)
    + numbered(:analog_input, gauges)
    + numbered(:analog_output, targets)
}

fn numbered(kind: Kind, readings: [Reading]) -> List<Point> {
  List.filled_by(readings.size, i => {
    Reading { role, value, is_online } = readings[i]
    Point { kind, index: u16(i), value, is_online, role }
  })
}

// ## Binary inputs
//
// The lake's contacts come first, and then each gate's, in the order that they're listed here. The
// debrief calls an alarm by its name here.

type LakeContact = high | overtopping

table GateContact | role: Role {
  opening         | :status
  closing         | :status
  closed          | :status
  fully_open      | :status
  stalled         | :alarm
  power           | :alarm
  local           | :alarm
  sensor          | :alarm
}

fn LakeContact.is_on(self, plant: Plant) -> Bool {
  match self {
    :high => plant.is_lake_high()
    :overtopping => plant.is_overtopping()
  }
}

fn GateContact.is_on(self, of: Gate) -> Bool {
  match self {
    :opening => of.target > of.position
    :closing => of.target < of.position
    :closed => of.position == 0
    :fully_open => of.position == gate.fully_open
    :stalled => of.has_stalled
    :power => not of.has_power
    :local => of.is_local
    :sensor => of.stuck_reading is not none
  }
}

fn lake_contacts(plant: Plant) -> List<Reading> {
  LakeContact.all.map(it => contact(:alarm, it.is_on(plant)))
}

fn gate_contacts(of: Gate) -> List<Reading> {
  GateContact.all.map(it => contact(it.role, it.is_on(of)))
}

fn contact(role: Role, is_on: Bool) -> Reading {
  Reading { role, value: if is_on { 1 } else { 0 } }
}

// What the debrief calls the alarm that has this binary input.
pub fn alarm_name(index: u16) -> Text {
  if LakeContact.all.get(index) is some(of_lake) { return "lake {of_lake.name}" }
  among_gates = index - LakeContact.all.size
  per_gate = GateContact.all.size
  "gate {among_gates / per_gate + 1} {GateContact.all[among_gates % per_gate].name}"
}

// ## Analog inputs

fn lake_gauges(plant: Plant) -> List<Reading> {
  level = Reading { role: :level, value: rounded(plant.level * 1000.0) }
  [level, flow(plant.inflow), flow(plant.outflow())]
}

fn gate_gauges(plant: Plant, of: Gate) -> List<Reading> {
  opening = Reading {
    role: if of.is_at_rest() { :steady_opening } else { :changing_opening },
    value: i32(of.stuck_reading else of.opening()),
    is_online: of.stuck_reading is none,
  }

  [opening, flow(plant.flow_through(of))]
}

fn flow(cubic_meters_a_second: F64) -> Reading {
  Reading { role: :flow, value: rounded(cubic_meters_a_second * 10.0) }
}

fn rounded(value: F64) -> i32 {
  i32(value.round().to_int() else panic("the scenario's bounds keep readings finite"))
}

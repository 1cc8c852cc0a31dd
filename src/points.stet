// The point map: which DNP3 points the dam has, and what each reads now. README.md lists them.
import ./gate { Gate, Order }
import ./plant { Plant }

pub type Kind = binary_input | binary_output | analog_input | analog_output

// A binary point's value is 0 or 1.
pub data Point { kind: Kind, index: u16, value: i32, is_online: Bool = true }

// Each gate has a binary output for each of these, in this order.
pub const buttons: [Order] = [:move_to(1000), :move_to(0), :stop]

data Reading { value: i32, is_online: Bool = true }

// Returns every point, in order of kind and then of index.
pub fn read_all(plant: Plant) -> List<Point> {
  binary_inputs = lake_contacts(plant) + plant.gates.flat_map(each_gate => gate_contacts(each_gate))
  analog_inputs =
    lake_gauges(plant) + plant.gates.flat_map(each_gate => gate_gauges(plant, each_gate))
  binary_outputs = List.filled(plant.gates.size * buttons.size, Reading { value: 0 })
  analog_outputs = plant.gates.map(each_gate => Reading { value: i32(each_gate.target_opening()) })

  numbered(:binary_input, binary_inputs)
    + numbered(:binary_output, binary_outputs)
    + numbered(:analog_input, analog_inputs)
    + numbered(:analog_output, analog_outputs)
}

fn numbered(kind: Kind, readings: [Reading]) -> List<Point> {
  List.filled_by(readings.size, i => {
    Point { kind, index: u16(i), value: readings[i].value, is_online: readings[i].is_online }
  })
}

fn lake_contacts(plant: Plant) -> List<Reading> {
  [contact(plant.is_lake_high()), contact(plant.is_overtopping())]
}

fn gate_contacts(of: Gate) -> List<Reading> {
  [
    contact(of.target > of.position),
    contact(of.target < of.position),
    contact(of.position == 0),
    contact(of.position == gate.fully_open),
    contact(of.has_stalled),
    contact(not of.has_power),
    contact(of.is_local),
    contact(of.stuck_reading is not none),
  ]
}

fn lake_gauges(plant: Plant) -> List<Reading> {
  [Reading { value: rounded(plant.level * 1000.0) }, flow(plant.inflow), flow(plant.outflow())]
}

fn gate_gauges(plant: Plant, of: Gate) -> List<Reading> {
  opening = of.stuck_reading else of.opening()
  [
    Reading { value: i32(opening), is_online: of.stuck_reading is none },
    flow(plant.flow_through(of)),
  ]
}

fn contact(is_on: Bool) -> Reading {
  Reading { value: if is_on { 1 } else { 0 } }
}

fn flow(cubic_meters_a_second: F64) -> Reading {
  Reading { value: rounded(cubic_meters_a_second * 10.0) }
}

fn rounded(value: F64) -> i32 {
  i32(value.round().to_int() else panic("the scenario's bounds keep readings finite"))
}

// The simulated dam: a lake with vertical sides, a river that fills it and gates that drain it.
import ./gate { Gate, Order }
import ./instruction { Instruction, Misfit }
import ./rating { Flow, Meters, Rating }
import ./scenario { Area, Scenario }

const square_meters_per_km2 = 1_000_000.0

pub type Plant {
  pub readonly gates: List<Gate>,
  pub readonly level: Meters,
  pub readonly inflow: Flow,
  area: Area,
  alarm_level: Meters,
  rating: Frozen<Rating>,
}

pub fn Plant.new(scenario: Scenario) -> Plant {
  Plant {
    gates: scenario.gates.map(setup => Gate(setup.percent_per_minute, setup.opening())),
    level: scenario.lake.level_m,
    inflow: scenario.lake.inflow_m3s,
    area: scenario.lake.area_km2,
    alarm_level: scenario.lake.alarm_level_m,
    rating: Frozen.of(scenario.rating),
  }
}

pub fn Plant.flow_through(self, gate: Gate) -> F64 { @rating.flow(@level, gate.percent_open()) }

fn Plant.flow_through_gates(self) -> F64 { @gates.sum(gate => @flow_through(gate)) }

// A full lake has no room for what the gates don't pass, so that runs over the dam.
pub fn Plant.outflow(self) -> F64 {
  if @is_overtopping() { max(@inflow, @flow_through_gates()) } else { @flow_through_gates() }
}

pub fn Plant.is_lake_high(self) -> Bool { @level >= @alarm_level }

pub fn Plant.is_overtopping(self) -> Bool { @level >= @rating.highest_level() }

pub fn Plant.order(edit self, gate: Int, order: Order) { @gates[gate].obey(order) }

pub spec fn Plant.has_lake_of(self, other: Plant) -> Bool {
  identical(self, Plant { ..other, gates: @gates })
}

pub spec fn Plant.coasted_from(self, before: Plant) -> Bool {
  @gates.size == before.gates.size
    and every i in 0..@gates.size { @gates[i].coasted_from(before.gates[i]) }
}

pub fn Plant.follow(edit self, instruction: Instruction) fails Misfit {
  claim @coasted_from(old self)
  claim if succeeds {
    every i in 0..@gates.size { @gates[i].stood_from((old @gates)[i], instruction.halts(i)) }
  } else {
    identical(self, old self)
  }

  if instruction.misfit_for(@gates.size, @rating) is some(misfit) { fail misfit }
  match instruction {
    :fault(number, fault) => @gates[number - 1].set_fault(fault, true)
    :repair(number, fault) => @gates[number - 1].set_fault(fault, false)
    :inflow(flow) => @inflow = flow
    :level(level) => @level = level
  }
}

pub fn Plant.step(edit self) {
  claim @coasted_from(old self)
  claim every i in 0..@gates.size { @gates[i].kept_pace_from((old @gates)[i], false) }

  gained = (@inflow - @flow_through_gates()) * gate.step_time.float_seconds()
  level = @level + gained / (@area * square_meters_per_km2)

  // The table's first row is the spillway's sill. Its last is the top of the dam, and any more
  // water runs over that.
  @level = level.clamp(@rating.lowest_level(), @rating.highest_level())

  for edit each_gate in @gates { each_gate.step() }
}

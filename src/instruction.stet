// What an instructor can do to the dam. None of it moves a gate.

import ./gate { Fault }
import ./rating { Flow, Meters, Rating }

// Instructors count gates from 1.
pub type GateNumber = Int where it >= 1

pub type Instruction =
  | fault(gate: GateNumber, fault: Fault)
  | repair(gate: GateNumber, fault: Fault)
  | inflow(Flow)
  | level(Meters)

pub Instruction is Shown {
  fn text(self) -> Text {
    match self {
      :fault(number, fault) => "fault {number} {fault.name}"
      :repair(number, fault) => "repair {number} {fault.name}"
      :inflow(flow) => "inflow {flow}"
      :level(level) => "level {level}"
    }
  }
}

// Whether this makes a gate forget its order. `index` counts from 0.
pub spec fn Instruction.halts(self, index: Int) -> Bool {
  self is :fault(number, :jam | :power | :local) and number == index + 1
}

pub table Misfit      | message: Str {
  no_such_gate        | "there's no such gate"
  level_outside_table | "that level is outside the rating table"
}

// Returns why this instruction makes no sense for a dam, if it doesn't.
pub fn Instruction.misfit_for(self, gate_count: Int, rating: Rating) -> Misfit? {
  match self {
    :fault(number, _) | :repair(number, _) if number > gate_count => :no_such_gate
    :level(level) if not rating.covers(level) => :level_outside_table
    else => none
  }
}

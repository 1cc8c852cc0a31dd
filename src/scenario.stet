// The instructor's file, which describes the dam and the exercise. README.md lists its fields.
import json { Json }
import ./command
import ./exercise_clock { ClockSpeed }
import ./gate { Opening, HoistSpeed }
import ./instruction { Instruction }
import ./link { Address }
import ./rating { Flow, Meters, Rating }
import ./seconds { Seconds }

pub const max_gates = 64
pub const max_masters = 64

pub type Percent = Decimal(1)
pub type OpenPercent = Percent where 0 <= it <= 100
pub type Area = F64 where it > 0.0, "must be more than 0"

pub data Lake { area_km2: Area, level_m: Meters, alarm_level_m: Meters, inflow_m3s: Flow }

pub data GateSetup { percent_per_minute: HoistSpeed, open_percent: OpenPercent = 0 }

pub fn GateSetup.opening(self) -> Opening { @open_percent.units }

pub type CueTime = Seconds where it >= 0

// What a script may do. Only an instructor can start the clock again.
pub type Action = instruct(Instruction) | pause | speed(ClockSpeed)

pub Action is Shown, FromText {
  misfit = "must be `fault GATE KIND`, `repair GATE KIND`, `inflow M3S`, `level METERS`, `pause` or `speed N`, with N from 1 to 100"

  fn text(self) -> Text {
    match self {
      :instruct(given) => "{given}"
      :pause => "pause"
      :speed(speed) => "speed {speed}"
    }
  }

  fn read(text: Str) -> Action? {
    match command.read(text) catch _ { return none } {
      :instruct(given) => :instruct(given)
      :clock(:pause) => :pause
      :clock(:speed(speed)) => :speed(speed)
      :clock(:resume | :advance(_)) | :help | :status | :timeout(_) | :debrief | :quit => none
    }
  }
}

fn Action.fits(self, gate_count: Int, rating: Rating) -> Bool {
  :instruct(given) = self else return true
  given.misfit_for(gate_count, rating) is none
}

// Something that happens by itself, at a time that's counted from the start of the exercise.
pub data Cue { at_seconds: CueTime, action: Action }

pub fn Cue.time(self) -> Duration { @at_seconds.duration() }

pub type LevelChange = Decimal(3)  // in meters
pub type FlowChange = Decimal(1)   // in cubic meters a second

// How far an analog input has to move from its last event to have another. Each has the same places
// as its point.
pub data Deadbands {
  level_m: LevelChange = 0.01,
  open_percent: OpenPercent = 1,
  flow_m3s: FlowChange = 1,
} where level_m >= 0 and flow_m3s >= 0, "can't be negative"

pub type Timeout = Seconds where it > 0, "must be more than 0"
pub type QueueSize = Int where 1 <= it <= 10_000

pub data Dnp3 {
  outstation: Address = 10,
  masters: List<Address> = [1],
  select_timeout_seconds: Timeout = 10,
  event_queue_size: QueueSize = 1000,
  deadbands: Deadbands = Deadbands {},
}
  where 1 <= masters.size <= max_masters, "needs 1 to 64 masters",
    Set.of(masters).size == masters.size and not masters.has(outstation),
    "each station needs an address of its own"

pub data Scenario is Json {
  lake: Lake,
  gates: List<GateSetup>,
  rating: Rating,
  script: List<Cue> = [],
  dnp3: Dnp3 = Dnp3 {},
}
  where 1 <= gates.size <= max_gates, "needs 1 to 64 gates",
    rating.covers(lake.level_m) and rating.covers(lake.alarm_level_m),
    "the lake's level and its alarm level must be within the rating table",
    script.all(cue => cue.action.fits(gates.size, rating)),
    "the script names a gate that doesn't exist, or a level outside the rating table"

// The instructor's commands, as they're typed at the console or written in a script. A new one
// needs a case, a line of help and a pattern here, and the compiler then asks what it does in
// console.stet and whether a script may use it in scenario.stet.
import ./exercise_clock { ClockCommand, ClockSpeed, Span }
import ./gate { Fault }
import ./instruction { GateNumber, Instruction }
import ./rating { Flow, Meters }
import ./seconds { Seconds }

// A scenario's own timeout may be longer.
pub type NewTimeout = Seconds where 0.1 <= it <= 3600

pub type Command =
  | help
  | status
  | instruct(Instruction)
  | timeout(NewTimeout)
  | clock(ClockCommand)
  | debrief
  | quit

pub const help = """
  status
  fault GATE jam|power|local|sensor
  repair GATE jam|power|local|sensor
  inflow M3S
  level METERS
  timeout SECONDS
  pause
  resume
  speed N
  advance SECONDS
  debrief
  quit
  """

pub table Mistake | message: Str {
  not_a_command   | "that isn't a command; try `help`"
  bad_timeout     | "the timeout must be from 0.1 to 3600 seconds, in tenths"
  bad_speed       | "the speed must be a whole number from 1 to 100"
  bad_span        | "an advance must be from 0.1 to 86400 seconds, in tenths"
}

const most_words = 3

pub fn read(line: Str) -> Command fails Mistake {
  // A line behind an advance can be of any length, so any further words are left as one.
  match line.words_n(most_words + 1) {
    ["help"] => :help
    ["status"] => :status
    ["fault", gate, kind] if read_fault(gate, kind) is some((number, fault)) =>
      :instruct(:fault(number, fault))
    ["repair", gate, kind] if read_fault(gate, kind) is some((number, fault)) =>
      :instruct(:repair(number, fault))
    ["inflow", word] if read_flow(word) is some(flow) => :instruct(:inflow(flow))
    ["level", word] if read_level(word) is some(level) => :instruct(:level(level))
    ["timeout", word] if read_timeout(word) is some(seconds) => :timeout(seconds)
    ["timeout", ..] => fail Mistake.bad_timeout
    ["pause"] => :clock(:pause)
    ["resume"] => :clock(:resume)
    ["speed", word] if read_speed(word) is some(speed) => :clock(:speed(speed))
    ["speed", ..] => fail Mistake.bad_speed
    ["advance", word] if read_span(word) is some(span) => :clock(:advance(span))
    ["advance", ..] => fail Mistake.bad_span
    ["debrief"] => :debrief
    ["quit"] => :quit
    else => fail Mistake.not_a_command
  }
}

fn read_fault(gate: Str, kind: Str) -> (GateNumber, Fault)? {
  (try GateNumber.of(try gate.parse_digits(10)), try Fault.from_name(kind))
}

fn read_flow(word: Str) -> Flow? { Flow.of(try word.to_float()) }

fn read_level(word: Str) -> Meters? { Meters.of(try word.to_float()) }

fn read_timeout(word: Str) -> NewTimeout? { NewTimeout.of(try Seconds.read(word)) }

fn read_speed(word: Str) -> ClockSpeed? { ClockSpeed.of(try word.parse_digits(10)) }

fn read_span(word: Str) -> Span? { Span.of(try Seconds.read(word)) }

// For other modules' tests, which write instructions as an instructor would.
pub fn instruction_in(line: Str) -> Instruction {
  :instruct(given) = read(line) else panic("that isn't an instruction")
  given
}

test "each line of the help is a command, once its blanks are filled in" {
  for line in help.lines() {
    words = line.words().map(word => match word {
      "GATE" | "M3S" | "METERS" | "SECONDS" | "N" => "1"
      else => word.cut('|').0
    })

    expect read(words.join(" ")) succeeds
  }
}

// ## Instructions

expect read("fault 2 jam") == :instruct(:fault(2, :jam))
expect read(" repair  1 sensor ") == :instruct(:repair(1, :sensor))
expect read("inflow 850.5") == :instruct(:inflow(850.5))
expect read("level -3") == :instruct(:level(-3.0))

test "an instruction reads back from its text" (given: Instruction) {
  expect read("{given}") == :instruct(given)
}

test "nonsense isn't a command" {
  line = each(
    "",
    "fault 0 jam",
    "fault 1 fire",
    "fault 1",
    "fault 1 jam now",
    "inflow -1",
    "inflow nan",
    "level inf",
    "pause 5",
  )
  expect read(line) fails :not_a_command
}

// ## The clock

expect read("speed 1") == :clock(:speed(1)) and read(" speed  100 ") == :clock(:speed(100))

test "a speed is one whole number from 1 to 100" {
  expect read("speed {each("", "0", "101", "1.5", "-1", "1 2", "fast")}") fails :bad_speed
}

expect read("advance 0.1") == :clock(:advance(0.1))
expect read("advance 86400") == :clock(:advance(86_400))

test "an advance is one number of tenths, up to a day" {
  span = each("", "0", "0.05", "0.15", "86400.1", "-1", "1 2", "nan", "99999999999999999999")
  expect read("advance {span}") fails :bad_span
}

import ./command { instruction_in }
import ./outstation { Outstation }
import ./samples

fn Outstation.instruct(edit self, commands: [Str]) {
  for line in commands { @follow(instruction_in(line), Moment.epoch()) }
}

fn Outstation.lines(self) -> List<Text> { @debrief.report().lines().map(line => "{line}") }

test "alarms that are on at the start come before the script's first lines" {
  var exercise = samples.scenario(`"script": [{ "at_seconds": 0, "action": "level 106.5" }]`)
  exercise.lake.level_m = 110.0
  expect Outstation(exercise, Moment.epoch()).lines() == [
    "0.0 alarm lake high on",
    "0.0 alarm lake overtopping on",
    "0.0 script level 106.500",
    "0.0 alarm lake high off",
    "0.0 alarm lake overtopping off",
    "peak 110.000 m at 0.0 s, high 0.0 s, overtopping 0.0 s",
  ]
}

test "every instruction has a line, and an alarm has one when it changes" {
  subject = "{each(1, 2)} {each("power", "local", "sensor")}"
  var station = Outstation(samples.scenario(), Moment.epoch())
  station.instruct(["fault {subject}", "fault {subject}", "repair {subject}"])
  expect station.lines() == [
    "0.0 instructor fault {subject}",
    "0.0 alarm gate {subject} on",
    "0.0 instructor fault {subject}",
    "0.0 instructor repair {subject}",
    "0.0 alarm gate {subject} off",
    "peak 105.000 m at 0.0 s, high 0.0 s, overtopping 0.0 s",
  ]
}

type Height = Int where 104 <= it <= 110
type Stay = Int where 0 <= it <= 3  // in steps

fn tenths(steps: Int) -> Text { "{steps / 10}.{steps % 10}" }

test "the summary has the first of the highest levels, and each alarm's total time" (
  levels: List<(Height, Stay)>,
) {
  var station = Outstation(samples.scenario(), Moment.epoch())
  for (height, stay) in levels {
    station.instruct(["level {height}"])
    for _ in 0..stay { station.step(Moment.epoch()) }
  }

  peak = max(levels.map(it => Int(it.0)).max() else 0, 105)
  first = if peak == 105 { 0 } else { levels.find_where(it => it.0 == peak) else panic("no peak") }
  reached = tenths(levels[..first].sum(it => it.1))
  high = tenths(levels.filter(it => it.0 >= 108).sum(it => it.1))
  over = tenths(levels.filter(it => it.0 == 110).sum(it => it.1))
  expect station.lines().last()
    == "peak {peak}.000 m at {reached} s, high {high} s, overtopping {over} s"
}

test "the peak follows a rise that's too small for an event" {
  var station = Outstation(samples.scenario(), Moment.epoch())
  station.instruct(["inflow 10000"])
  for _ in 0..3 { station.step(Moment.epoch()) }

  expect station.lines().last() == "peak 105.003 m at 0.3 s, high 0.0 s, overtopping 0.0 s"
}

expect describe(:instruction(:script, :inflow(1e6))) == "script inflow 1000000.0"
expect describe(:instruction(:script, :inflow(-0.0))) == "script inflow 0.0"
expect describe(:instruction(:script, :level(-0.0001))) == "script level 0.000"
expect describe(:instruction(:script, :level(-1234.5))) == "script level -1234.500"
expect describe(:alarm(510, true)) == "alarm gate 64 stalled on"

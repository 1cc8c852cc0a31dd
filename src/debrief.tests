import ./outstation { Outstation }
import ./samples

fn Outstation.instruct(edit self, commands: [Str]) {
  for command in commands {
    @follow(Instruction.read(command) else panic("that isn't a command"), Moment.epoch())
  }
}

fn Outstation.lines(self) -> List<Text> { @debrief.report().lines().map(line => "{line}") }

test "alarms that are on at the start come before the script's first lines" {
  var exercise = samples.scenario(`"script": [{ "at_seconds": 0, "action": "level 106.5" }]`)
  exercise.lake.level_m = 110.0
  expect Outstation(exercise, Moment.epoch()).lines() == [
    "0.0 alarm lake high on",
    "0.0 alarm lake overtopping on",
    "0.0 script level 106.500",
    "0.0 alarm lake high off",
    "0.0 alarm lake overtopping off",
  ]
}

test "every instruction has a line, and an alarm has one when it changes" {
  subject = "{each(1, 2)} {each("power", "local", "sensor")}"
  var station = Outstation(samples.scenario(), Moment.epoch())
  station.instruct(["fault {subject}", "fault {subject}", "repair {subject}"])
  expect station.lines() == [
    "0.0 instructor fault {subject}",
    "0.0 alarm gate {subject} on",
    "0.0 instructor fault {subject}",
    "0.0 instructor repair {subject}",
    "0.0 alarm gate {subject} off",
  ]
}

expect describe(:instruction(:script, :inflow(1e6))) == "script inflow 1000000.0"
expect describe(:instruction(:script, :inflow(-0.0))) == "script inflow 0.0"
expect describe(:instruction(:script, :level(-0.0001))) == "script level 0.000"
expect describe(:instruction(:script, :level(-1234.5))) == "script level -1234.500"
expect describe(:alarm(510, true)) == "alarm gate 64 stalled on"

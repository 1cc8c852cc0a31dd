import ./command { instruction_in }
import ./gate
import ./hex
import ./requests { gate_1_to_50, gate_2_to_50 }
import ./rig { Rig, Who }
import ./samples

fn begin(exercise: Scenario) -> Outstation { Outstation(exercise, Moment.epoch()) }

fn Outstation.run_for(edit self, time: Duration) {
  for _ in 0..time / gate.step_time { @step(Moment.epoch() + @clock.elapsed + gate.step_time) }
}

test "cues happen on time whatever their order in the file, and ties go in that order" {
  script = `
    "script": [
      { "at_seconds": 900000000000000000, "action": "inflow 4" },
      { "at_seconds": 2.5, "action": "inflow 3" },
      { "at_seconds": 2.5, "action": "inflow 2" },
      { "at_seconds": 0, "action": "inflow 1" }
    ]
    `
  var station = begin(samples.scenario(script))
  expect station.plant.inflow == 1.0
  station.run_for(2.4s)
  expect station.plant.inflow == 1.0
  station.run_for(100ms)
  expect station.plant.inflow == 2.0
  station.run_for(1m)
  expect station.plant.inflow == 2.0
}

test "a change is queued with its time" {
  script = `"script": [{ "at_seconds": 2, "action": "fault 2 power" }]`
  var station = begin(samples.scenario(script))
  station.run_for(5s)
  [event] = station.sessions.at(1).queue.events() else panic("there should be one event")
  expect event.change.class == :one and event.change.time == Moment.epoch() + 2s
  expect event.change.point.index == 15 and event.change.point.value == 1
}

test "however brief a scripted fault is, its alarm is reported" {
  (fault, begins, ends, index) =
    each(("power", "1", "1", 7), ("power", "0", "0.1", 7), ("jam", "1", "1.1", 6))
  cues = [(begins, "fault"), (ends, "repair")].map(
    ((at, verb)) => "\{ \"at_seconds\": {at}, \"action\": \"{verb} 1 {fault}\" }"
  )
  var station = begin(samples.scenario("\"script\": [{cues.join(", ")}]"))
  station.plant.order(0, :move_to(500)) catch _ {}  // It may have no power yet.
  station.run_for(2s)
  alarms = station.sessions.at(1).queue.events().filter(event => event.change.class == :one)
  expect alarms.map(it => (Int(it.change.point.index), Int(it.change.point.value)))
    == [(index, 1), (index, 0)]
}

type Tick = Int where 0 <= it <= 4
type Act = fault(gate.Fault) | repair(gate.Fault) | raise_lake | lower_lake | flood | drought

table command_for(act: Act) -> Text {
  :fault(kind)  => "fault 1 {kind.name}"
  :repair(kind) => "repair 1 {kind.name}"
  :raise_lake   => "level 110"
  :lower_lake   => "level 107.99"
  :flood        => "inflow 1000000"
  :drought      => "inflow 0"
}

test "a script gives the same events as its commands do at the console" (cues: List<(Tick, Act)>) {
  entries =
    cues.map(((at, act)) => "\{ \"at_seconds\": 0.{at}, \"action\": \"{command_for(act)}\" }")
  var scripted = begin(samples.scenario("\"script\": [{entries.join(", ")}]"))
  var by_hand = begin(samples.scenario())
  for tick in 0..=5 {
    for (_, act) in cues.filter(cue => cue.0 == tick) {
      by_hand.follow(instruction_in(command_for(act)), Moment.epoch() + by_hand.clock.elapsed)
    }

    expect scripted.sessions.at(1).queue.events() == by_hand.sessions.at(1).queue.events()

    // The gate is kept on the move, unless it refuses.
    scripted.plant.order(0, :move_to(1000)) catch _ {}
    by_hand.plant.order(0, :move_to(1000)) catch _ {}
    scripted.run_for(gate.step_time)
    by_hand.run_for(gate.step_time)
  }
}

test "a moving gate is reported at each deadband, and then wherever it stops" {
  var station = begin(samples.scenario())
  station.plant.order(0, :move_to(23))
  station.run_for(5s)
  reported = station.sessions.at(1).queue.events().map(event => event.change.point)
  expect reported.filter(it => it.kind is :analog_input and it.index == 3).map(it => it.value)
    == [10, 20, 23]
}

test "the flood that comes with the program overtops the dam, unless the trainee opens the gates" {
  var station = begin(samples.flood())
  station.run_for(5m)
  is_handled = each(false, true)
  if is_handled {
    for number in 0..3 { station.plant.order(number, :move_to(1000)) }
  }

  station.run_for(24m)
  expect station.plant.is_overtopping() == not is_handled
}

fn ask(edit rig: Rig, who: Who, request: Str) -> Text {
  hex.text(rig.send(who, hex.bytes(request)))
}

test "if an operate's own event is lost, each master's next response says so" {
  // The other gate's "opening" contact fills class 2.
  var rig = Rig(queue_size: 1)
  for header in ["c0 03", "c1 04"] { _ = ask(edit rig, :second, "{header} {gate_2_to_50} 00") }

  control = "{gate_1_to_50} 00"
  expect ask(edit rig, :first, "c0 03 {control}") == "c0 81 84 00 {control}"
  expect ask(edit rig, :first, "c1 04 {control}") == "c1 81 84 00 {control}"
  expect ask(edit rig, :first, "c1 04 {control}") == "c1 81 84 08 {control}"
  expect ask(edit rig, :second, "c2 15") == "c2 81 84 08"
}

// ## Any input

type Edit = set(at: u8, byte: u8) | cut(at: u8) | append(List<u8>)

const sample_objects: [Str] = [
  "3c 02 06 3c 03 07 05 3c 01 06 1e 02 01 00 00 03 00 20 00 08 01 00",
  "0c 01 28 01 00 03 00 03 01 00 00 00 00 00 00 00 00 00",
  "29 01 17 01 01 64 00 00 00 00 29 02 17 01 00 64 00 00",
  "50 01 00 07 07 00",
]

test "no damaged request panics, with any function" (edits: List<Edit>, function: u8) {
  for sample in sample_objects {
    var objects = hex.bytes(sample)
    for change in edits.first_items(3) {
      match change {
        :set(at, byte) => if not objects.is_empty() { objects[Int(at) % objects.size] = byte }
        :cut(at) => objects.truncate(at)
        :append(bytes) => objects.extend(bytes)
      }
    }

    var rig = Rig()
    for sequence, code in [function, 1, 2, 5, 3] {
      _ = rig.send(:first, [u8(0xc0 + sequence), code] + objects)
    }

    expect rig.station.plant.gates.all(gate => gate.is_at_rest())
    expect rig.send(:first, [0xc5, 4] + objects).starts_with([0xc5, 0x81])
  }
}

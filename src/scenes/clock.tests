// The exercise's clock, and that a lesson is the same at any pace.
import server/scenarios { close, main_host, wait }
import ../exercise_clock { ClockSpeed }
import ../gate { Fault, Opening }
import ../hex
import ../instruction { Instruction }
import ../instructor {
  answer_to, begin_long_advance, clock_line, exercise_time, instruct, status_line, type_line,
  type_on,
}
import ../main { with_instructor, with_server }
import ../master { Master, drain_events, gauge, second_master, status_of, third_master }
import ../outstation { Outstation }
import ../requests { gate_1_to_5, gate_1_to_50, gate_2_to_50, press, read_opening, set_gate }
import ../rig { Rig }
import ../samples { flood_debrief, still_summary }
import ../scenario { Action, Cue, Scenario }
import ../seconds { Seconds }

// ## Running and pausing

// Checks the time that passes from one reading of the clock to the next, to within a step.
fn expect_speed(speed: Int, meanwhile: fn()) {
  (began, before) = (Clock.monotonic(), exercise_time())
  meanwhile()
  expected = (Clock.monotonic() - began) * speed
  expect expected - 100ms <= exercise_time() - before <= expected + 100ms
}

test "the exercise runs at the speed that was set" with scenarios {
  speed = each(1, 3, 97, 100)
  with_instructor(samples.calm_dam(), () => {
    instruct(["speed {speed}"])
    expect_speed(speed, () => wait(3s))
    expect clock_line().ends_with("running, speed {speed}")
  })
}

test "a pause freezes the dam, a speed doesn't end it, and a resume makes up nothing"
    with scenarios {
  with_instructor(samples.calm_dam(), () => {
    expect status_of("c3 03", gate_2_to_50) == "00" and status_of("c4 04", gate_2_to_50) == "00"
    instruct(["inflow 1000000", "pause", "pause", "speed 2"])
    (frozen, paused_at) = (type_line("status"), exercise_time())
    wait(1m)
    expect type_line("status") == frozen and frozen.ends_with("paused, speed 2\nok\n")

    instruct(["resume"])
    wait(925ms)
    expect exercise_time() == paused_at + 2s
  })
}

test "repeating a resume or a speed doesn't disturb the clock" with scenarios {
  command = each("resume", "speed 1")
  with_instructor(
    samples.calm_dam(),
    () => expect_speed(
      1,
      () => for _ in 0..10 {
        instruct([command])
        wait(70ms)
      },
    ),
  )
}

test "if the machine stalls, a gate only makes up about a second of its travel" with scenarios {
  // The gate opens by one unit a step. After the long stall, it takes the step that was overdue,
  // the ten of the last second and the one that's due, as well as one on either side.
  (stall, opening) = each((500ms, 8), (4s, 14))
  with_server(() => {
    _ = Master {}.ask("c0 03 {gate_1_to_5} 00")
    _ = Master {}.ask("c1 04 {gate_1_to_5} 00")
    main_host().pause(stall)
    wait(stall + 150ms)
    expect hex.bytes(Master {}.ask("c2 {read_opening}")).le16(11) == u16(opening)
  })
}

test "a gate that's ordered in a pause travels when time does, and a resent order has no line"
    with scenarios {
  with_instructor(samples.still_lake(), () => {
    third = third_master()
    read_gate_2 = "c1 01 1e 04 00 05 05"
    expect status_of("c3 03", gate_2_to_50) == "00" and status_of("c4 04", gate_2_to_50) == "00"
    wait(1s)
    expect third.ask("c0 01 01 02 00 0a 0a").ends_with("0a 00 81")
    expect hex.bytes(third.ask(read_gate_2)).le16(11) == 0
    _ = answer_to("advance 30")
    expect hex.bytes(third.ask(read_gate_2)).le16(11) == 150

    for header in ["c0 03", "c1 04"] {
      expect status_of(header, press(2, :stop), second_master()) == "00"
    }

    expect status_of("c3 03", gate_2_to_50) == "00" and status_of("c4 04", gate_2_to_50) == "00"
    _ = answer_to("advance 30")
    expect hex.bytes(third.ask(read_gate_2)).le16(11) == 150
    expect answer_to("debrief") == [
      "0.0 master 1 operate gate 2 to 50.0% SUCCESS",
      "30.0 master 2 operate gate 2 stop SUCCESS",
      still_summary,
    ]
  })
}

// ## The script's pauses

fn still_lake_with_a_break() -> Scenario {
  var exercise = samples.still_lake()
  for action in [Action.pause, :instruct(:fault(2, :jam)), :speed(5)] {
    exercise.script.push(Cue { at_seconds: 20, action })
  }

  exercise
}

test "a script holds the start, and stops the clock after all its entries for that time"
    with scenarios {
  with_instructor(still_lake_with_a_break(), () => {
    wait(2s)
    expect clock_line() == "clock 0.0 s, paused, speed 1"
    instruct(["speed 100", "resume"])
    wait(2s)
    expect clock_line() == "clock 20.0 s, paused, speed 5"
    expect status_line("gate 2:").ends_with("fault jam")
  })
}

test "with no console, a script's pause holds for good, though a gate takes its order"
    with scenarios {
  with_server(samples.still_lake(), () => {
    for header in ["c0 03", "c1 04"] { expect status_of(header, gate_1_to_50) == "00" }

    wait(3s)
    expect Master {}.ask("c2 01 01 02 00 02 02").ends_with("02 00 81")
    expect hex.bytes(Master {}.ask("c3 01 28 02 00 00 00")).le16(12) == 500
    expect gauge(3) == 0
  })
}

test "a script's pause ends an advance, and the entries beside it still run" with scenarios {
  with_instructor(still_lake_with_a_break(), () => {
    expect status_of("c0 03", press(2, :open)) == "00"
      and status_of("c1 04", press(2, :open)) == "00"
    expect answer_to("advance 500") == ["clock 20.0 s, paused, speed 5"]
    expect status_line("gate 2:").starts_with("gate 2: 10.0% open")
    expect answer_to("debrief") == [
      "0.0 master 1 operate gate 2 to 100.0% SUCCESS",
      "20.0 script fault 2 jam",
      "20.0 alarm gate 2 stalled on",
      still_summary,
    ]
    expect answer_to("advance 0.1") == ["clock 20.1 s, paused, speed 5"]
  })
}

// ## Advancing

test "others are answered during an advance, and can end it and begin their own" with scenarios {
  set_time_limit(120s)
  with_instructor(samples.still_lake(), () => {
    begin_long_advance()
    expect clock_line().ends_with("advancing, speed 1")
    expect status_of("c3 03", gate_2_to_50) == "00" and status_of("c4 04", gate_2_to_50) == "00"
    expect type_line("resume\nadvance 1")
      == "error: an advance is under way; wait for it, or pause first\n".repeat(2)

    ended_at = type_line("pause\nstatus\nadvance 86400")
        .lines()
        .first_where(it => it.contains("paused"))
      else panic("it didn't pause")
    expect type_on("colleague", "") == "{ended_at}\nok\n"
  })
}

test "an advance outlasts its console" with scenarios {
  with_instructor(samples.still_lake(), () => {
    begin_long_advance()
    close("colleague")
    before = exercise_time()
    expect exercise_time() > before
  })
}

// ## The same lesson at any pace

// Compares all of master 1's events with that station's, apart from their times.
fn expect_events_of(station: Outstation) {
  expected = station.sessions.at(1).queue.events().map(event => {
    point = event.change.point
    "{point.kind.name.trim_suffix("_input")} {point.index} = {point.value}"
  })

  expect drain_events() == expected
}

test "the flood at speed 100 has the same debrief and events as when it's advanced" with scenarios {
  var flood = samples.held_flood(), unpaced = Outstation(samples.flood(), Moment.epoch())
  flood.script.push(Cue { at_seconds: 1500, action: :pause })
  for _ in 0..15_000 { unpaced.step(Moment.epoch()) }

  is_advanced = each(false, true)
  with_instructor(flood, () => {
    instruct(["speed 100"])
    wait(2s)
    expect clock_line() == "clock 0.0 s, paused, speed 100"
    if is_advanced {
      _ = answer_to("advance 1500")
    } else {
      instruct(["resume"])
      wait(14.8s)
      expect clock_line().ends_with("running, speed 100")
    }

    for _ in 0..2 {
      wait(100ms)
      expect clock_line() == "clock 1500.0 s, paused, speed 100"
    }

    expect answer_to("debrief") == flood_debrief
    expect_events_of(unpaced)
  })
}

type Gap = Int where 1 <= it <= 12  // in steps
type Way = at_once | by_steps | at_speed(ClockSpeed)
type Deed = order(Opening) | fault(Fault) | repair(Fault) | flood | lower_lake
type Lesson = List<(Deed, Gap, Way)> where it.size <= 12

// Does this to the server, and to a station whose clock is never touched.
fn do_to_both(edit unpaced: Rig, deed: Deed) {
  given: Instruction = match deed {
    :order(opening) => {
      for function in ["03", "04"] {
        request = unpaced.new_request(:first, "{function} {set_gate(2, opening)} 00")
        expect Master {}.ask(hex.text(request)) == hex.text(unpaced.send(:first, request))
      }

      return
    }
    :fault(kind) => :fault(2, kind)
    :repair(kind) => :repair(2, kind)
    :flood => :inflow(1_000_000.0)
    :lower_lake => :level(106.5)
  }

  instruct(["{given}"])
  unpaced.station.follow(given, Moment.epoch())
}

fn pass_steps(gap: Gap, way: Way) {
  match way {
    :at_once => _ = answer_to("advance {Seconds.units(gap)}")
    :by_steps => for _ in 0..gap { _ = answer_to("advance 0.1") }
    :at_speed(speed) => {
      instruct(["speed {speed}", "resume"])
      wait(2s)
    }
  }
}

test "however a lesson is paced, it has the same dam, debrief and events" (lesson: Lesson)
    with scenarios {
  var exercise = samples.still_lake(), steps = 0
  var unpaced = Rig { station: Outstation(Scenario { ..exercise, script: [] }, Moment.epoch()) }
  unpaced.connections.push(unpaced.station.connect())
  for (_, gap, way) in lesson {
    steps += gap
    if way is :at_speed(_) {
      exercise.script.push(Cue { at_seconds: Seconds.units(steps), action: :pause })
    }
  }

  with_instructor(exercise, () => {
    for (deed, gap, way) in lesson {
      do_to_both(edit unpaced, deed)
      pass_steps(gap, way)
      for _ in 0..gap { unpaced.station.step(Moment.epoch()) }
    }

    read_all = "c0 01 3c 01 06"
    expect Master {}.ask(read_all) == hex.text(unpaced.send(:first, hex.bytes(read_all)))
    expect type_line("debrief") == unpaced.station.debrief.report() + "ok\n"
    expect_events_of(unpaced.station)
  })
}

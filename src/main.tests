// These tests run the real main on a simulated network and clock.
import json
import tasks
import server/scenarios { checkpoint, connect_to, run_command, send_sigterm, wait }
import ./instructor {
  answer_to, begin_long_advance, clock_line, console_port, instruct, token, type_line, type_on,
}
import ./master {
  Master, drain_events, gauge, second_master, send, status_of, status_reply, status_request,
  third_master,
}
import ./requests { gate_2_to_50, press, set_gate }
import ./samples { flood_debrief, still_summary }

fn flags(has_console: Bool) -> Text {
  always = "--listen 127.0.0.1:8090 --scenario dam.json"
  if has_console { "{always} --console 127.0.0.1:{console_port}" } else { always }
}

// With a console, the connection "instructor" goes to that, and has yet to send the token.
pub fn with_server(
  exercise: Scenario = samples.two_masters(),
  has_console: Bool = false,
  scene: fn(),
) {
  variables = if has_console { "INSTRUCTOR_TOKEN={token}" } else { "" }
  scenarios.run(
    main,
    settings: "{variables} {flags(has_console)}".words().list(),
    files: [("dam.json", json.encode(exercise))],
    () => {
      if has_console { connect_to("instructor", console_port) }
      scene()
    },
  )
}

// The same, with a console that has accepted the instructor's token.
pub fn with_instructor(exercise: Scenario, scene: fn()) {
  with_server(exercise, has_console: true, () => {
    instruct([token])
    scene()
  })
}

// Runs the program on this scenario file, with no token. Checks that it exits with code 2, and
// returns what it said.
pub fn refusal_of(file: Str, has_console: Bool = false) -> Text {
  var said = ""
  scenarios.run(main, autostart: false, files: [("dam.json", file)], () => {
    result = run_command(flags(has_console))
    expect result.exit_code == 2
    said = result.stderr
  })

  said
}

test "a shutdown doesn't wait for an idle master" with scenarios {
  with_server(() => {
    expect send("a", status_request()) == status_reply()
    since = checkpoint()
    send_sigterm()
    expect since.exit_codes() == [0]
    expect checkpoint().at - since.at < 1000
  })
}

test "a mistake in the scenario is named, and the server doesn't start" with scenarios {
  file = samples.scenario_json().replace(`"area_km2": 1`, `"area_km2": -1`)
  expect refusal_of(file) == "error: \"dam.json\":1: area_km2: must be more than 0\n"
}

// ## The instructor's console

test "there's no console without a token" with scenarios {
  expect refusal_of(samples.scenario_json(), has_console: true).contains("INSTRUCTOR_TOKEN")
}

// ## The clock

test "a script can't resume, advance, debrief or set the timeout" with scenarios {
  action = each("resume", "advance 1", "debrief", "timeout 5")
  file = samples.scenario_json("\"script\": [\{ \"at_seconds\": 1, \"action\": \"{action}\" }]")
  expect refusal_of(file).contains("`pause` or `speed N`")
}

test "a shutdown doesn't wait for an advance" with scenarios {
  with_instructor(samples.still_lake(), () => {
    begin_long_advance()
    since = checkpoint()
    send_sigterm()
    expect since.exit_codes() == [0]
    expect checkpoint().at - since.at < 1000
  })
}

// ## The debrief

test "the flood's debrief is the same with full queues, and when it's read again" with scenarios {
  var flood = samples.held_flood()
  flood.dnp3.event_queue_size = each(1000, 1)
  with_instructor(flood, () => {
    wait(2s)
    expect answer_to("status").last() == "clock 0.0 s, paused, speed 1"
    expect answer_to("advance 1500") == ["clock 1500.0 s, paused, speed 1"]
    for _ in 0..2 { expect answer_to("debrief") == flood_debrief }
  })
}

test "the debrief keeps the latest 10,000 lines, and counts the rest" with scenarios {
  with_instructor(samples.still_lake(), () => {
    for command in ["level 108", "advance 12.5", "level 106"] { _ = answer_to(command) }
    for _ in 0..10 {
      expect type_on("instructor", "inflow 0\n".repeat(1000)) == "ok\n".repeat(1000)
    }

    summary = "peak 108.000 m at 0.0 s, high 12.5 s, overtopping 0.0 s"
    expect type_line("debrief")
      == "dropped 4\n" + "12.5 instructor inflow 0.0\n".repeat(10_000) + "{summary}\nok\n"
  })
}

test "refused controls are in the debrief, but not a refused instruction or a cut request"
    with scenarios {
  with_instructor(samples.still_lake(), () => {
    expect type_line("fault 2 local\nfault 9 jam") == "ok\nerror: there's no such gate\n"
    _ = Master {}.ask("c0 03 29 02 17 03 00 64 00 00 01 c8 00 00 02 e9 03 00")
    for header in ["c0 04", "c1 05", "c2 06"] {
      _ = second_master().ask("{header} {set_gate(1, 900)} 00")
      _ = second_master().ask("{header} 29 02 17 02 00 84 03 00 01")
    }

    expect answer_to("debrief") == [
      "0.0 instructor fault 2 local",
      "0.0 alarm gate 2 local on",
      "0.0 master 1 select gate 2 to 20.0% LOCAL",
      "0.0 master 1 select invalid OUT_OF_RANGE",
      "0.0 master 2 operate gate 1 to 90.0% NO_SELECT",
      "0.0 master 2 direct gate 1 to 90.0% NOT_SUPPORTED",
      still_summary,
    ]
  })
}

// ## The same lesson at any pace

test "when two masters and an instructor act at once, each order has one line" with scenarios {
  with_instructor(samples.still_lake(), () => {
    masters = [Master {}, second_master()]
    _ = simulate(
      only: [],
      () => tasks.all(
        () => for _ in 0..3 { _ = answer_to("advance 1") },
        () => tasks.map(
          masters,
          master => for header in ["c3 03", "c4 04", "c4 04"] {
            expect status_of(header, gate_2_to_50, master) == "00"
          },
        ),
      ),
    )

    [first, second, _] = answer_to("debrief") else panic("there should be two lines and a summary")
    expect [first[4..], second[4..]].sorted()
      == ["master 1 operate gate 2 to 50.0% SUCCESS", "master 2 operate gate 2 to 50.0% SUCCESS"]
    expect clock_line() == "clock 3.0 s, paused, speed 1"
  })
}

// ## The select timeout

test "each timeout has a line in the debrief, even if it's the same" with scenarios {
  with_instructor(samples.still_lake(), () => {
    expect type_line("advance 12.5\ntimeout 1\ntimeout 1").lines()
      == ["clock 12.5 s, paused, speed 1", "ok", "ok", "ok"]
    third = third_master()
    expect status_of("c0 03", press(2, :open), third) == "00"
    wait(2s)
    expect status_of("c1 04", press(2, :open), third) == "01"
    expect answer_to("debrief") == [
      "12.5 instructor timeout 1.0",
      "12.5 instructor timeout 1.0",
      "12.5 master 3 operate gate 2 to 100.0% TIMEOUT",
      still_summary,
    ]
  })
}

// ## Water that adds up

test "the total outflow counts a flood that runs over the dam" with scenarios {
  with_instructor(samples.held_flood(), () => {
    _ = answer_to("advance 1700")
    expect [gauge(0), gauge(1), gauge(2), gauge(4)] == [110_000, 9000, 9000, 528]
    expect answer_to("status")[0]
      == "time 1700 s, lake 110.000 m, inflow 900.0 m3/s, outflow 900.0 m3/s"

    _ = answer_to("advance 100")
    expect [gauge(1), gauge(2)] == [2500, 2500]
    expect drain_events().filter(event => event.starts_with("analog 2 ")).last_items(2)
      == ["analog 2 = 9000", "analog 2 = 2500"]
  })
}

test "at the top of the dam, the total outflow is the inflow or the gates' flow, whichever is more"
    with scenarios {
  var exercise = samples.still_lake()
  exercise.gates[0].open_percent = 100
  with_instructor(exercise, () => {
    for (command, total, through_gate) in [
      ("level 110", 4850, 4850),
      ("inflow 300", 4850, 4850),
      ("inflow 600", 6000, 4850),
      ("level 109", 4525, 4525),
    ] {
      instruct([command])
      expect gauge(2) == total and gauge(4) == through_gate
    }
  })
}

// ## The sill

test "a scenario with a flow in its first row is refused" with scenarios {
  (good, bad) = each(
    (`{"level_m":100,"flows_m3s":[0,0,0,0,0]},{"level_m":102,"flows_m3s":[0,55,68,68,68]},`, ""),
    ("[0,0,0,0,0]", "[0,0,0,0,0.1]"),
  )
  file = json.encode(samples.still_lake()).replace(good, bad)
  expect refusal_of(file).contains("the first row is the sill, so its flows must be 0")
}

test "above the sill, even a closed gate may pass water" with scenarios {
  exercise = json.encode(samples.still_lake()).replace("[0,132,", "[1,132,")
  with_instructor(json.decode_strict<Scenario>(exercise), () => {
    instruct(["level 110"])
    expect gauge(4) == 10
  })
}

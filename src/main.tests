// A scene runs the real main on a simulated network and clock. This file starts it for every scene,
// and tests starting and stopping. Each other subject has a file in scenes/.
import json
import server/scenarios { checkpoint, connect_to, run_command, send_sigterm }
import ./instructor { begin_long_advance, console_port, instruct, token }
import ./master { Master, send, status_reply, status_request }
import ./samples

fn flags(has_console: Bool) -> Text {
  always = "--listen 127.0.0.1:8090 --scenario dam.json"
  if has_console { "{always} --console 127.0.0.1:{console_port}" } else { always }
}

// With a console, the connection "instructor" goes to that, and has yet to send the token.
pub fn with_server(
  exercise: Scenario = samples.two_masters(),
  has_console: Bool = false,
  scene: fn(),
) {
  variables = if has_console { "INSTRUCTOR_TOKEN={token}" } else { "" }
  scenarios.run(
    main,
    settings: "{variables} {flags(has_console)}".words().list(),
    files: [("dam.json", json.encode(exercise))],
    () => {
      if has_console { connect_to("instructor", console_port) }
      scene()
    },
  )
}

// The same, with a console that has accepted the instructor's token.
pub fn with_instructor(exercise: Scenario, scene: fn()) {
  with_server(exercise, has_console: true, () => {
    instruct([token])
    scene()
  })
}

// Runs the program on this scenario file, with no token. Checks that it exits with code 2, and
// returns what it said.
pub fn refusal_of(file: Str, has_console: Bool = false) -> Text {
  var said = ""
  scenarios.run(main, autostart: false, files: [("dam.json", file)], () => {
    result = run_command(flags(has_console))
    expect result.exit_code == 2
    said = result.stderr
  })

  said
}

// ## Refusing to start

test "a mistake in the scenario is named, and the server doesn't start" with scenarios {
  file = samples.scenario_json().replace(`"area_km2": 1`, `"area_km2": -1`)
  expect refusal_of(file) == "error: \"dam.json\":1: area_km2: must be more than 0\n"
}

test "a length of time must be in tenths, and a timeout more than 0" with scenarios {
  (good, bad, words) = each(
    (
      `"select_timeout_seconds":10.0`,
      `"select_timeout_seconds":0`,
      "select_timeout_seconds: must be more than 0",
    ),
    (
      `"select_timeout_seconds":10.0`,
      `"select_timeout_seconds":0.05`,
      "select_timeout_seconds must have at most 1 digits after the point",
    ),
    (
      `"at_seconds":0.0`,
      `"at_seconds":0.05`,
      "at_seconds must have at most 1 digits after the point",
    ),
  )
  expect refusal_of(json.encode(samples.still_lake()).replace(good, bad)).contains(words)
}

test "a script can't resume, advance, debrief or set the timeout" with scenarios {
  action = each("resume", "advance 1", "debrief", "timeout 5")
  file = samples.scenario_json("\"script\": [\{ \"at_seconds\": 1, \"action\": \"{action}\" }]")
  expect refusal_of(file).contains("`pause` or `speed N`")
}

test "a scenario with a flow in its first row is refused" with scenarios {
  (good, bad) = each(
    (`{"level_m":100,"flows_m3s":[0,0,0,0,0]},{"level_m":102,"flows_m3s":[0,55,68,68,68]},`, ""),
    ("[0,0,0,0,0]", "[0,0,0,0,0.1]"),
  )
  file = json.encode(samples.still_lake()).replace(good, bad)
  expect refusal_of(file).contains("the first row is the sill, so its flows must be 0")
}

test "there's no console without a token" with scenarios {
  expect refusal_of(samples.scenario_json(), has_console: true).contains("INSTRUCTOR_TOKEN")
}

test "a second copy can't take either address, and the first carries on" with scenarios {
  (listen, console) = each((8090, 9001), (8091, console_port))
  with_instructor(samples.still_lake(), () => {
    addresses = "--listen 127.0.0.1:{listen} --console 127.0.0.1:{console}"
    second = run_command("{addresses} --scenario dam.json")
    expect second.exit_code == 1 and second.stderr.contains("already in use")
    expect Master {}.ask("c0 15") == "c0 81 80 00"
  })
}

// ## Stopping

test "a shutdown doesn't wait for an idle master" with scenarios {
  with_server(() => {
    expect send("a", status_request()) == status_reply()
    since = checkpoint()
    send_sigterm()
    expect since.exit_codes() == [0]
    expect checkpoint().at - since.at < 1000
  })
}

test "a shutdown doesn't wait for an advance" with scenarios {
  with_instructor(samples.still_lake(), () => {
    begin_long_advance()
    since = checkpoint()
    send_sigterm()
    expect since.exit_codes() == [0]
    expect checkpoint().at - since.at < 1000
  })
}

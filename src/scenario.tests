import ./samples

const flood: [u8] = embed "../scenarios/flood.json"

test "the scenario that comes with the program is valid" {
  expect json.decode_strict<Scenario>(flood).gates.size == 3
}

test "an impossible dam is refused" {
  (good, bad) = each(
    (`"area_km2": 1`, `"area_km2": 0`),
    (`"level_m": 105`, `"level_m": 110.5`),
    (`"alarm_level_m": 108`, `"alarm_level_m": 99`),
    (`"inflow_m3s": 0`, `"inflow_m3s": -1`),
    (`"percent_per_minute": 60`, `"percent_per_minute": 0`),
    (`"percent_per_minute": 60`, `"percent_per_minute": 60, "open_percent": 100.1`),
    (`{ "percent_per_minute": 60 }, { "percent_per_minute": 6 }`, ""),
  )
  text = samples.scenario_json().replace(good, bad)
  expect json.decode_strict<Scenario>(text) fails json.Error { .. }
}

test "each station needs an ordinary address of its own" {
  masters = each("[]", "[1, 1]", "[10]", "[65535]")
  expect samples.scenario("\"dnp3\": \{ \"masters\": {masters} }") fails json.Error { .. }
}

test "a script that couldn't be followed is refused" {
  cue = each(
    `{ "at_seconds": 1, "action": "fault 3 jam" }`,
    `{ "at_seconds": 1, "action": "level 111" }`,
    `{ "at_seconds": 1, "action": "open 1" }`,
    `{ "at_seconds": 1, "action": "speed 101" }`,
    `{ "at_seconds": -1, "action": "inflow 5" }`,
  )
  expect samples.scenario("\"script\": [{cue}]") fails json.Error { .. }
}

test "a script's action reads back from its text" (action: Action) {
  expect Action.read("{action}") == action
}

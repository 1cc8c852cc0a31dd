// Dams for tests: a small one with round numbers, and the one that comes with the program.
import json
import ./scenario { Cue, QueueSize, Scenario, Timeout }

// The gates move by 1% and 0.1% a second. At the starting level, each passes 1 m³/s for every 1%
// that it's open, and 1,000 m³ moves the lake by a millimeter.
const dam = `
  "lake": { "area_km2": 1, "level_m": 105, "alarm_level_m": 108, "inflow_m3s": 0 },
  "gates": [{ "percent_per_minute": 60 }, { "percent_per_minute": 6 }],
  "rating": {
    "open_percent": [0, 100],
    "rows": [{ "level_m": 100, "flows_m3s": [0, 0] }, { "level_m": 110, "flows_m3s": [0, 200] }]
  }
  `

// `more` has further fields, as in `"dnp3": {}`.
pub fn scenario_json(more: Str = "") -> Text {
  if more.is_empty() { "\{{dam}}" } else { "\{{dam}, {more}}" }
}

pub fn scenario(more: Str = "") -> Scenario { json.decode_strict<Scenario>(scenario_json(more)) }

// That dam with masters 1 and 2, and these entries in its script.
pub fn two_masters(script: Str = "") -> Scenario {
  scenario("\"dnp3\": \{ \"masters\": [1, 2] }, \"script\": [{script}]")
}

const flood_json: [u8] = embed "../scenarios/flood.json"

pub fn flood() -> Scenario { json.decode_strict<Scenario>(flood_json) }

// That dam with no script, closed gates and a vast lake, so that nothing changes by itself.
pub fn calm_dam(queue_size: QueueSize = 1000) -> Scenario {
  var calm = flood()
  calm.script = []
  calm.lake.area_km2 = 1000.0
  calm.dnp3.event_queue_size = queue_size
  for edit setup in calm.gates { setup.open_percent = 0 }

  calm
}

// The flood, held at its start.
pub fn held_flood() -> Scenario {
  var held = flood()
  held.script.push(Cue { at_seconds: 0, action: :pause })
  held
}

// Its debrief after 1,500 s, if nobody acts.
pub const flood_debrief: List<Text> = [
  "60.0 script inflow 400.0",
  "120.0 script fault 2 jam",
  "240.0 script inflow 900.0",
  "420.0 script fault 1 sensor",
  "420.0 alarm gate 1 sensor on",
  "456.1 alarm lake high on",
  "600.0 script fault 3 power",
  "600.0 alarm gate 3 power on",
  "780.0 script repair 3 power",
  "780.0 alarm gate 3 power off",
  "1200.0 script repair 2 jam",
  "1336.8 alarm lake overtopping on",
  "peak 110.000 m at 1336.8 s, high 1043.9 s, overtopping 163.2 s",
]

// That dam with closed gates, no inflow, and a script that only holds the start.
pub fn still_lake(select_timeout: Timeout = 10) -> Scenario {
  var still = flood()
  still.script = [Cue { at_seconds: 0, action: :pause }]
  still.lake.inflow_m3s = 0.0
  still.dnp3.select_timeout_seconds = select_timeout
  for edit setup in still.gates { setup.open_percent = 0 }

  still
}

// The last line of its debrief, while its level is left alone.
pub const still_summary = "peak 106.000 m at 0.0 s, high 0.0 s, overtopping 0.0 s"

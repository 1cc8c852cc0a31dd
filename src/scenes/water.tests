// The flows that masters and the instructor are shown.
import json
import server/scenarios
import ../instructor { answer_to, instruct }
import ../main { with_instructor }
import ../master { drain_events, gauge }
import ../samples
import ../scenario { Scenario }

test "the total outflow counts a flood that runs over the dam" with scenarios {
  with_instructor(samples.held_flood(), () => {
    _ = answer_to("advance 1700")
    expect [gauge(0), gauge(1), gauge(2), gauge(4)] == [110_000, 9000, 9000, 528]
    expect answer_to("status")[0]
      == "time 1700 s, lake 110.000 m, inflow 900.0 m3/s, outflow 900.0 m3/s"

    _ = answer_to("advance 100")
    expect [gauge(1), gauge(2)] == [2500, 2500]
    expect drain_events().filter(event => event.starts_with("analog 2 ")).last_items(2)
      == ["analog 2 = 9000", "analog 2 = 2500"]
  })
}

test "at the top of the dam, the total outflow is the inflow or the gates' flow, whichever is more"
    with scenarios {
  var exercise = samples.still_lake()
  exercise.gates[0].open_percent = 100
  with_instructor(exercise, () => {
    for (command, total, through_gate) in [
      ("level 110", 4850, 4850),
      ("inflow 300", 4850, 4850),
      ("inflow 600", 6000, 4850),
      ("level 109", 4525, 4525),
    ] {
      instruct([command])
      expect gauge(2) == total and gauge(4) == through_gate
    }
  })
}

test "above the sill, even a closed gate may pass water" with scenarios {
  exercise = json.encode(samples.still_lake()).replace("[0,132,", "[1,132,")
  with_instructor(json.decode_strict<Scenario>(exercise), () => {
    instruct(["level 110"])
    expect gauge(4) == 10
  })
}

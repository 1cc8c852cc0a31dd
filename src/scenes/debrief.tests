// What the debrief lists.
import tasks
import server/scenarios { wait }
import ../instructor { answer_to, instruct, clock_line, status_line, type_line, type_on }
import ../main { with_instructor }
import ../master { Master, poll_for, second_master, status_of, third_master }
import ../requests { gate_2_to_50, press, set_gate }
import ../samples { flood_debrief, still_summary }

test "the flood's debrief is the same with full queues, and when it's read again" with scenarios {
  var flood = samples.held_flood()
  flood.dnp3.event_queue_size = each(1000, 1)
  with_instructor(flood, () => {
    wait(2s)
    expect answer_to("status").last() == "clock 0.0 s, paused, speed 1"
    expect answer_to("advance 1500") == ["clock 1500.0 s, paused, speed 1"]
    for _ in 0..2 { expect answer_to("debrief") == flood_debrief }
  })
}

test "the debrief keeps the latest 10,000 lines, and counts the rest" with scenarios {
  with_instructor(samples.still_lake(), () => {
    for command in ["level 108", "advance 12.5", "level 106"] { _ = answer_to(command) }
    for _ in 0..10 {
      expect type_on("instructor", "inflow 0\n".repeat(1000)) == "ok\n".repeat(1000)
    }

    summary = "peak 108.000 m at 0.0 s, high 12.5 s, overtopping 0.0 s"
    expect type_line("debrief")
      == "dropped 4\n" + "12.5 instructor inflow 0.0\n".repeat(10_000) + "{summary}\nok\n"
  })
}

test "refused controls are in the debrief, but not a refused instruction or a cut request"
    with scenarios {
  with_instructor(samples.still_lake(), () => {
    expect type_line("fault 2 local\nfault 9 jam") == "ok\nerror: there's no such gate\n"
    _ = Master {}.ask("c0 03 29 02 17 03 00 64 00 00 01 c8 00 00 02 e9 03 00")
    for header in ["c0 04", "c1 05", "c2 06"] {
      _ = second_master().ask("{header} {set_gate(1, 900)} 00")
      _ = second_master().ask("{header} 29 02 17 02 00 84 03 00 01")
    }

    expect answer_to("debrief") == [
      "0.0 instructor fault 2 local",
      "0.0 alarm gate 2 local on",
      "0.0 master 1 select gate 2 to 20.0% LOCAL",
      "0.0 master 1 select invalid OUT_OF_RANGE",
      "0.0 master 2 operate gate 1 to 90.0% NO_SELECT",
      "0.0 master 2 direct gate 1 to 90.0% NOT_SUPPORTED",
      still_summary,
    ]
  })
}

test "the last of 64 gates has its own alarms, which the debrief names" with scenarios {
  var exercise = samples.still_lake()
  exercise.gates = List.filled(64, exercise.gates[0])
  with_instructor(exercise, () => {
    for header in ["c0 03", "c1 04"] { expect status_of(header, set_gate(64, 500)) == "00" }

    instruct(["fault 64 jam", "fault 64 sensor", "fault 64 local", "fault 64 power"])
    expect poll_for("3c 02 06", 2)
      == "binary 510 = 1, binary 513 = 1, binary 512 = 1, binary 511 = 1"
    expect answer_to("debrief").filter(line => line.contains("alarm"))
      == ["stalled", "sensor", "local", "power"].map(name => "0.0 alarm gate 64 {name} on")
    expect status_line("gate 64:")
      == "gate 64: 0.0% open, 0.0 m3/s, fault jam, fault power, fault local, fault sensor"
  })
}

test "each timeout has a line in the debrief, even if it's the same" with scenarios {
  with_instructor(samples.still_lake(), () => {
    expect type_line("advance 12.5\ntimeout 1\ntimeout 1").lines()
      == ["clock 12.5 s, paused, speed 1", "ok", "ok", "ok"]
    third = third_master()
    expect status_of("c0 03", press(2, :open), third) == "00"
    wait(2s)
    expect status_of("c1 04", press(2, :open), third) == "01"
    expect answer_to("debrief") == [
      "12.5 instructor timeout 1.0",
      "12.5 instructor timeout 1.0",
      "12.5 master 3 operate gate 2 to 100.0% TIMEOUT",
      still_summary,
    ]
  })
}

test "when two masters and an instructor act at once, each order has one line" with scenarios {
  with_instructor(samples.still_lake(), () => {
    masters = [Master {}, second_master()]
    _ = simulate(
      only: [],
      () => tasks.all(
        () => for _ in 0..3 { _ = answer_to("advance 1") },
        () => tasks.map(
          masters,
          master => for header in ["c3 03", "c4 04", "c4 04"] {
            expect status_of(header, gate_2_to_50, master) == "00"
          },
        ),
      ),
    )

    [first, second, _] = answer_to("debrief") else panic("there should be two lines and a summary")
    expect [first[4..], second[4..]].sorted()
      == ["master 1 operate gate 2 to 50.0% SUCCESS", "master 2 operate gate 2 to 50.0% SUCCESS"]
    expect clock_line() == "clock 3.0 s, paused, speed 1"
  })
}

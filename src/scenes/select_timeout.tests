// How long a selection lasts, and how the instructor changes that.
import tasks
import server/scenarios { move_clock, wait }
import ../instructor { answer_to, begin_long_advance, clock_line, instruct, status_line }
import ../main { with_instructor, with_server }
import ../master { Master, second_master, status_of }
import ../requests { gate_1_to_5, gate_1_to_50, gate_2_to_10, gate_2_to_50, press }
import ../samples { still_summary }
import ../seconds { Seconds }

// ## In the status

test "the status has the scenario's timeout just before the clock, however long it is"
    with scenarios {
  shown = each("0.1", "10.0", "7200.5", "900000000000000000.0")
  select_timeout = Seconds.read(shown) else panic("that isn't a time")
  with_instructor(samples.still_lake(select_timeout), () => {
    expect answer_to("status").last_items(2)
      == ["select timeout {shown} s", "clock 0.0 s, paused, speed 1"]
  })
}

test "a timeout changes only its own line of the status" with scenarios {
  with_instructor(samples.still_lake(), () => {
    var expected = answer_to("status")
    expect expected.last_items(2) == ["select timeout 10.0 s", "clock 0.0 s, paused, speed 1"]
    for (given, shown) in [("3600", "3600.0"), ("0.1", "0.1")] {
      instruct(["timeout {given}"])
      expected[expected.size - 2] = "select timeout {shown} s"
      expect answer_to("status") == expected
    }

    for number in 1..=3 { expect expected.has("master {number}: 0 events queued") }
  })
}

// ## For new and waiting selections

// Selects gate 1's open button, and returns its operate's status. Times count from the select.
fn open_gate_1(commands: [(Duration, Str)], operate_at: Duration) -> Text {
  selected = Clock.monotonic()
  expect status_of("c0 03", press(1, :open)) == "00"
  for (at, command) in commands {
    wait(selected + at - Clock.monotonic())
    instruct([command])
  }

  wait(selected + operate_at - Clock.monotonic())
  status_of("c1 04", press(1, :open))
}

fn expect_gate_1_to_stay_closed() {
  _ = answer_to("advance 30")
  expect status_line("gate 1:") == "gate 1: 0.0% open, 0.0 m3/s"
}

test "every master's new select gets a longer timeout" with scenarios {
  orders = [(Master {}, gate_1_to_50), (second_master(), gate_2_to_10)]
  with_instructor(samples.still_lake(select_timeout: 2), () => {
    instruct(["timeout 60"])
    for (master, control) in orders { expect status_of("c0 03", control, master) == "00" }

    wait(3s)
    for (master, control) in orders { expect status_of("c1 04", control, master) == "00" }

    _ = answer_to("advance 30")
    expect status_line("gate 1:").starts_with("gate 1: 15.0% open")
    expect status_line("gate 2:").starts_with("gate 2: 10.0% open")
  })
}

test "a waiting selection gets a longer timeout, counted from its select" with scenarios {
  (operate_at, status) = each((4s, "00"), (5.9s, "00"), (6.1s, "01"))
  with_instructor(samples.still_lake(select_timeout: 2), () => {
    expect open_gate_1([(1s, "timeout 6")], operate_at) == status
  })
}

test "a waiting selection gets a shorter timeout, counted from its select" with scenarios {
  with_instructor(samples.still_lake(), () => {
    expect open_gate_1([(2s, "timeout 3")], 4s) == "01"
    expect_gate_1_to_stay_closed()
  })
}

test "a longer timeout doesn't revive a selection that ran out, or was cut short" with scenarios {
  is_cut_short = each(false, true)
  with_instructor(samples.still_lake(select_timeout: 2), () => {
    first = if is_cut_short { (1s, "timeout 0.5") } else { (2.1s, "timeout 30") }
    expect open_gate_1([first, (first.0 + 500ms, "timeout 60")], 4s) == "01"
    expect_gate_1_to_stay_closed()
  })
}

test "masters that select just as the timeout changes get the new one, in any order"
    with scenarios {
  (at_first, command, status) = each((2, "timeout 60", "00"), (10, "timeout 1", "01"))
  with_instructor(samples.still_lake(select_timeout: Seconds(at_first)), () => {
    masters = [Master {}, second_master()]
    _ = simulate(
      only: [],
      () => tasks.all(
        () => instruct([command]),
        () => tasks.map(masters, master => {
          expect status_of("c0 03", gate_2_to_50, master) == "00"
        }),
      ),
    )

    wait(3s)
    for master in masters { expect status_of("c1 04", gate_2_to_50, master) == status }
  })
}

// ## At any pace

test "a selection expires in real time, whatever the exercise's clock does" with scenarios {
  with_instructor(samples.still_lake(select_timeout: 2), () => {
    expect status_of("c0 03", press(1, :open)) == "00"
    _ = answer_to("advance 10")
    expect status_of("c1 04", press(1, :open)) == "00"
      and status_of("c2 03", press(1, :close)) == "00"
    wait(3s)
    expect status_of("c3 04", press(1, :close)) == "01"
    expect answer_to("debrief") == [
      "10.0 master 1 operate gate 1 to 100.0% SUCCESS",
      "10.0 master 1 operate gate 1 to 0.0% TIMEOUT",
      still_summary,
    ]
  })
}

test "a timeout is in real seconds while the exercise runs fast" with scenarios {
  (operate_at, status) = each((1.9s, "00"), (2.1s, "01"))
  with_instructor(samples.still_lake(), () => {
    instruct(["speed 100", "resume"])
    expect open_gate_1([(1s, "timeout 2")], operate_at) == status
  })
}

test "a timeout takes effect during an advance, which goes on" with scenarios {
  set_time_limit(120s)
  (operate_at, status) = each((400ms, "00"), (600ms, "01"))
  with_instructor(samples.still_lake(), () => {
    begin_long_advance()
    expect open_gate_1([(150ms, "timeout 0.5")], operate_at) == status
    expect clock_line().ends_with("advancing, speed 1")
  })
}

test "setting the clock back doesn't keep a selection alive" with scenarios {
  with_server(() => {
    _ = Master {}.ask("c0 03 {gate_1_to_5} 00")
    move_clock(-1h)
    wait(10s)
    expect Master {}.ask("c1 04 {gate_1_to_5} 00") == "c1 81 80 00 {gate_1_to_5} 01"
  })
}

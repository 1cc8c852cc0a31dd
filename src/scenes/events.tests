// The events that masters collect, and the room that each class has for them.
import tasks
import server/scenarios { close, wait }
import ../hex
import ../instructor { instruct, status_line, token, type_line }
import ../main { with_instructor, with_server }
import ../master { Master, all_classes, poll_for, second_master }
import ../requests { gate_1_to_5, poll }
import ../samples

// ## Collecting events

test "events wait for each master, across reconnects, until it confirms them" with scenarios {
  script = `
    { "at_seconds": 5, "action": "fault 1 power" },
    { "at_seconds": 10, "action": "repair 1 power" }
    `
  with_server(samples.two_masters(script), () => {
    master = Master {}
    expect master.ask("c0 {poll}") == "c0 81 80 00"
    wait(6s)
    expect master.ask("c1 {poll}") == "e1 81 80 00 02 01 28 01 00 07 00 81"
    close("a")
    wait(6s)

    // This connection wasn't sent that response, so it can't confirm it.
    expect master.ask("c1 00") == ""
    both = "02 01 28 02 00 07 00 81 07 00 01"
    expect master.ask("c2 {poll}") == "e2 81 80 00 {both}"
    expect master.ask("c2 00") == ""
    expect master.ask("c3 {poll}") == "c3 81 80 00"
    expect second_master().ask("c0 {poll}") == "e0 81 80 00 {both}"
  })
}

test "even the briefest fault reaches the trainee as events" with scenarios {
  with_server(samples.scenario(), has_console: true, () => {
    expect type_line("{token}\nfault 1 local\nrepair 1 local") == "ok\nok\nok\n"
    expect Master {}.ask("c0 {poll}") == "e0 81 80 00 02 01 28 02 00 08 00 81 08 00 01"
  })
}

test "events have the machine's time, from an instruction, an operate or a step" with scenarios {
  with_server(samples.scenario(), has_console: true, () => {
    instructed = Clock.now()
    _ = type_line("{token}\nfault 2 power")
    wait(3s)
    _ = Master {}.ask("c0 03 {gate_1_to_5} 00")
    operated = Clock.now()
    _ = Master {}.ask("c1 04 {gate_1_to_5} 00")
    wait(10s)

    // The gate begins to open, leaves its sill and stops.
    expected = [instructed, operated, operated, operated + 4.9s]
    objects = hex.bytes(Master {}.ask("c2 01 02 02 06"))
    expect objects.size == 9 + 9 * expected.size
    for i, earliest in expected {
      ms = (objects.le64(10 + 9 * i) else panic("cut short")) >> 16
      expect 0 <= Int(ms) - earliest.ms() <= 100
    }
  })
}

// Polls and confirms, and returns the binary events' bytes.
fn collect_events(master: Master, sequence: Int) -> List<u8> {
  response = hex.bytes(master.ask("c{sequence} {poll}"))
  expect master.ask("c{sequence} 00") == ""
  if response.size > 4 { copy response[9..] } else { [] }
}

test "masters that poll while the instructor acts each get every event once" with scenarios {
  with_instructor(samples.two_masters(), () => {
    masters = [Master {}, second_master()]
    (_, early) = simulate(
      only: [],
      () => tasks.all(
        () => for verb in ["fault", "repair", "fault"] {
          expect type_line("{verb} 1 power") == "ok\n"
        },
        () => tasks.map(masters, master => collect_events(master, 0) + collect_events(master, 1)),
      ),
    )

    for i, master in masters {
      expect hex.text(early[i] + collect_events(master, 2)) == "07 00 81 07 00 01 07 00 81"
    }
  })
}

// ## Room for each class

const three_inflows = "analog 1 = 1000, analog 1 = 2000, analog 1 = 3000"

test "readings don't crowd out an alarm, and the overflow lasts while they're unread"
    with scenarios {
  with_instructor(samples.calm_dam(queue_size: 3), () => {
    instruct(["inflow 100", "inflow 200", "inflow 300", "inflow 400", "fault 3 power"])
    expect poll_for("3c 02 06", 0) == "binary 23 = 1, overflow"
    expect Master {}.ask("c0 00") == "" and Master {}.ask("c1 15") == "c1 81 88 08"
    expect poll_for("3c 04 06", 2) == "{three_inflows}, overflow"
    expect Master {}.ask("c2 00") == "" and Master {}.ask("c3 15") == "c3 81 80 00"
  })
}

test "full classes keep their events in one order, across a reconnect" with scenarios {
  with_instructor(samples.calm_dam(queue_size: 3), () => {
    instruct(["inflow 100", "fault 3 power", "inflow 200", "repair 3 power"])
    instruct(["inflow 300", "fault 3 local"])
    expect status_line("master 1:") == "master 1: 6 events queued"
    six = "analog 1 = 1000, binary 23 = 1, analog 1 = 2000, binary 23 = 0, "
      + "analog 1 = 3000, binary 24 = 1"
    expect poll_for(all_classes, 0) == six
    close("a")
    expect poll_for(all_classes, 0) == six
  })
}

test "a full class loses its newest alarm, and a reading still has room" with scenarios {
  with_instructor(samples.calm_dam(queue_size: 3), () => {
    instruct(["fault 3 power", "repair 3 power", "fault 3 power", "repair 3 power", "inflow 100"])
    expect poll_for(all_classes, 0)
      == "binary 23 = 1, binary 23 = 0, binary 23 = 1, analog 1 = 1000, overflow"
  })
}

test "a class is only full for the master that hasn't collected it" with scenarios {
  with_instructor(samples.calm_dam(queue_size: 3), () => {
    instruct(["inflow 100", "inflow 200", "inflow 300"])
    expect poll_for("3c 04 06", 0) == three_inflows and Master {}.ask("c0 00") == ""
    instruct(["inflow 400", "fault 3 power"])
    expect poll_for(all_classes, 1) == "analog 1 = 4000, binary 23 = 1"
    expect poll_for(all_classes, 0, second_master()) == "{three_inflows}, binary 23 = 1, overflow"
  })
}

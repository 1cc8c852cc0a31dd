// Moving a gate by select before operate, and sending a command again.
import tasks
import server/scenarios { close, wait }
import ../instructor { instruct, status_line }
import ../main { with_instructor, with_server }
import ../master { Master, second_master, send, status_of }
import ../requests { gate_1_to_5, gate_2_to_50, poll, press, read_opening, set_gate }
import ../samples

// ## Select before operate

test "a gate obeys the master that selected it, in real time" with scenarios {
  with_server(() => {
    trainee = Master {}
    other = second_master()
    expect trainee.ask("c0 03 {gate_1_to_5} 00").ends_with("{gate_1_to_5} 00")
    expect other.ask("c1 04 {gate_1_to_5} 00").ends_with("{gate_1_to_5} 02")
    expect other.ask("c2 {read_opening}") == "c2 81 80 00 1e 04 01 03 00 03 00 00 00"
    expect trainee.ask("c1 04 {gate_1_to_5} 00") == "c1 81 80 00 {gate_1_to_5} 00"

    wait(4s)
    expect other.ask("c3 {poll}") == "e3 81 88 00 02 01 28 02 00 02 00 81 04 00 01"
    wait(1s)
    expect other.ask("c4 {poll}") == "e4 81 88 00 02 01 28 03 00 02 00 81 04 00 01 02 00 01"
    expect other.ask("c5 {read_opening}") == "c5 81 8c 00 1e 04 01 03 00 03 00 32 00"
  })
}

test "a damaged operate does nothing, and its retransmission works" with scenarios {
  with_server(() => {
    _ = Master {}.ask("c0 03 {gate_1_to_5} 00")
    var damaged = copy Master {}.frames("c1 04 {gate_1_to_5} 00")[0]
    damaged[18] ^= 0x40
    expect Master {}.send(damaged) == ""
    expect Master {}.ask("c1 04 {gate_1_to_5} 00") == "c1 81 80 00 {gate_1_to_5} 00"
  })
}

test "when three connections operate at once, only the one that selected succeeds" with scenarios {
  with_server(() => {
    masters = [Master { connection: "old" }, Master {}, second_master()]
    for master in masters[..2] { _ = master.ask("c0 03 {gate_1_to_5} 00") }

    replies = simulate(only: [], () => tasks.map(masters, it => it.ask("c1 04 {gate_1_to_5} 00")))
    expect replies[0] == "closed"
    expect replies[1].ends_with("{gate_1_to_5} 00") and replies[2].ends_with("{gate_1_to_5} 02")
  })
}

// ## A command that's sent again

fn is_gate_2_moving() -> Bool { status_line("gate 2:").contains("moving") }

fn start_and_stop_gate_2() {
  expect status_of("c3 03", gate_2_to_50) == "00" and status_of("c4 04", gate_2_to_50) == "00"
  wait(1s)
  for header in ["c0 03", "c1 04"] {
    expect status_of(header, press(2, :stop), second_master()) == "00"
  }

  expect not is_gate_2_moving()
}

test "a resent select and operate don't undo a stop, and new numbers do" with scenarios {
  with_instructor(samples.calm_dam(), () => {
    start_and_stop_gate_2()
    read_target = "c2 01 28 02 00 01 01"
    (target, queue) = (second_master().ask(read_target), status_line("master 1:"))
    for header in ["c3 03", "c4 04", "c3 03", "c4 04"] {
      expect status_of(header, gate_2_to_50) == "00" and not is_gate_2_moving()
    }

    expect second_master().ask(read_target) == target and status_line("master 1:") == queue
    expect status_of("c5 03", gate_2_to_50) == "00" and status_of("c6 04", gate_2_to_50) == "00"
    expect status_line("gate 2:").ends_with("moving to 50.0%")
  })
}

test "a resent select selects nothing, and another operate ends the command" with scenarios {
  with_instructor(samples.calm_dam(), () => {
    start_and_stop_gate_2()
    expect status_of("c3 03", gate_2_to_50) == "00"
    expect status_of("c4 04", set_gate(2, 600)) == "02"
    expect status_of("c4 04", gate_2_to_50) == "02"
    expect not is_gate_2_moving()
  })
}

test "after a poll or a reconnect, the same select and operate are a new command" with scenarios {
  does_poll = each(true, false)
  with_instructor(samples.calm_dam(), () => {
    start_and_stop_gate_2()
    if does_poll { _ = Master {}.ask("c5 {poll}") } else { close("a") }
    expect status_of("c3 03", gate_2_to_50) == "00" and status_of("c4 04", gate_2_to_50) == "00"
    expect status_line("gate 2:").ends_with("moving to 50.0%")
  })
}

test "a command that was refused is refused again when it's resent after a repair" with scenarios {
  with_instructor(samples.calm_dam(), () => {
    expect status_of("c3 03", gate_2_to_50) == "00"
    instruct(["fault 2 local"])
    expect status_of("c4 04", gate_2_to_50) == "07"
    instruct(["repair 2 local"])
    expect status_of("c3 03", gate_2_to_50) == "00" and status_of("c4 04", gate_2_to_50) == "07"
    expect status_line("gate 2:") == "gate 2: 0.0% open, 0.0 m3/s"
  })
}

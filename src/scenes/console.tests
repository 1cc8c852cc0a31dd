// The instructor's console: its token, its help and status, and that each command is answered.
import net
import server/scenarios { wait, write_bytes }
import ../instructor {
  answer_to, begin_long_advance, clock_line, console_port, exercise_time, instruct, status_line,
  token, type_line, type_on,
}
import ../main { with_instructor, with_server }
import ../master { Master }
import ../requests { gate_1_to_5, poll }
import ../samples { still_summary }

const not_a_command = "error: that isn't a command; try `help`\n"
const no_newline = "error: that line has no newline, so it wasn't run\n"
const too_long = "error: that line is too long\n"

// Sends this on a console of its own, closes the sending side, and returns all the replies.
fn pipe(input: Str) -> Text {
  socket = net.connect("127.0.0.1", console_port)
  expect Net.write(socket, input) is :sent
  Net.shutdown(socket)

  var replies = List<u8>()
  while Net.read(socket, edit replies, 4096) is :ok(_) {}
  replies.utf8_lossy()
}

// ## The token

test "the console does nothing for someone without the token" with scenarios {
  with_server(samples.scenario(), has_console: true, () => {
    reply = write_bytes("instructor", "{each("", "guess", "fault 1 power")}\nfault 1 power\n", 5s)
    expect reply.bytes() == "error: wrong token\n" and reply.is_closed()
    expect Master {}.ask("c0 {poll}") == "c0 81 80 00"
  })
}

test "a guess that's nearly the token gets the same refusal as any other" with scenarios {
  guess: Text = each(token[..31], "{token}0", "{token[..31]}0", token.upper_ascii())
  with_server(samples.scenario(), has_console: true, () => {
    reply = write_bytes("instructor", "{guess}\nstatus\n", 5s)
    expect reply.bytes() == "error: wrong token\n" and reply.is_closed()
  })
}

test "a token with no newline gets no reply" with scenarios {
  with_server(samples.scenario(), has_console: true, () => {
    expect pipe(each(token, "guess")) == ""
  })
}

test "a guess that's too long closes the console" with scenarios {
  with_server(samples.scenario(), has_console: true, () => {
    expect pipe("{"x".repeat(1025)}\n{token}\nstatus\n") == too_long
  })
}

// ## Help, status and mistakes

test "the help lists every command" with scenarios {
  with_instructor(samples.still_lake(), () => {
    expect type_line("help").lines() == [
      "status",
      "fault GATE jam|power|local|sensor",
      "repair GATE jam|power|local|sensor",
      "inflow M3S",
      "level METERS",
      "timeout SECONDS",
      "pause",
      "resume",
      "speed N",
      "advance SECONDS",
      "debrief",
      "quit",
      "ok",
    ]
  })
}

test "the status shows what the instructor and the trainee have done" with scenarios {
  with_server(samples.scenario(), has_console: true, () => {
    expect type_line("{token}\r\nlevel 106\ninflow 12.5\nfault 2 jam") == "ok\n".repeat(4)
    _ = Master {}.ask("c0 03 {gate_1_to_5} 00")
    _ = Master {}.ask("c1 04 {gate_1_to_5} 00")
    expect type_line("status").contains("moving to 5.0%")
    wait(10s)

    // The level and the inflow have an event each, the contacts 3, the opening 5 and two flows 6
    // each.
    expect type_line("status").lines() == [
      "time 10 s, lake 106.000 m, inflow 12.5 m3/s, outflow 6.0 m3/s",
      "gate 1: 5.0% open, 6.0 m3/s",
      "gate 2: 0.0% open, 0.0 m3/s, fault jam",
      "master 1: 22 events queued",
      "select timeout 10.0 s",
      "clock 10.4 s, running, speed 1",
      "ok",
    ]
  })
}

test "a mistake at the console is explained, and the instructor can go on" with scenarios {
  with_server(samples.scenario(), has_console: true, () => {
    expect type_line(token) == "ok\n"
    expect type_line("fault 3 jam") == "error: there's no such gate\n"
    expect type_line("level 99") == "error: that level is outside the rating table\n"
    expect type_line("open 1") == "error: that isn't a command; try `help`\n"
    expect type_line("help").contains("inflow M3S\n")
    expect write_bytes("instructor", "quit\n", 5s).is_closed()
  })
}

test "a line that's nearly a command does nothing, but white space doesn't matter" with scenarios {
  with_instructor(samples.still_lake(), () => {
    before = type_line("status\ndebrief")
    for line in [
      "help me", "status now", "debrief 1", "resume now", "quit now", "Status", "timeouts 5",
    ] {
      expect type_line(line) == not_a_command
    }

    expect type_line("status\ndebrief") == before
    instruct(["  timeout \t 5 "])
    expect status_line("select ") == "select timeout 5.0 s"
  })
}

test "a bad clock command says what's allowed, and changes nothing" with scenarios {
  with_instructor(samples.still_lake(), () => {
    for speed in ["0", "101", "1.5"] {
      expect type_line("speed {speed}") == "error: the speed must be a whole number from 1 to 100\n"
    }

    for span in ["0", "0.05", "86400.1"] {
      expect type_line("advance {span}")
        == "error: an advance must be from 0.1 to 86400 seconds, in tenths\n"
    }

    expect clock_line() == "clock 0.0 s, paused, speed 1"
    instruct(["resume"])
    expect type_line("advance 1") == "error: the exercise is running; pause first\n"
  })
}

test "a bad timeout says what's allowed, and changes nothing" with scenarios {
  with_instructor(samples.still_lake(), () => {
    for given in ["", "0", "-1", "0.05", "3600.1", "5 6", "1.25", "nan", "99999999999999999999"] {
      expect type_line("timeout {given}")
        == "error: the timeout must be from 0.1 to 3600 seconds, in tenths\n"
    }

    expect status_line("select ") == "select timeout 10.0 s"
    expect answer_to("debrief") == [still_summary]
  })
}

// ## Lines that are unfinished or too long

test "a last line with no newline isn't run, and gets an error unless it's blank" with scenarios {
  (last, error): (Text, Text) = each(
    ("level 108", no_newline),
    ("  ", ""),
    ("q", no_newline),
    ("x".repeat(1025), no_newline),
    ("x".repeat(1026), too_long),
    ("{"x".repeat(2000)}\nx", too_long + no_newline),
  )
  with_instructor(samples.still_lake(), () => {
    expect pipe("{token}\nfault 1 power\n{last}") == "ok\nok\n{error}"
    expect status_line("gate 1:").ends_with("fault power")
    expect status_line("time ").contains("lake 106.000 m")
    expect answer_to("debrief")
      == ["0.0 instructor fault 1 power", "0.0 alarm gate 1 power on", still_summary]
  })
}

test "the commands behind a line that's too long are still carried out" with scenarios {
  with_instructor(samples.still_lake(), () => {
    input = "{"inflow 5".pad_end(1024)}\n{"inflow 6".pad_end(1025)}\nlevel 105\n"
    expect pipe("{token}\n{input}") == "ok\nok\n{too_long}ok\n"
    expect status_line("time ").contains("lake 105.000 m, inflow 5.0 m3/s")
  })
}

type Typed = blank | mistake | overlong | inflow(u8) | quit
type Script = List<Typed> where it.size <= 12

fn Typed.text(self) -> Text {
  match self {
    :blank => " \t"
    :mistake => "open 1"
    :overlong => "inflow {"0".repeat(2000)}"
    :inflow(flow) => "inflow {flow}"
    :quit => "quit"
  }
}

test "up to a quit, each command is carried out or gets an error, wherever the input ends" (
  lines: Script,
  last: Typed,
  cut: u16,
) with scenarios {
  unfinished = copy last.text().first_bytes(cut)
  var replies = "ok\n", carried_out = List<Text>()
  for line in lines[..lines.find(:quit) else lines.size] {
    if line is :inflow(flow) {
      replies.add("ok\n")
      carried_out.push("0.0 instructor inflow {flow}.0")
    } else {
      replies.add(if line is :overlong { too_long } else { not_a_command })
    }
  }

  if not lines.has(:quit) and last is not :blank and cut > 0 {
    // Until a line ends, its 1,025th byte could be the CR of a CR LF.
    replies.add(if unfinished.size > 1025 { too_long } else { no_newline })
  }

  with_instructor(samples.still_lake(), () => {
    expect pipe("{token}\n" + lines.map(line => "{line.text()}\n").join("") + unfinished) == replies
    expect answer_to("debrief") == carried_out + [still_summary]
  })
}

// ## Lines behind an advance

test "an advance runs just that far, and the commands behind it wait their turn" with scenarios {
  with_instructor(samples.still_lake(), () => {
    expect type_line("advance 12.5\nspeed 3\nadvance 0.1").lines()
      == ["clock 12.5 s, paused, speed 1", "ok", "ok", "clock 12.6 s, paused, speed 3", "ok"]
    wait(2s)
    expect clock_line() == "clock 12.6 s, paused, speed 3"
  })
}

test "a timeout behind an advance is set when that ends" with scenarios {
  with_instructor(samples.still_lake(), () => {
    expect pipe("{token}\nadvance 3600\ntimeout 5\n")
      == "ok\nclock 3600.0 s, paused, speed 1\nok\nok\n"
    expect answer_to("debrief") == ["3600.0 instructor timeout 5.0", still_summary]
  })
}

test "an advance is ended by a pause that's the next line on its own console" with scenarios {
  with_instructor(samples.still_lake(), () => {
    begin_long_advance()
    replies = type_on("colleague", "pause\r\n")
    expect replies == "{clock_line()}\nok\nok\n" and exercise_time() < 24h
  })
}

test "blank lines don't keep a pause from ending an advance, and still get their errors"
    with scenarios {
  with_instructor(samples.still_lake(), () => {
    begin_long_advance()
    replies = type_on("colleague", "\n  \r\npause\n")
    expect replies == "{clock_line()}\nok\n{not_a_command}{not_a_command}ok\n"
    expect exercise_time() < 24h
  })
}

test "the error for a line with no newline comes after an advance's reply" with scenarios {
  with_instructor(samples.still_lake(), () => {
    expect pipe("{token}\nadvance 3600\ninflow 5")
      == "ok\nclock 3600.0 s, paused, speed 1\nok\n{no_newline}"
    expect status_line("time ").contains("inflow 0.0 m3/s")
  })
}

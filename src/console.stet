// Handles one connection from an instructor: a line with the token, and then a command on each
// line.
import net
import shared_state
import server/auth_throttle
import server/config
import server/listener
import ./exercise_clock { Command, Mistake }
import ./instruction { Instruction }
import ./outstation { Shared }
import ./pacing
import ./scenario { Timeout }
import ./seconds { Seconds }
import ./status

const max_line_size = 1024
const too_long = "error: that line is too long\n"

const help = """
  status
  fault GATE jam|power|local|sensor
  repair GATE jam|power|local|sensor
  inflow M3S
  level METERS
  timeout SECONDS
  pause
  resume
  speed N
  advance SECONDS
  debrief
  quit
  """

pub const options: listener.Options = listener.Options {
  idle_timeout: 30s,
  shutdown_timeout: 4s,
  files_per_connection: 0,
  limits: outstation.change_limits,
}

spec fn is_admitted() -> Bool { auth_throttle.verify_token_text returned :valid(_) }

pub fn handle_connection(edit connection: listener.Connection, tokens: config.Tokens) {
  // Without the token, no command is run, and all that's sent is one of two fixed refusals.
  claim before reply_to(_, _) { is_admitted() }
  claim never uses Shared except [reply_to]
  claim before listener.Connection.send(_, bytes) {
    is_admitted() or bytes == "error: wrong token\n" or bytes == "error: try again later\n"
  }

  connection.mark_idle()
  token = connection.read_line(max_line_size).utf8_lossy()
  match auth_throttle.verify_token_text(connection.socket, token, tokens) {
    :valid(_) => connection.send("ok\n")
    :invalid => return connection.send("error: wrong token\n")
    :try_later => return connection.send("error: try again later\n")
  }

  connection.idle_timeout = forever  // An instructor may only watch for a long time.
  loop {
    line = read_command_line(edit connection)
    if line.trim() == "quit" { return }
    reply = reply_to(edit connection, line.trim())
    connection.send("{reply}\n")
  }
}

// Returns the next line that's fit to run. One that isn't gets its error here.
fn read_command_line(edit connection: listener.Connection) -> Text {
  loop {
    connection.mark_idle()
    return connection.read_line(max_line_size).utf8_lossy() catch reason {
      if reason is :too_long {
        refuse(edit connection, too_long)
        connection.skip_line()
        continue
      }

      // What's left may have been cut short, as `level 108` is from `level 108.5`.
      if reason is :closed and not connection.buffered().utf8_lossy().is_blank() {
        refuse(edit connection, "error: that line has no newline, so it wasn't run\n")
      }

      fail reason
    }
  }
}

// The error goes out whole, even if the connection ends next.
fn refuse(edit connection: listener.Connection, error: Str) {
  connection.send(error)
  connection.flush()
  connection.mark_idle()
}

fn reply_to(edit connection: listener.Connection, command: Str) -> Text {
  if command == "help" { return "{help}\nok" }
  if command == "status" {
    return shared_state.read(Shared, station => status.report(station)) + "ok"
  }

  if command == "debrief" {
    return shared_state.read(Shared, station => station.debrief.report()) + "ok"
  }

  words = command.words().list()
  if words is ["timeout", ..] { return set_select_timeout(words[1..]) }

  {
    if exercise_clock.read_command(command) is some(setting) {
      return set_clock(edit connection, setting)
    }
  } catch Mistake(mistake) {
    return "error: {mistake.message}"
  }

  action = Instruction.read(command) else return "error: that isn't a command; try `help`"
  shared_state.change(Shared, (station, _) => station.follow(action, Clock.now())) catch misfit {
    return "error: {misfit.message}"
  }

  "ok"
}

fn set_select_timeout(arguments: [Str]) -> Text {
  seconds = read_timeout(arguments)
    else return "error: the timeout must be from 0.1 to 3600 seconds, in tenths"
  shared_state.change(
    Shared,
    (station, _) => station.set_select_timeout(seconds, Clock.monotonic()),
  )
  "ok"
}

fn read_timeout(arguments: [Str]) -> Timeout? {
  [word] = arguments else return none
  seconds = try Seconds.read(word)
  if 0.1 <= seconds <= 3600 { seconds } else { none }
}

fn set_clock(edit connection: listener.Connection, command: Command) -> Text {
  ended_before = pacing.set_clock(command).advances_ended
  if command is not :advance(_) { return "ok" }
  await_advance(edit connection, ended_before)
  "{pacing.read_clock().line_after_advance()}\nok"
}

// The steps are taken in the background, so an advance still ends if its console is closed.
fn await_advance(edit connection: listener.Connection, ended_before: Size) {
  connection.flush()
  loop {
    outcome = connection.wait_for(
      pacing.clock_changed,
      100ms,
      () => pacing.read_clock().advances_ended > ended_before,
    )
    if outcome is :condition_met { return }
    if listener.is_draining() { fail listener.EndReason.draining }

    // The instructor may have only this console. The line stays there, to be answered in its turn.
    match next_command(connection.buffered()) {
      some("pause") => _ = pacing.set_clock(:pause)
      some(_) => {}
      none => read_further(edit connection)
    }
  }
}

// `wait_for` only takes in 64 KB, which might all be blank. If the input has ended, the console
// finds that out in its turn.
fn read_further(edit connection: listener.Connection) {
  _ = connection.wait_for_more_input_or(pacing.clock_changed, 0s, () => false) catch :closed {}
}

// Returns the first command in this input, once all of its line has arrived.
fn next_command(input: [u8]) -> Text? {
  whole_lines = input[..try input.find_last('\n')].utf8_lossy()
  line = try whole_lines.split('\n').first_where(it => not it.is_blank())
  line.trim()
}

pub fn send_goodbye(socket: net.Conn, reason: listener.EndReason) {
  match reason {
    :too_long => _ = Net.write(socket, too_long)
    :full => _ = Net.write(socket, "error: too many connections\n")
    :draining | :idle | :stopped(_) | :closed | :aborted => {}
  }
}

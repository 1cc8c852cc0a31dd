// Handles one connection from an instructor: a line with the token, and then a command on each
// line. command.stet says which commands there are.
import net
import shared_state
import server/auth_throttle
import server/config
import server/listener
import ./command { Command, Mistake }
import ./exercise_clock { ClockCommand, ClockRefusal }
import ./instruction { Misfit }
import ./outstation { Shared }
import ./pacing
import ./status

const max_line_size = 1024
const ok_line = "ok\n"
const too_long = "that line is too long"

pub const options: listener.Options = listener.Options {
  idle_timeout: 30s,
  shutdown_timeout: 4s,
  files_per_connection: 0,
  limits: outstation.change_limits,
}

spec fn is_admitted() -> Bool { auth_throttle.verify_token_text returned :valid(_) }

pub fn handle_connection(edit connection: listener.Connection, tokens: config.Tokens) {
  // Without the token, no command is run, and all that's sent is one of two fixed refusals.
  claim before reply_to(_, _) { is_admitted() }
  claim never uses Shared except [reply_to]
  claim before listener.Connection.send(_, bytes) {
    is_admitted() or bytes == "error: wrong token\n" or bytes == "error: try again later\n"
  }

  connection.mark_idle()
  token = connection.read_line(max_line_size).utf8_lossy()
  match auth_throttle.verify_token_text(connection.socket, token, tokens) {
    :valid(_) => connection.send(ok_line)
    :invalid => return connection.send(error_line("wrong token"))
    :try_later => return connection.send(error_line("try again later"))
  }

  connection.idle_timeout = forever  // An instructor may only watch for a long time.
  loop {
    line = read_command_line(edit connection)
    reply = reply_to(edit connection, line) else return
    connection.send(reply)
  }
}

// Returns the next line that's fit to run. One that isn't gets its error here.
fn read_command_line(edit connection: listener.Connection) -> Text {
  loop {
    connection.mark_idle()
    return connection.read_line(max_line_size).utf8_lossy() catch reason {
      if reason is :too_long {
        refuse(edit connection, too_long)
        connection.skip_line()
        continue
      }

      // What's left may have been cut short, as `level 108` is from `level 108.5`.
      if reason is :closed and not connection.buffered().utf8_lossy().is_blank() {
        refuse(edit connection, "that line has no newline, so it wasn't run")
      }

      fail reason
    }
  }
}

// The error goes out whole, even if the connection ends next.
fn refuse(edit connection: listener.Connection, message: Str) {
  connection.send(error_line(message))
  connection.flush()
  connection.mark_idle()
}

fn error_line(message: Str) -> Text { "error: {message}\n" }

// Returns none for a `quit`.
fn reply_to(edit connection: listener.Connection, line: Str) -> Text? {
  output = carry_out(edit connection, command.read(line)) catch failure {
    return error_line(match failure {
      Mistake(mistake) => mistake.message
      Misfit(misfit) => misfit.message
      ClockRefusal(refusal) => refusal.message
      listener.EndReason(reason) => fail reason
    })
  }

  (try output) + ok_line
}

// Returns the lines that come before the `ok`, or none for a `quit`.
fn carry_out(edit connection: listener.Connection, given: Command) -> Text? {
  match given {
    :help => "{command.help}\n"
    :status => shared_state.read(Shared, station => status.report(station))
    :instruct(action) => {
      shared_state.change(Shared, (station, _) => station.follow(action, Clock.now()))
      ""
    }
    :timeout(seconds) => {
      shared_state.change(
        Shared,
        (station, _) => station.set_select_timeout(seconds, Clock.monotonic()),
      )
      ""
    }
    :clock(setting) => set_clock(edit connection, setting)
    :debrief => shared_state.read(Shared, station => station.debrief.report())
    :quit => none
  }
}

// Only an advance has anything to say, once it has ended.
fn set_clock(edit connection: listener.Connection, setting: ClockCommand) -> Text {
  ended_before = pacing.set_clock(setting).advances_ended
  if setting is not :advance(_) { return "" }
  await_advance(edit connection, ended_before)
  "{pacing.read_clock().line_after_advance()}\n"
}

// The steps are taken in the background, so an advance still ends if its console is closed.
fn await_advance(edit connection: listener.Connection, ended_before: Size) {
  connection.flush()
  loop {
    outcome = connection.wait_for(
      pacing.clock_changed,
      100ms,
      () => pacing.read_clock().advances_ended > ended_before,
    )
    if outcome is :condition_met { return }
    if listener.is_draining() { fail listener.EndReason.draining }

    // The instructor may have only this console. The line stays there, to be answered in its turn.
    match next_line(connection.buffered()) {
      some(line) => if is_pause(line) { _ = pacing.set_clock(:pause) }
      none => read_further(edit connection)
    }
  }
}

// `wait_for` only takes in 64 KB, which might all be blank. If the input has ended, the console
// finds that out in its turn.
fn read_further(edit connection: listener.Connection) {
  _ = connection.wait_for_more_input_or(pacing.clock_changed, 0s, () => false) catch :closed {}
}

fn is_pause(line: Str) -> Bool {
  (command.read(line) catch _ { return false }) is :clock(:pause)
}

// Returns the first line of this input that isn't blank, once all of it has arrived.
fn next_line(input: [u8]) -> Text? {
  whole_lines = input[..try input.find_last('\n')].utf8_lossy()
  line = try whole_lines.split('\n').first_where(it => not it.is_blank())
  line.trim()
}

pub fn send_goodbye(socket: net.Conn, reason: listener.EndReason) {
  match reason {
    :too_long => _ = Net.write(socket, error_line(too_long))
    :full => _ = Net.write(socket, error_line("too many connections"))
    :draining | :idle | :stopped(_) | :closed | :aborted => {}
  }
}

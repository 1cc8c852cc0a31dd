// spillway --listen HOST:PORT --scenario FILE
//
// A DNP3 outstation that simulates a dam's spillway gates, for training operators.
import cli
import net
import settings
import shared_state
import tasks
import server/listener
import ./gate
import ./outstation { Shared }
import ./scenario { Scenario }
import ./talk

data Options is cli.Cli {
  listen: net.Address,  // where masters connect
  scenario: cli.File,   // the JSON file that describes the dam and the exercise
}

// Steps the simulation in real time. If the machine stalls for longer than this, the exercise waits
// for it, so that gates don't jump.
const max_catch_up = 1s

fn run_exercise() {
  var due = Clock.monotonic() + gate.step_time
  while tasks.sleep(max(due - Clock.monotonic(), 0s)) is :woke {
    shared_state.change(Shared, (station, _) => station.step(Clock.now()))
    due = max(due + gate.step_time, Clock.monotonic() - max_catch_up)
  }
}

// The exit code is 2 for a bad option or scenario, and 1 for any other failure.
fn main() {
  Options { listen: address, scenario: file } = cli.read<Options>("spillway")
  exercise = settings.json_file<Scenario>(file.path())
  with Shared = outstation.share(exercise) {
    has_listened = listener.serve(
      address.host,
      address.port,
      talk.options,
      port => Console.line("listening on {address.line_with_port(port)}"),
      connection => talk.handle_connection(edit connection, exercise.dnp3),
      talk.send_goodbye,
      background: run_exercise,
    )
    if not has_listened { tasks.quit(1) }
  }
}

// spillway --listen HOST:PORT --scenario FILE [--console HOST:PORT]
//
// A DNP3 outstation that simulates a dam's spillway gates, for training operators.
import cli
import net
import settings
import tasks
import server/config
import server/listener
import ./console
import ./outstation { Outstation, Shared }
import ./pacing
import ./plant { Plant }
import ./scenario { Dnp3, Scenario }
import ./talk

// Whoever gives an instruction, what it changes is reported before anything can undo that.
claim never uses Plant.follow except [Outstation.follow]

data Options is cli.Cli {
  listen: net.Address,    // where masters connect
  scenario: cli.File,     // the JSON file that describes the dam and the exercise
  console: net.Address?,  // where instructors connect, with the token in INSTRUCTOR_TOKEN
}

fn serve_masters(address: net.Address, dnp3: Dnp3) {
  has_listened = listener.serve(
    address.host,
    address.port,
    talk.options,
    port => Console.line("listening on {address.line_with_port(port)}"),
    connection => talk.handle_connection(edit connection, dnp3),
    talk.send_goodbye,
    background: pacing.run_exercise,
  )
  if not has_listened { tasks.quit(1) }
}

fn serve_instructors(address: net.Address, tokens: config.Tokens) {
  has_listened = listener.serve(
    address.host,
    address.port,
    console.options,
    port => Console.line("console on {address.line_with_port(port)}"),
    connection => console.handle_connection(edit connection, tokens),
    console.send_goodbye,
  )
  if not has_listened { tasks.quit(1) }
}

// The exit code is 2 for a bad option, token or scenario, and 1 for any other failure.
fn main() {
  options = cli.read<Options>("spillway")
  exercise = settings.json_file<Scenario>(options.scenario.path())
  with Shared = outstation.share(exercise) {
    address = options.console else return serve_masters(options.listen, exercise.dnp3)
    tokens = config.token_from_env("INSTRUCTOR_TOKEN", "instructor")
    _ = tasks.all(
      () => serve_masters(options.listen, exercise.dnp3),
      () => serve_instructors(address, tokens),
    )
  }
}

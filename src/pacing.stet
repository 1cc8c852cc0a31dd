// Decides when, in real time, the exercise takes each step. The steps are the same at any pace.
import shared_state
import tasks
import ./exercise_clock { ClockCommand, ExerciseClock, Run }
import ./gate
import ./outstation { Shared }

// This is woken by each command to the clock, and by a step that leaves it paused.
pub const clock_changed: tasks.Notify = tasks.Notify.new()

// If the machine falls further behind than this, the exercise waits for it, so that gates don't
// jump.
const max_catch_up = 1s

pub fn read_clock() -> ExerciseClock { shared_state.read(Shared, station => station.clock) }

// Returns the clock as the command leaves it.
pub fn set_clock(command: ClockCommand) -> ExerciseClock {
  shared_state.change(Shared, (station, tx) => {
    station.set_clock(command)
    tx.wake_all(clock_changed)
    station.clock
  })
}

// Runs until it's canceled.
pub fn run_exercise() {
  while tasks.yield_now() {
    clock = read_clock()
    if clock.run() is some(run) {
      keep_pace(run)
    } else if clock.mode is :advancing(_) {
      step()
    } else {
      _ = clock_changed.wait_until(forever, () => read_clock().mode is not :paused)
    }
  }
}

// Steps until this run ends. The next starts afresh, and so makes up nothing that this one owed.
fn keep_pace(run: Run) {
  var due = Clock.monotonic(), left_over = 0s
  while tasks.yield_now() {
    // What the division leaves over goes to the next step, or the exercise would gain.
    interval = (gate.step_time + left_over) / run.speed
    left_over += gate.step_time - interval * run.speed
    due = max(due + interval, Clock.monotonic() - max_catch_up)

    wait = max(due - Clock.monotonic(), 0s)
    has_ended = clock_changed.wait_until(wait, () => read_clock().run() != run)
    if has_ended or tasks.is_canceled() { return }

    step()
  }
}

fn step() {
  shared_state.change(Shared, (station, tx) => {
    station.step(Clock.now())
    if station.clock.mode is :paused { tx.wake_all(clock_changed) }
  })
}

// The exercise's own time, and how the instructor has set it to pass.
import ./gate
import ./seconds { Seconds, in_seconds }

// How many exercise seconds there are in a real one.
pub type ClockSpeed = Int where 1 <= it <= 100

pub type Span = Seconds where 0.1 <= it <= 86_400

pub type ClockCommand = pause | resume | speed(ClockSpeed) | advance(Span)

pub table ClockRefusal | message: Str {
  not_paused           | "the exercise is running; pause first"
  advancing            | "an advance is under way; wait for it, or pause first"
}

pub type Mode = running | paused | advancing(until: Duration)

pub type ExerciseClock {
  pub readonly elapsed: Duration = 0s,
  pub readonly mode: Mode = :running,
  pub readonly speed: ClockSpeed = 1,
  pub readonly advances_ended: Size = 0,
  last_advance_end: Duration = 0s,
  resumes: Size = 0,
}
  // However an advance ends, it's counted, so its console isn't left waiting.
  claim every method {
    has_ended = old @mode is :advancing(_) and @mode != old @mode
    @advances_ended == old @advances_ended + if has_ended { 1 } else { 0 }
  }

pub fn ExerciseClock.new() -> ExerciseClock { ExerciseClock {} }

pub fn ExerciseClock.obey(edit self, command: ClockCommand) fails ClockRefusal {
  claim fails == match command {
    :pause | :speed(_) => false
    :resume => old @mode is :advancing(_)
    :advance(_) => old @mode is not :paused
  }

  claim if command is :pause { @mode is :paused }
  claim if command is :speed(_) { @mode == old @mode }

  match (command, @mode) {
    (:pause, _) => @pause()
    (:speed(speed), _) => @speed = speed
    (:resume | :advance(_), :advancing(_)) => fail ClockRefusal.advancing
    (:resume, :running) => {}
    (:resume, :paused) => {
      @mode = :running
      @resumes += 1
    }
    (:advance(_), :running) => fail ClockRefusal.not_paused
    (:advance(span), :paused) => @mode = :advancing(@elapsed + span.duration())
  }
}

fn ExerciseClock.pause(edit self) {
  if @mode is :advancing(_) {
    @advances_ended += 1
    @last_advance_end = @elapsed
  }

  @mode = :paused
}

pub fn ExerciseClock.step(edit self) {
  @elapsed += gate.step_time
  if @mode is :advancing(until) and @elapsed >= until { @pause() }
}

// A stretch of running at one speed. Even the briefest pause ends it.
pub data Run { number: Size, speed: ClockSpeed }

pub fn ExerciseClock.run(self) -> Run? {
  if @mode is :running { Run { number: @resumes, speed: @speed } } else { none }
}

pub fn ExerciseClock.line(self) -> Text {
  mode = match @mode {
    :running => "running"
    :paused => "paused"
    :advancing(_) => "advancing"
  }

  "clock {in_seconds(@elapsed)} s, {mode}, speed {@speed}"
}

// Another console may have started the clock again before the one that advanced is answered.
pub fn ExerciseClock.line_after_advance(self) -> Text {
  ExerciseClock { ..self, elapsed: @last_advance_end, mode: :paused }.line()
}

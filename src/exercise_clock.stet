// The exercise's own time, and how the instructor has set it to pass.
import ./gate

// How many exercise seconds there are in a real one.
pub type Speed = Int where 1 <= it <= 100

pub type Seconds = Decimal(1)

// Exercise time only comes in whole steps, so nothing is rounded.
pub fn in_seconds(time: Duration) -> Seconds { Seconds.units(time / 100ms) }

pub type Command = pause | resume | speed(Speed)

pub table Mistake | message: Str {
  bad_speed       | "the speed must be a whole number from 1 to 100"
}

// Returns none if the text isn't about the clock at all.
pub fn read_command(text: Str) -> Command? fails Mistake {
  match text.words().list() {
    ["pause"] => :pause
    ["resume"] => :resume
    ["speed", word] if read_speed(word) is some(speed) => :speed(speed)
    ["speed", ..] => fail Mistake.bad_speed
    else => none
  }
}

fn read_speed(word: Str) -> Speed? { Speed.of(try word.parse_digits(10)) }

pub type Mode = running | paused

pub type ExerciseClock {
  pub readonly elapsed: Duration = 0s,
  pub readonly mode: Mode = :running,
  pub readonly speed: Speed = 1,
  resumes: Size = 0,
}

pub fn ExerciseClock.new() -> ExerciseClock { ExerciseClock {} }

pub fn ExerciseClock.obey(edit self, command: Command) {
  match command {
    :pause => @mode = :paused
    :resume => if @mode is :paused {
      @mode = :running
      @resumes += 1
    }
    :speed(speed) => @speed = speed
  }
}

pub fn ExerciseClock.step(edit self) { @elapsed += gate.step_time }

// A stretch of running at one speed. Even the briefest pause ends it.
pub data Run { number: Size, speed: Speed }

pub fn ExerciseClock.run(self) -> Run? {
  if @mode is :running { Run { number: @resumes, speed: @speed } } else { none }
}

pub fn ExerciseClock.line(self) -> Text {
  "clock {in_seconds(@elapsed)} s, {@mode.name}, speed {@speed}"
}

expect read_command("speed 1") == :speed(1) and read_command(" speed  100 ") == :speed(100)
expect read_command("inflow 5") is none and read_command("pause 5") is none

test "a speed is one whole number from 1 to 100" {
  expect read_command("speed {each("", "0", "101", "1.5", "-1", "1 2", "fast")}") fails :bad_speed
}

test "the clock line has tenths, and no thousands separators" {
  expect ExerciseClock().line() == "clock 0.0 s, running, speed 1"
  expect ExerciseClock { elapsed: 24h + 500ms, mode: :paused, speed: 7 }.line()
    == "clock 86400.5 s, paused, speed 7"
}

expect read_command("advance 0.1") == :advance(0.1)
expect read_command("advance 86400") == :advance(86_400)

test "an advance is one number of tenths, up to a day" {
  span = each("", "0", "0.05", "0.15", "86400.1", "-1", "1 2", "nan", "99999999999999999999")
  expect read_command("advance {span}") fails :bad_span
}

test "an advance refuses a resume or another advance, outlasts a speed, and ends at a pause" {
  var clock = ExerciseClock { mode: :paused }
  clock.obey(:advance(5))
  clock.step()
  clock.obey(:speed(9))
  before = clock
  expect clock.obey(each(:resume, :advance(1))) fails :advancing
  expect clock == before and clock.line() == "clock 0.1 s, advancing, speed 9"

  clock.obey(:pause)
  clock.obey(each(:resume, :advance(1)))
  clock.step()
  expect clock.advances_ended == 1 and clock.line_after_advance() == "clock 0.1 s, paused, speed 9"
}

test "the clock line has tenths, and no thousands separators" {
  expect ExerciseClock().line() == "clock 0.0 s, running, speed 1"
  expect ExerciseClock { elapsed: 24h + 500ms, mode: :paused, speed: 7 }.line()
    == "clock 86400.5 s, paused, speed 7"
}

test "an advance refuses a resume or another advance, outlasts a speed, and ends at a pause" {
  var clock = ExerciseClock { mode: :paused }
  clock.obey(:advance(5))
  clock.step()
  clock.obey(:speed(9))
  before = clock
  expect clock.obey(each(:resume, :advance(1))) fails :advancing
  expect clock == before and clock.line() == "clock 0.1 s, advancing, speed 9"

  clock.obey(:pause)
  clock.obey(each(:resume, :advance(1)))
  clock.step()
  expect clock.advances_ended == 1 and clock.line_after_advance() == "clock 0.1 s, paused, speed 9"
}

expect read_command("speed 1") == :speed(1) and read_command(" speed  100 ") == :speed(100)
expect read_command("inflow 5") is none and read_command("pause 5") is none

test "a speed is one whole number from 1 to 100" {
  expect read_command("speed {each("", "0", "101", "1.5", "-1", "1 2", "fast")}") fails :bad_speed
}

test "the clock line has tenths, and no thousands separators" {
  expect ExerciseClock().line() == "clock 0.0 s, running, speed 1"
  expect ExerciseClock { elapsed: 24h + 500ms, mode: :paused, speed: 7 }.line()
    == "clock 86400.5 s, paused, speed 7"
}

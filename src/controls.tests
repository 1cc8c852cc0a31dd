import ./hex

const times = "64 00 00 00 00 00 00 00"

// Returns the controls in a request to a dam with two gates.
fn controls_in(request: Str) -> List<Control> {
  var seen = List<Control>()
  _ = echo(hex.bytes(request), 2, control => {
    seen.push(control)
    :success
  })

  seen
}

test "an analog output sets a gate's target" {
  expect controls_in("29 01 17 01 01 e8 03 00 00 00") == [:order(1, :move_to(1000))]
  expect controls_in("29 02 28 01 00 00 00 00 00 00") == [:order(0, :move_to(0))]
  expect controls_in("29 02 17 02 00 e9 03 00 00 ff ff 00") == [:refused(:out_of_range); 2]
  expect controls_in("29 01 17 01 00 05 00 01 00 00") == [:refused(:out_of_range)]
  expect controls_in("29 02 17 01 02 05 00 00") == [:refused(:not_supported)]
}

test "each gate has buttons to open, close and stop it" {
  expect controls_in("0c 01 17 01 00 01 01 {times} 00") == [:order(0, :move_to(1000))]
  expect controls_in("0c 01 17 01 01 03 01 {times} 00") == [:order(0, :move_to(0))]
  expect controls_in("0c 01 28 01 00 05 00 41 01 {times} 00") == [:order(1, :stop)]
}

test "a missing button, a release, a trip, and a count other than 1 press nothing" {
  control = each("06 01 01", "00 04 01", "00 81 01", "00 01 00", "00 01 02")
  expect controls_in("0c 01 17 01 {control} {times} 00") == [:refused(:not_supported)]
}

test "each status goes in its own object" {
  request = hex.bytes("29 02 17 02 00 05 00 00 01 06 00 00 29 02 17 01 00 07 00 00")
  objects = echo(request, 2, control => if control is :order(1, _) { :local } else { :timeout })
  expect hex.text(objects) == "29 02 17 02 00 05 00 01 01 06 00 07 29 02 17 01 00 07 00 01"
}

test "no control is acted on if any is cut short or unknown, or the echo wouldn't fit" {
  good = "29 02 17 01 00 05 00 00"
  (request, problem): (Text, Problem) = each(
    ("", :bad_parameter),
    ("{good} 29 02 17 01 00 05 00", :bad_parameter),
    ("{good} 29 02 06", :bad_parameter),
    ("{good} 29 03 17 01 00 00 00 00 00 00", :unknown_object),
    ("29 02 28 98 01" + " 00 00 05 00 00".repeat(408), :bad_parameter),
  )
  expect echo(hex.bytes(request), 2, _ => panic("a control was acted on")) fails e and e == problem
}

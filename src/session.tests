import ./hex
import ./samples
import ./points { Point }
import ./requests { gate_1_to_50, gate_2_to_10, gate_2_to_50, poll, set_gate }
import ./scenario { GateSetup }

type Bench {
  session: Session = Session(Dnp3 { event_queue_size: 2 }),
  plant: Plant = Plant(samples.scenario()),
  now: MonotonicTime = MonotonicTime.distant_past(),
}

// Returns the response in hex, or "" if there's none.
fn Bench.ask(edit self, fragment: Str) -> Text {
  request = application.parse_request(hex.bytes(fragment)) else panic("that isn't a request")
  hex.text((@session.handle(request, edit @plant, @now, 10s).response else return "").encode())
}

test "a restart is indicated until the master clears it" {
  var bench = Bench {}
  expect bench.ask("c0 15 3c 02 06") == "c0 81 80 00"
  expect bench.ask("c1 02 50 01 00 07 07 01") == "c1 81 80 04"
  expect bench.ask("c2 02 50 01 00 04 04 00") == "c2 81 80 04"
  expect bench.ask("c3 {requests.clear_restart}") == "c3 81 00 00"
}

test "what's left out is refused: restarts, unsolicited responses, authentication and the time" {
  var bench = Bench {}
  expect bench.ask(each("c0 0d", "c0 14 3c 02 06", "c0 20")) == "c0 81 80 01"
  expect bench.ask("c1 02 32 01 07 01 00 00 00 00 00 00") == "c1 81 80 02"
}

test "a confirmation, a response or a request for no response isn't answered" {
  var bench = Bench {}
  expect bench.ask(each("c0 00", "c0 06", "c0 81 00 00")) == ""
}

test "a read is answered with present values, even if it's a repeat" {
  var bench = Bench {}
  expect bench.ask("c0 01 1e 01 00 00 00") == "c0 81 80 00 1e 01 01 00 00 00 00 01 28 9a 01 00"
  bench.plant.follow(:level(105.001))
  expect bench.ask("c0 01 1e 01 00 00 00") == "c0 81 80 00 1e 01 01 00 00 00 00 01 29 9a 01 00"
}

const long_read = "01 3c 01 06 1e 02 06"

fn bench_with_many_gates() -> Bench {
  var many = samples.scenario()
  many.gates = List.filled(64, GateSetup { percent_per_minute: 1 })
  Bench { plant: Plant(many) }
}

test "a long response's next fragment waits for the right confirmation" {
  var bench = bench_with_many_gates()
  first = bench.ask("cf {long_read}")
  expect first.starts_with("af 81 80 00 01 02")
  expect bench.ask("cf {long_read}") == first
  expect bench.ask("ce 00") == ""
  expect bench.ask("cf 00").starts_with("40 81 80 00 1e 02")
  expect bench.ask("cf 00") == ""
}

test "another request, or a new connection, ends a long response" {
  var bench = bench_with_many_gates()
  _ = bench.ask("c0 {long_read}")
  if each(true, false) { _ = bench.ask("c1 15") } else { expect bench.session.attach(1) }
  expect bench.ask("c0 00") == ""
}

// ## Events

fn Bench.raise_alarm(edit self, index: u16) {
  point = Point { kind: :binary_input, index, value: 1 }
  @session.record([Change { class: :one, point, time: Moment.epoch() }])
}

test "an event is sent until it's confirmed, with the right sequence number" {
  var bench = Bench {}
  bench.raise_alarm(7)
  expect bench.ask("c0 15") == "c0 81 82 00"
  expect bench.ask("c1 {poll}") == "e1 81 80 00 02 01 28 01 00 07 00 81"
  expect bench.ask("c2 00") == ""
  expect bench.ask("c2 {poll}") == "e2 81 80 00 02 01 28 01 00 07 00 81"
  expect bench.ask("c2 00") == ""
  expect bench.ask("c3 {poll}") == "c3 81 80 00"
}

test "a repeated poll gets the same events, since the master may confirm either copy" {
  var bench = Bench {}
  bench.raise_alarm(7)
  expect bench.ask("c0 {poll}") == "e0 81 80 00 02 01 28 01 00 07 00 81"
  bench.raise_alarm(8)
  expect bench.ask("c0 {poll}") == "e0 81 82 00 02 01 28 01 00 07 00 81"
  expect bench.ask("c0 00") == "" and bench.ask("c0 00") == ""
  expect bench.ask("c1 {poll}") == "e1 81 80 00 02 01 28 01 00 08 00 81"
}

test "an overflow just before a confirmation is reported, even with no events left" {
  var bench = Bench {}
  bench.raise_alarm(7)
  bench.raise_alarm(8)
  expect bench.ask("c0 {poll}") == "e0 81 80 00 02 01 28 02 00 07 00 81 08 00 81"
  bench.raise_alarm(9)
  expect bench.ask("c0 00") == ""
  expect bench.ask("c1 15") == "c1 81 80 08"
  expect bench.ask("c2 {poll}") == "e2 81 80 08"
  expect bench.ask("c2 00") == ""
  expect bench.ask("c3 {poll}") == "c3 81 80 00"
}

// ## Select before operate

fn Bench.targets(self) -> List<Int> { @plant.gates.map(it => Int(it.target_opening())) }

fn bench_with_selection() -> Bench {
  var bench = Bench {}
  expect bench.ask("cf 03 {gate_1_to_50} 00") == "cf 81 80 00 {gate_1_to_50} 00"
  expect bench.targets() == [0, 0]
  bench
}

test "a matching operate moves the gate, until the moment that the selection expires" {
  var bench = bench_with_selection()
  (delay, status, target) = each((0s, "00", 500), (10s - 1us, "00", 500), (10s, "01", 0))
  bench.now += delay
  expect bench.ask("c0 04 {gate_1_to_50} 00") == "c0 81 80 00 {gate_1_to_50} {status}"
  expect bench.targets() == [target, 0]
}

test "an operate with another gate, value, form or sequence number cancels the selection" {
  var bench = bench_with_selection()
  (control, objects): (Text, Text) = each(
    ("c0", gate_2_to_50),
    ("c0", set_gate(1, 501)),
    ("c0", "29 02 28 01 00 00 00 f4 01"),
    ("c1", gate_1_to_50),
    ("cf", gate_1_to_50),
  )
  expect bench.ask("{control} 04 {objects} 00") == "{control} 81 80 00 {objects} 02"
  expect bench.ask("c0 04 {gate_1_to_50} 00") == "c0 81 80 00 {gate_1_to_50} 02"
  expect bench.targets() == [0, 0]
}

test "any other request, or a new connection, cancels the selection" {
  var bench = bench_with_selection()
  between = each("cf {poll}", "cf 06", "cf 03 29", "")
  if between == "" { expect bench.session.attach(1) } else { _ = bench.ask(between) }
  expect bench.ask("c0 04 {gate_1_to_50} 00") == "c0 81 80 00 {gate_1_to_50} 02"
  expect bench.targets() == [0, 0]
}

test "a repeated select doesn't make the selection last longer" {
  var bench = bench_with_selection()
  bench.now += 6s
  expect bench.ask("cf 03 {gate_1_to_50} 00") == "cf 81 80 00 {gate_1_to_50} 00"
  bench.now += 6s
  expect bench.ask("c0 04 {gate_1_to_50} 00") == "c0 81 80 00 {gate_1_to_50} 01"
}

test "the same select on a new connection is a new selection" {
  var bench = bench_with_selection()
  expect bench.session.attach(1)
  _ = bench.ask("cf 03 {gate_1_to_50} 00")
  expect bench.ask("c0 04 {gate_1_to_50} 00") == "c0 81 80 00 {gate_1_to_50} 00"
}

test "a repeated operate gets its first answer, and doesn't restart a gate that has been stopped" {
  var bench = bench_with_selection()
  answer = bench.ask("c0 04 {gate_1_to_50} 00")
  bench.plant.order(0, :stop)
  if each(true, false) { expect bench.session.attach(1) }
  expect bench.ask("c0 04 {gate_1_to_50} 00") == answer

  // Nor does it after another request, when it's no longer known as a repeat.
  _ = bench.ask("c1 {poll}")
  expect bench.ask("c0 04 {gate_1_to_50} 00") == "c0 81 80 00 {gate_1_to_50} 02"
  expect bench.targets() == [0, 0]
}

test "a direct operate never moves a gate, even one that's selected" {
  var bench = bench_with_selection()
  (function, answer) = each(("05", "c0 81 80 00 {gate_1_to_50} 04"), ("06", ""))
  expect bench.ask("c0 {function} {gate_1_to_50} 00") == answer
  expect bench.targets() == [0, 0]
}

test "nothing is selected unless every control is accepted" {
  var bench = Bench {}
  both = "{gate_1_to_50} 00 {gate_2_to_10}"
  bench.plant.follow(:fault(2, :local))
  expect bench.ask("c0 03 {both} 00") == "c0 81 80 00 {both} 07"
  bench.plant.follow(:repair(2, :local))
  expect bench.ask("c1 04 {both} 00").ends_with("02")
  expect bench.targets() == [0, 0]
}

test "a fault between the select and the operate stops just that gate" {
  var bench = Bench {}
  both = "{gate_1_to_50} 00 {gate_2_to_10}"
  _ = bench.ask("c0 03 {both} 00")
  bench.plant.follow(:fault(2, :power))
  expect bench.ask("c1 04 {both} 00") == "c1 81 80 00 {both} 06"
  expect bench.targets() == [500, 0]
}

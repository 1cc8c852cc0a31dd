// Compares the outstation with two plain models that were written from SPEC.md and NOTES.md. Both
// work on a fragment's bytes, and share no helper with the code.
import ./hex
import ./rig { Rig, Who }

// ## Controls

table Target | tenths: Int | object: Str {
  low        | 100         | "29 02 17 01 00 64 00 00"
  high       | 900         | "29 02 17 01 00 84 03 00"
}

type Action = select(Target) | operate(Target) | both(Target) | poll | repeat | reconnect | wait

data Operator { selected: (Target, Duration)? = none, last: List<u8>? = none }

test "a gate obeys exactly the operates that match a live selection" (steps: List<(Who, Action)>) {
  var rig = Rig(), operators = [Operator {}; 2], expected = 0
  for (who, action) in steps {
    edit operator = operators[Int(who)]
    if action is :select(target) | :both(target) {
      operator.last = rig.new_request(who, "03 {target.object}")
      expect rig.send(who, operator.last else []).last() == 0
      operator.selected = (target, rig.elapsed)
    }

    match action {
      :select(_) => {}
      :operate(target) | :both(target) => {
        status = match operator.selected {
          some((chosen, at)) if chosen == target => if rig.elapsed < at + 2s { 0 } else { 1 }
          else => 2
        }

        request = rig.new_request(who, "04 {target.object}")
        expect rig.send(who, request).last() == u8(status)
        if status == 0 { expected = target.tenths }
        operator = Operator { last: request }
      }
      :poll => {
        request = rig.new_request(who, "01 3c 01 06")
        _ = rig.send(who, request)
        operator = Operator { last: request }
      }
      :repeat => _ = rig.send(who, operator.last else continue)
      :reconnect => {
        rig.reconnect(who)
        if operator.selected is not none { operator = Operator {} }
      }
      :wait => {
        rig.elapsed += 1s
        rig.station.step(Moment.epoch())
      }
    }

    expect rig.station.plant.gates.map(gate => Int(gate.target_opening())) == [expected, 0]
  }
}

// ## Events

// A burst fills more than one fragment, and two of them overflow a queue.
type Move = change | burst | poll | poll_two | repeat | confirm | confirm_wrongly | reconnect

// An event is known by its time, which is how many came before it.
data Reader {
  owed: List<Int> = [],
  losses: Int = 0,
  losses_heard: Int = 0,
  poll: List<u8> = [],  // the latest, while its first fragment is the latest too
  unconfirmed: Fragment? = none,
}

data Fragment { sequence: u8, is_final: Bool, events: List<Int>, losses: Int }

// Checks a response against what's owed, and keeps it if it has to be confirmed.
fn Reader.receive(edit self, response: [u8]) -> Fragment {
  var events = List<Int>()
  if response.size > 4 {
    expect response[4..7] == [2, 2, 0x28] and response.size == 9 + 9 * Int(response.le16(7) else 0)
    for object in response[9..].chunks(9) { events.push(object.le32(3) else panic("cut short")) }
  }

  expect response.size <= 2048 and events == @owed.first_items(events.size)
  expect ((response[3] & 0x08) != 0) == (@losses > @losses_heard)
  is_final = (response[0] & 0x40) != 0
  fragment = Fragment { sequence: response[0] & 0x0f, is_final, events, losses: @losses }
  needs_confirm = (response[0] & 0x20) != 0
  expect needs_confirm or (is_final and events.is_empty())
  @unconfirmed = if needs_confirm { fragment } else { none }
  fragment
}

fn Reader.start_poll(edit self, edit rig: Rig, who: Who, header: Str) -> Fragment {
  @poll = rig.new_request(who, "01 {header}")
  @receive(rig.send(who, @poll))
}

fn Reader.confirm(edit self, edit rig: Rig, who: Who) {
  fragment = @unconfirmed.take() else return
  @poll = []
  @owed.remove_range(0, fragment.events.size)
  if @owed.size < 300 { @losses_heard = fragment.losses }

  next = rig.send(who, [0xc0 + fragment.sequence, 0])
  expect next.is_empty() == fragment.is_final
  if not fragment.is_final {
    expect @receive(next).sequence == (fragment.sequence + 1) % 16
  }
}

test "each master gets each event once and in order, or hears of its loss" (
  moves: List<(Who, Move)>,
) {
  var rig = Rig(), readers = [Reader {}; 2], count = 0
  for (who, move) in moves {
    if move is :change | :burst {
      for _ in 0..(if move is :burst { 240 } else { 1 }) {
        is_on = count % 2 == 0
        rig.station.follow(
          if is_on { :fault(1, :power) } else { :repair(1, :power) },
          Moment.from_ms(count),
        )
        for edit each_reader in readers {
          if each_reader.owed.size < 300 {
            each_reader.owed.push(count)
          } else {
            each_reader.losses += 1
          }
        }

        count += 1
      }
    }

    edit reader = readers[Int(who)]
    match move {
      :change | :burst => {}
      :poll => _ = reader.start_poll(edit rig, who, "3c 02 06")
      :poll_two => {
        expect reader.start_poll(edit rig, who, "3c 02 07 02").events == reader.owed.first_items(2)
      }
      :repeat => if not reader.poll.is_empty() {
        // The master goes by the first copy, so that's the one that it confirms.
        first = reader.unconfirmed
        second = reader.receive(rig.send(who, reader.poll))
        if first is some(fragment) {
          expect second.events == fragment.events
          reader.unconfirmed = fragment
        }
      }
      :confirm => reader.confirm(edit rig, who)
      :confirm_wrongly => {
        sequence = ((reader.unconfirmed?.sequence else 0) + 15) % 16
        expect rig.send(who, [0xc0 + sequence, 0]) == []
      }
      :reconnect => {
        rig.reconnect(who)
        expect rig.send(who, [0xc0 + (reader.unconfirmed.take()?.sequence else 0), 0]) == []
      }
    }
  }

  // In the end, one poll collects all that's owed.
  for who in Who.all {
    edit reader = readers[Int(who)]
    _ = reader.start_poll(edit rig, who, "3c 02 06")
    while reader.unconfirmed is not none { reader.confirm(edit rig, who) }

    expect reader.owed == [] and reader.losses_heard == reader.losses
    expect reader.start_poll(edit rig, who, "3c 02 06").events == []
  }
}

// ## Any input

type Edit = set(at: u8, byte: u8) | cut(at: u8) | append(List<u8>)

const sample_objects: [Str] = [
  "3c 02 06 3c 03 07 05 3c 01 06 1e 02 01 00 00 03 00 20 00 08 01 00",
  "0c 01 28 01 00 03 00 03 01 00 00 00 00 00 00 00 00 00",
  "29 01 17 01 01 64 00 00 00 00 29 02 17 01 00 64 00 00",
  "50 01 00 07 07 00",
]

test "no damaged request panics, with any function" (edits: List<Edit>, function: u8) {
  for sample in sample_objects {
    var objects = hex.bytes(sample)
    for change in edits.first_items(3) {
      match change {
        :set(at, byte) => if not objects.is_empty() { objects[Int(at) % objects.size] = byte }
        :cut(at) => objects.truncate(at)
        :append(bytes) => objects.extend(bytes)
      }
    }

    var rig = Rig()
    for sequence, code in [function, 1, 2, 5, 3] {
      _ = rig.send(:first, [u8(0xc0 + sequence), code] + objects)
    }

    expect rig.station.plant.gates.all(gate => gate.is_at_rest())
    expect rig.send(:first, [0xc5, 4] + objects).starts_with([0xc5, 0x81])
  }
}

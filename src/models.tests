// Compares the outstation with a plain model that was written from SPEC.md and NOTES.md. It
// works on a fragment's bytes, and shares no helper with the code.
import ./rig { Rig, Who }

// ## Events

// A burst fills more than one fragment, and two of them overflow a queue.
type Move = change | burst | poll | poll_two | repeat | confirm | confirm_wrongly | reconnect

// An event is known by its time, which is how many came before it.
data Reader {
  owed: List<Int> = [],
  losses: Int = 0,
  losses_heard: Int = 0,
  poll: List<u8> = [],  // the latest, while its first fragment is the latest too
  unconfirmed: Fragment? = none,
}

data Fragment { sequence: u8, is_final: Bool, events: List<Int>, losses: Int }

// Checks a response against what's owed, and keeps it if it has to be confirmed.
fn Reader.receive(edit self, response: [u8]) -> Fragment {
  var events = List<Int>()
  if response.size > 4 {
    expect response[4..7] == [2, 2, 0x28] and response.size == 9 + 9 * Int(response.le16(7) else 0)
    for object in response[9..].chunks(9) { events.push(object.le32(3) else panic("cut short")) }
  }

  expect response.size <= 2048 and events == @owed.first_items(events.size)
  expect ((response[3] & 0x08) != 0) == (@losses > @losses_heard)
  is_final = (response[0] & 0x40) != 0
  fragment = Fragment { sequence: response[0] & 0x0f, is_final, events, losses: @losses }
  needs_confirm = (response[0] & 0x20) != 0
  expect needs_confirm or (is_final and events.is_empty())
  @unconfirmed = if needs_confirm { fragment } else { none }
  fragment
}

fn Reader.start_poll(edit self, edit rig: Rig, who: Who, header: Str) -> Fragment {
  @poll = rig.new_request(who, "01 {header}")
  @receive(rig.send(who, @poll))
}

fn Reader.confirm(edit self, edit rig: Rig, who: Who) {
  fragment = @unconfirmed.take() else return
  @poll = []
  @owed.remove_range(0, fragment.events.size)
  if @owed.size < 300 { @losses_heard = fragment.losses }

  next = rig.send(who, [0xc0 + fragment.sequence, 0])
  expect next.is_empty() == fragment.is_final
  if not fragment.is_final {
    expect @receive(next).sequence == (fragment.sequence + 1) % 16
  }
}

test "each master gets each event once and in order, or hears of its loss" (
  moves: List<(Who, Move)>,
) {
  var rig = Rig(), readers = [Reader {}; 2], count = 0
  for (who, move) in moves {
    if move is :change | :burst {
      for _ in 0..(if move is :burst { 240 } else { 1 }) {
        is_on = count % 2 == 0
        rig.station.follow(
          if is_on { :fault(1, :power) } else { :repair(1, :power) },
          Moment.from_ms(count),
        )
        for edit each_reader in readers {
          if each_reader.owed.size < 300 {
            each_reader.owed.push(count)
          } else {
            each_reader.losses += 1
          }
        }

        count += 1
      }
    }

    edit reader = readers[Int(who)]
    match move {
      :change | :burst => {}
      :poll => _ = reader.start_poll(edit rig, who, "3c 02 06")
      :poll_two => {
        expect reader.start_poll(edit rig, who, "3c 02 07 02").events == reader.owed.first_items(2)
      }
      :repeat => if not reader.poll.is_empty() {
        // The master goes by the first copy, so that's the one that it confirms.
        first = reader.unconfirmed
        second = reader.receive(rig.send(who, reader.poll))
        if first is some(fragment) {
          expect second.events == fragment.events
          reader.unconfirmed = fragment
        }
      }
      :confirm => reader.confirm(edit rig, who)
      :confirm_wrongly => {
        sequence = ((reader.unconfirmed?.sequence else 0) + 15) % 16
        expect rig.send(who, [0xc0 + sequence, 0]) == []
      }
      :reconnect => {
        rig.reconnect(who)
        expect rig.send(who, [0xc0 + (reader.unconfirmed.take()?.sequence else 0), 0]) == []
      }
    }
  }

  // In the end, one poll collects all that's owed.
  for who in Who.all {
    edit reader = readers[Int(who)]
    _ = reader.start_poll(edit rig, who, "3c 02 06")
    while reader.unconfirmed is not none { reader.confirm(edit rig, who) }

    expect reader.owed == [] and reader.losses_heard == reader.losses
    expect reader.start_poll(edit rig, who, "3c 02 06").events == []
  }
}

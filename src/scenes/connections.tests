// Masters' connections: frames, addresses, which connection counts, and silence.
import cursor
import server/scenarios { close, wait, write_bytes }
import ../hex
import ../link { Address, Frame }
import ../main { with_instructor, with_server }
import ../master { Master, send, status_of, status_reply, status_request }
import ../requests { clear_restart, gate_1_to_5, gate_1_to_50, poll }
import ../samples
import ../scenario { Dnp3, Scenario }

// ## Frames and segments

test "a frame is answered, however TCP splits it" with scenarios {
  with_server(() => {
    request = status_request()
    for byte in request[..9] { expect send("a", [byte]) == [] }

    expect send("a", request[9..] + request) == status_reply() + status_reply()
  })
}

test "noise, damaged frames and other stations' frames are skipped" with scenarios {
  with_server(() => {
    var damaged = status_request()
    damaged[9] ^= 1
    expect send("a", damaged + hex.bytes("00 05 05 64") + status_request(to: 11)) == []
    expect send("a", status_request(from: 3)) == []
    expect send("a", status_request()) == status_reply()
  })
}

test "a frame that's cut short takes the requests behind it as its missing bytes" with scenarios {
  longest = Frame { control: 0xc4, destination: 10, source: 1, payload: List.filled(250, u8(0)) }
  read_all = "c0 01 3c 01 06"
  with_server(samples.still_lake(), () => {
    usual = Master {}.ask(read_all)
    expect usual.starts_with("c0 81 80 00 01 02") and Master {}.frames(read_all)[0].size == 18

    expect send("a", longest.encode()[..10]) == []
    for _ in 0..16 { expect Master {}.ask(read_all) == "" }

    expect Master {}.ask(read_all) == usual
  })
}

test "a request may come in several segments" with scenarios {
  with_server(() => {
    request = "c0 01" + " 1e 01 00 00 00".repeat(100)
    expect Master {}.frames(request).size == 3
    expect Master {}.ask(request) == "c0 81 80 00 1e 01 01 00 00 00 00 01 28 9a 01 00"
  })
}

test "segments aren't joined across masters or connections" with scenarios {
  with_server(() => {
    request = "c0 01" + " 1e 01 00 00 00".repeat(60)
    expect Master {}.send(Master {}.frames(request)[0]) == ""
    for other in [Master { address: 2 }, Master { connection: "b" }] {
      expect other.send(other.frames(request)[1]) == ""
    }

    expect Master {}.send(Master {}.frames(request)[1]).starts_with("c0 81 80 00 1e")
  })
}

// ## How a connection begins

test "a connection that doesn't begin as DNP3 is closed" with scenarios {
  with_server(() => {
    reply = write_bytes("a", concat(["hello\n", status_request()]), 5s)
    expect reply.bytes() == [] and reply.is_closed()
  })
}

type FirstMessage = link_reset | link_status | poll | select

fn still_lake_for(master: Master) -> Scenario {
  dnp3 = Dnp3 { outstation: master.outstation, masters: [master.address] }
  Scenario { ..samples.still_lake(), dnp3 }
}

fn expect_link_reply(master: Master, control: u8, answer: u8) {
  request = Frame { control, destination: master.outstation, source: master.address }
  reply = Frame { control: answer, destination: master.address, source: master.outstation }
  expect send(master.connection, request.encode()) == reply.encode()
}

// Checks that the master is answered, and can then open gate 1 halfway.
fn expect_to_be_served(master: Master, first: FirstMessage) {
  with_instructor(still_lake_for(master), () => {
    match first {
      :link_reset => expect_link_reply(master, 0xc0, 0x00)
      :link_status => expect_link_reply(master, 0xc9, 0x0b)
      :poll => { expect master.ask("c0 {poll}") == "c0 81 80 00" }
      :select => {}
    }

    for header in ["c1 03", "c2 04"] { expect status_of(header, gate_1_to_50, master) == "00" }
  })
}

// In a frame, these addresses are 21 12 a4 42, just where a STUN message has those bytes.
fn stun_lookalike() -> Master { Master { address: 17060, outstation: 4641 } }

test "master 17060 can talk to outstation 4641" with scenarios {
  expect_to_be_served(stun_lookalike(), each(FirstMessage.all))
}

test "a master's poll behind an HTTP request gets no reply" with scenarios {
  master = stun_lookalike()
  with_instructor(still_lake_for(master), () => {
    expect master.send(concat(["GET / HTTP/1.1\r\n\r\n", master.frames("c0 {poll}")[0]]))
      == "closed"
  })
}

// How a connection begins in the protocols that a web page can make a browser speak.
table Foreign | start: Str {
  http        | "47 45 54 20 2f 20 48 54 54 50 2f 31 2e 31 0d 0a 0d 0a"
  tls         | "16 03 01 02 00 01 00 01 fc 03 03"
  stun        | "00 01 00 00 21 12 a4 42 00 00 00 00 00 00 00 00 00 00 00 00"
}

type Addresses = drawn(outstation: Address, master: Address) | like(Foreign)

// Addresses that are like another protocol have its bytes at their own place in a frame.
fn Addresses.master(self) -> Master {
  match self {
    :drawn(outstation, address) => Master { outstation, address }
    :like(protocol) => {
      var input = cursor.new(hex.bytes(protocol.start)[4..])
      Master { outstation: input.le16(), address: input.le16() }
    }
  }
}

test "a listed master is served, whatever the addresses and however it begins" (
  addresses: Addresses,
  first: FirstMessage,
) with scenarios {
  master = addresses.master()
  if master.address != master.outstation { expect_to_be_served(master, first) }
}

type Preamble = noise(u8, List<u8>) | foreign(Foreign)

test "a connection that doesn't begin with 05 64 gets no reply, whatever follows" (
  preamble: Preamble,
) with scenarios {
  start: List<u8> = match preamble {
    :noise(first, rest) => [first] + rest
    :foreign(protocol) => hex.bytes(protocol.start)
  }

  if start.starts_with([0x05, 0x64]) { return }
  with_server(() => {
    expect Master {}.send(start + Master {}.frames("c0 {poll}")[0]) == "closed"
  })
}

// ## Older and newer connections

test "each master has its own session, which outlasts its connection" with scenarios {
  with_server(() => {
    expect Master {}.ask("c0 {clear_restart}") == "c0 81 00 00"
    expect Master { address: 2 }.ask("c0 15") == "c0 81 80 00"
    close("a")
    expect Master {}.ask("c1 15") == "c1 81 00 00"
  })
}

test "once a master uses a newer connection, its older one is refused" with scenarios {
  with_server(() => {
    older = Master { connection: "older" }
    newer = Master { connection: "newer" }
    expect older.ask("c0 15") == "c0 81 80 00"
    expect newer.ask("c0 15") == "c0 81 80 00"
    expect older.ask("c1 {clear_restart}") == "closed"
    expect newer.ask("c1 15") == "c1 81 80 00"
  })
}

test "an older connection is refused even if its first bytes were held up" with scenarios {
  with_server(() => {
    expect send("older", []) == []
    newer = Master { connection: "newer" }
    expect newer.ask("c0 15") == "c0 81 80 00"
    expect Master { connection: "older" }.ask("c0 03 {gate_1_to_5} 00") == "closed"
    expect newer.ask("c1 15") == "c1 81 80 00"
  })
}

type Line = a | b | c
type Traffic = nothing | half_a_start | link_status | request
type Steps = List<(Line, Traffic)> where it.size <= 50  // These end before any timeout.

test "a master's requests are answered unless it has used a connection that it opened later" (
  steps: Steps,
) with scenarios {
  with_server(() => {
    wire = Master {}.frames("c0 15")[0]
    var opened_at = Map<Line, Int>(), begun = Set<Line>(), newest_used = 0
    for now, (line, traffic) in steps {
      opened = copy opened_at.get_or_insert(line, now)

      // A connection that has begun a request can only finish it.
      sent = if begun.swap_remove(line) { 1 } else { 0 }
      match if sent > 0 { Traffic.request } else { traffic } {
        :nothing => { expect send(line.name, []) == [] }
        :half_a_start => { expect send(line.name, wire[..1]) == [] and begun.add(line) }
        :link_status => { expect send(line.name, status_request()) == status_reply() }
        :request => {
          reply = Master { connection: line.name }.send(wire[sent..])
          if opened >= newest_used {
            expect reply == "c0 81 80 00"
            newest_used = opened
          } else {
            expect reply == "closed"
            close(line.name)
            opened_at.swap_remove(line)
          }
        }
      }
    }
  })
}

// ## Silence

// Checks that the connection is still open a second before this much silence, and not a second
// after it.
fn expect_closed_after(silence: Duration) {
  wait(silence - 1s)
  expect not write_bytes("a", [], 100ms).is_closed()
  expect write_bytes("a", [], 2s).is_closed()
}

// A request that has a header and a body. The byte at `damaged_at` has a bit flipped.
fn long_frame(damaged_at: Size? = none) -> List<u8> {
  var wire = copy Master {}.frames("c0 15")[0]
  if damaged_at is some(at) { wire[at] ^= 1 }
  wire
}

test "a connection is closed after 10 minutes of silence between frames" with scenarios {
  last_heard = each([], status_request(), long_frame(), status_request(from: 3))
  with_server(() => {
    _ = send("a", last_heard)
    expect_closed_after(10m)
  })
}

test "a damaged frame or noise doesn't shorten those 10 minutes" with scenarios {
  damage = each(long_frame(damaged_at: 12), long_frame(damaged_at: 3), hex.bytes("00 05 00"))
  with_server(() => {
    expect send("a", status_request()) == status_reply()
    expect send("a", damage) == []
    expect_closed_after(10m)
  })
}

test "a connection is closed after 30 seconds of silence within a frame" with scenarios {
  earlier = each([], status_request(), long_frame(damaged_at: 12))
  size = each(1, 2, 10, 14)
  with_server(() => {
    _ = send("a", earlier + long_frame()[..size])
    expect_closed_after(30s)
  })
}

test "a master may poll every 10 minutes, and pause for 30 seconds after each byte" with scenarios {
  with_server(() => {
    expect send("a", status_request()) == status_reply()
    wait(10m - 1s)
    for byte in status_request()[..9] {
      expect send("a", [byte]) == []
      wait(29s)
    }

    expect send("a", status_request()[9..]) == status_reply()
  })
}

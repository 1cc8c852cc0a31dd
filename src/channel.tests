import ./hex

fn from_master(control: u8, payload: Str = "") -> Frame {
  Frame { control, destination: 10, source: 1, payload: hex.bytes(payload) }
}

fn reply(control: u8) -> List<u8> { Frame { control, destination: 1, source: 10 }.encode() }

test "confirmed data is refused until the link is reset, and a repeat is only acknowledged" {
  var channel = Channel(10, 1)
  expect channel.receive(from_master(0xf3, "c0 01")) == Received { reply: reply(0x01) }
  expect channel.receive(from_master(0xc0)) == Received { reply: reply(0x00) }

  expect channel.receive(from_master(0xf3, "c0 01")) == Received { reply: reply(0), fragment: [1] }
  expect channel.receive(from_master(0xf3, "c0 01")) == Received { reply: reply(0) }
  expect channel.receive(from_master(0xd2)) == Received { reply: reply(0) }
  expect channel.receive(from_master(0xf3, "c1 02")) == Received { reply: reply(0), fragment: [2] }
}

test "unconfirmed data needs no reset, and gets no reply from the link layer" {
  var channel = Channel(10, 1)
  expect channel.receive(from_master(0xc4, "40 01")) == Received {}
  expect channel.receive(from_master(0xc4, "81 02")) == Received { fragment: [1, 2] }
}

test "the link's status is given, and an unknown service is refused" {
  var channel = Channel(10, 1)
  expect channel.receive(from_master(0xc9)) == Received { reply: reply(0x0b) }
  expect channel.receive(from_master(0xc1)) == Received { reply: reply(0x0f) }
}

test "a frame with the wrong direction, role or count bits is ignored" {
  var channel = Channel(10, 1)
  expect channel.receive(from_master(each(0x44, 0x84, 0xd4, 0xc3), "c0 01")) == Received {}
}

test "a broadcast is ignored" {
  var channel = Channel(10, 1)
  broadcast = Frame { ..from_master(0xc4, "c0 01"), destination: each(0xfffd, 0xfffe, 0xffff) }
  expect channel.receive(broadcast) == Received {}
}

test "a fragment is sent as unconfirmed data" {
  var channel = Channel(10, 1)
  frame = Frame { control: 0x44, destination: 1, source: 10, payload: hex.bytes("c0 07") }
  expect channel.wrap([7]) == frame.encode()
}

// Plays a master in scenes, with requests and responses written in hex.
import server/scenarios { write_bytes }
import ./hex
import ./link { Frame }
import ./transport { Reassembler, Segmenter }

pub data Master { connection: Text = "a", address: u16 = 1, outstation: u16 = 10 }

pub fn Master.frames(self, request: Str) -> List<List<u8>> {
  Segmenter().split(hex.bytes(request)).map(payload => {
    Frame { control: 0xc4, destination: @outstation, source: @address, payload }.encode()
  })
}

// Returns the response, or "" if there's none. This takes 100 ms, or a little more.
pub fn Master.ask(self, request: Str) -> Text {
  var wire = List<u8>()
  for frame in @frames(request) { wire.extend(frame) }

  @send(wire)
}

pub fn Master.send(self, wire: [u8]) -> Text {
  reply = write_bytes(@connection, wire, 100ms)
  input = reply.bytes()
  var reassembler = Reassembler(), responses = List<Text>(), at = 0
  while at < input.size {
    :frame(frame, size) = link.scan(input[at..]) else panic("the server sent a bad frame")
    expect frame.control == 0x44 and frame.destination == @address and frame.source == @outstation
    if reassembler.receive(frame.payload) is some(fragment) { responses.push(hex.text(fragment)) }
    at += size
  }

  if reply.is_closed() { responses.push("closed") }
  responses.join(", ")
}

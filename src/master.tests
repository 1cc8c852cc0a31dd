// Plays a master in scenes, with requests and responses written in hex.
import cursor
import server/scenarios { write_bytes }
import ./hex
import ./link { Frame }
import ./transport { Reassembler, Segmenter }

pub data Master { connection: Text = "a", address: u16 = 1, outstation: u16 = 10 }

pub fn second_master() -> Master { Master { connection: "b", address: 2 } }

pub fn third_master() -> Master { Master { connection: "c", address: 3 } }

pub fn Master.frames(self, request: Str) -> List<List<u8>> {
  Segmenter().split(hex.bytes(request)).map(payload => {
    Frame { control: 0xc4, destination: @outstation, source: @address, payload }.encode()
  })
}

// Returns the response, or "" if there's none. This takes 100 ms, or a little more.
pub fn Master.ask(self, request: Str) -> Text {
  var wire = List<u8>()
  for frame in @frames(request) { wire.extend(frame) }

  @send(wire)
}

pub fn Master.send(self, wire: [u8]) -> Text {
  reply = write_bytes(@connection, wire, 100ms)
  input = reply.bytes()
  var reassembler = Reassembler(), responses = List<Text>(), at = 0
  while at < input.size {
    :frame(frame, size) = link.scan(input[at..]) else panic("the server sent a bad frame")
    expect frame.control == 0x44 and frame.destination == @address and frame.source == @outstation
    if reassembler.receive(frame.payload) is some(fragment) { responses.push(hex.text(fragment)) }
    at += size
  }

  if reply.is_closed() { responses.push("closed") }
  responses.join(", ")
}

// Sends a select or an operate, checks that it's echoed, and returns its status.
pub fn status_of(header: Str, control: Str, master: Master = Master {}) -> Text {
  reply = master.ask("{header} {control} 00")
  expect reply[..5] == "{header[..2]} 81" and reply[12..reply.size - 3] == control
  reply.last_bytes(2)
}

// Reads an analog input as master 1.
pub fn gauge(index: u8) -> u32 {
  range = hex.text([index, index])
  hex.bytes(Master {}.ask("c0 01 1e 01 00 {range}")).le32(12) else panic("there's no such input")
}

pub const all_classes = "3c 02 06 3c 03 06 3c 04 06"

// Polls, and lists the events and any overflow, as in "analog 1 = 1000, binary 23 = 1, overflow".
pub fn poll_for(classes: Str, sequence: Int, master: Master = Master {}) -> Text {
  response = hex.bytes(master.ask("c{sequence} 01 {classes}"))
  var input = cursor.new(response[4..]), seen = List<Text>()
  while not input.is_at_end() {
    header = hex.text(input.bytes(3))
    expect header is "02 02 28" | "20 03 28"
    for _ in 0..input.le16() {
      (index, flags) = (input.le16(), input.u8())
      is_binary = header == "02 02 28"
      seen.push(
        if is_binary { "binary {index} = {flags >> 7}" } else { "analog {index} = {input.le32()}" }
      )
      _ = input.bytes(6)
    }
  }

  if (response[3] & 0x08) != 0 { seen.push("overflow") }
  seen.join(", ")
}

// Collects and confirms all of master 1's events.
pub fn drain_events() -> List<Text> {
  var seen = List<Text>()
  loop {
    batch = poll_for(all_classes, 0)
    if batch.is_empty() { return seen }
    for event in batch.split_text(", ") { seen.push(event) }
    _ = Master {}.ask("c0 00")
  }
}

// ## Below the application layer

// Sends bytes on the named connection, which stays open, and returns what arrives.
pub fn send(connection: Str, bytes: [u8]) -> List<u8> {
  write_bytes(connection, bytes, 200ms).bytes()
}

pub fn status_request(to: u16 = 10, from: u16 = 1) -> List<u8> {
  Frame { control: 0xc9, destination: to, source: from }.encode()
}

pub fn status_reply() -> List<u8> { Frame { control: 0x0b, destination: 1, source: 10 }.encode() }

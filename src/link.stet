// DNP3's data link layer: the frames on the wire.
//
// A frame is 05 64, a length, a control byte, two addresses and a CRC. Its payload follows in
// blocks of 16 bytes, each with a CRC of its own.
must not panic

import crc

pub const start: [u8] = [0x05, 0x64]
pub const max_payload_size = 250

const header_size = 8
const block_size = 16
const crc_size = 2
const length_without_payload = 5  // The length byte counts the control byte and both addresses.
const dnp_crc = crc.Crc.of(0xa6bc)

// The addresses from 0xfff0 up are for broadcasts and other special uses.
pub type Address = u16 where it < 0xfff0

pub type Payload = List<u8> where it.size <= max_payload_size
pub data Frame { control: u8, destination: u16, source: u16, payload: Payload = [] }

// What's at the front of the input. `size` is how many bytes of the input it takes up.
pub type Scan = incomplete | damaged(size: Size) | frame(frame: Frame, size: Size)

fn checksum(bytes: [u8]) -> u16 { ~u16.wrap(dnp_crc.update_raw(0, bytes)) }

fn put_block(edit out: List<u8>, block: [u8]) {
  out.extend(block)
  out.put_le16(checksum(block))
}

// Returns a block without its CRC, or none if the CRC is wrong.
fn checked_block(block: [u8]) -> [u8]? {
  contents = try block.slice(0, block.size - crc_size)
  if block.le16(contents.size) == checksum(contents) { contents } else { none }
}

spec fn contents_of(block: [u8]) -> [u8] { block[..max(block.size - 2, 0)] }

// Whether a block ends with the CRC of the rest of it.
spec fn is_intact(block: [u8]) -> Bool {
  2 <= block.size <= 18 and little_endian(block[block.size - 2..]) == checksum(contents_of(block))
}

spec fn carries(body: [u8], payload: [u8]) -> Bool {
  blocks = body.chunks(18).remaining()
  payload == blocks.flat_map(block => contents_of(block))
    and every block in blocks { is_intact(block) }
}

// Whether these bytes are this frame, with every CRC right.
spec fn spells(wire: [u8], frame: Frame) -> Bool {
  10 <= wire.size <= 292
    and is_intact(wire[..10])
    and wire[..2] == [0x05, 0x64]
    and wire[2] == 5 + frame.payload.size
    and wire[3] == frame.control
    and little_endian(wire[4..6]) == frame.destination
    and little_endian(wire[6..8]) == frame.source
    and carries(wire[10..], frame.payload)
}

fn checked_payload(body: [u8], size: Size) -> List<u8>? {
  claim if result is some(payload) { payload.size == size and carries(body, payload) }

  var payload = List<u8>()
  for block in body.chunks(block_size + crc_size) { payload.extend(try checked_block(block)) }

  if payload.size == size { payload } else { none }
}

pub fn Frame.encode(self) -> List<u8> {
  var header = copy start
  header.push(u8(length_without_payload + @payload.size))
  header.push(@control)
  header.put_le16(@destination)
  header.put_le16(@source)

  var out = List<u8>()
  put_block(edit out, header)
  for block in @payload.chunks(block_size) { put_block(edit out, block) }

  out
}

pub fn scan(input: [u8]) -> Scan {
  // The reader always gets further, and never past what has arrived.
  claim if result is :damaged(size) { 1 <= size <= input.size }
  claim if result is :frame(_, size) { 1 <= size <= input.size }

  // A damaged frame is never taken for a frame, unless its CRCs are right by chance.
  claim if result is :frame(frame, size) { spells(input[..size], frame) }

  // Noise is known at once, so that it isn't taken for a frame whose sender has stalled.
  if not start.starts_with(input.first_items(start.size)) { return :damaged(1) }

  body_start = header_size + crc_size
  if input.size < body_start { return :incomplete }

  // A damaged header's length can't be trusted, so the next frame may begin at any byte.
  header = checked_block(input[..body_start]) else return :damaged(1)
  payload_size = Size.of(Int(header[2]) - length_without_payload) else return :damaged(1)

  size = body_start + payload_size + crc_size * payload_size.ceil_div(block_size)
  if input.size < size { return :incomplete }

  payload = checked_payload(input[body_start..size], payload_size) else return :damaged(size)
  destination = u16(header[4]) | (u16(header[5]) << 8)
  source = u16(header[6]) | (u16(header[7]) << 8)
  :frame(Frame { control: header[3], destination, source, payload }, size)
}

import ./hex

// This is the check value that catalogs of CRCs give for CRC-16/DNP.
expect checksum("123456789") == 0xea82

test "a well-known reset frame is read and written" {
  wire = hex.bytes("05 64 05 c0 01 00 00 04 e9 21")
  frame = Frame { control: 0xc0, destination: 1, source: 1024 }
  expect frame.encode() == wire
  expect scan(wire) == :frame(frame, 10)
}

fn frame_of_size(size: Int) -> Frame {
  payload = List.filled_by(size, i => u8.wrap(i * 7))
  Frame { control: 0xc4, destination: 10, source: 1, payload }
}

expect frame_of_size(max_payload_size).encode().size == 292

test "a frame reads back, whatever follows it" (frame: Frame, rest: List<u8>) {
  wire = frame.encode()
  expect scan(wire + rest) == :frame(frame, wire.size)
}

test "a frame of any size is incomplete until its last byte" {
  frame = frame_of_size(each(0..=max_payload_size))
  wire = frame.encode()
  for size in 0..wire.size { expect scan(wire[..size]) == :incomplete }

  expect scan(wire) == :frame(frame, wire.size)
}

test "any flipped bit is noticed" {
  var wire = frame_of_size(20).encode()
  at = each(0..wire.size)
  wire[at] ^= u8(1) << each(0..8)
  expect scan(wire) == :damaged(if at < 10 { 1 } else { wire.size })
}

test "a length that's too small for the header is damage" {
  var wire = List<u8>()
  put_block(edit wire, hex.bytes("05 64 04 c4 0a 00 01 00"))
  expect scan(wire) == :damaged(1)
}

test "noise is damage however short it is, unless a frame could begin with it" {
  expect scan(hex.bytes(each("00", "64", "05 05", "05 00 64"))) == :damaged(1)
  expect scan(hex.bytes(each("", "05", "05 64"))) == :incomplete
}

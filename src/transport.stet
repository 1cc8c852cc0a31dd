// DNP3's transport function, which carries an application fragment in one or more segments.
//
// A segment is a link frame's payload. Its first byte has a sequence number, and says whether it's
// the fragment's first segment, its final one or both.
must not panic

import ./link

pub const max_fragment_size = 2048

const final_bit: u8 = 0x80
const first_bit: u8 = 0x40
const sequence_mask: u8 = 0x3f

fn following(sequence: u8) -> u8 { (sequence +% 1) & sequence_mask }

// A fragment that has begun to arrive.
data Partial { bytes: List<u8>, last_segment: link.Payload } where bytes.size <= max_fragment_size

pub type Reassembler { partial: Partial? = none }

pub fn Reassembler.new() -> Reassembler { Reassembler {} }

// Returns the fragment that this segment completes. A gap discards the whole fragment.
pub fn Reassembler.receive(edit self, segment: link.Payload) -> List<u8>? {
  claim if result is some(fragment) { fragment.size <= max_fragment_size }

  header = try segment.first()
  var bytes = List<u8>()
  if (header & first_bit) == 0 {
    if @partial is some(partial) and partial.last_segment == segment { return none }
    partial = try @partial.take()
    if (header & sequence_mask) != following(try partial.last_segment.first()) { return none }
    bytes = partial.bytes
  }

  @partial = none
  bytes.extend(segment[1..])
  if bytes.size > max_fragment_size { return none }
  if (header & final_bit) != 0 { return bytes }
  @partial = Partial { bytes, last_segment: segment }
  none
}

pub type Segmenter { sequence: u8 = 0 }

pub fn Segmenter.new() -> Segmenter { Segmenter {} }

pub fn Segmenter.split(edit self, fragment: [u8]) -> List<link.Payload> {
  require fragment.size <= max_fragment_size

  var segments = List<link.Payload>(), at = 0
  while at < fragment.size {
    end = min(at + link.max_payload_size - 1, fragment.size)
    var header = @sequence
    if at == 0 { header |= first_bit }
    if end == fragment.size { header |= final_bit }

    var segment: List<u8> = [header]
    segment.extend(fragment[at..end])
    segments.push(segment)
    @sequence = following(@sequence)
    at = end
  }

  segments
}

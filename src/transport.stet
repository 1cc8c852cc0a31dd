// DNP3's transport function, which carries an application fragment in one or more segments.
//
// A segment is a link frame's payload. Its first byte has a sequence number, and says whether it's
// the fragment's first segment, its final one or both.
must not panic

import ./link

pub const max_fragment_size = 2048

const final_bit: u8 = 0x80
const first_bit: u8 = 0x40
const sequence_mask: u8 = 0x3f

fn following(sequence: u8) -> u8 { (sequence +% 1) & sequence_mask }

// ## What an unbroken run of segments is
//
// The claims read a segment's header for themselves, and share no constant with the code.

spec fn header_of(segment: [u8]) -> Int { Int(segment.first() else 0) }
spec fn is_final(segment: [u8]) -> Bool { header_of(segment) >= 128 }
spec fn is_first(segment: [u8]) -> Bool { header_of(segment) % 128 >= 64 }

spec fn data_of(segment: [u8]) -> [u8] {
  if segment.is_empty() { [] } else { segment[1..] }
}

spec fn follows(segment: [u8], previous: [u8]) -> Bool {
  not segment.is_empty()
    and not is_first(segment)
    and not is_final(previous)
    and header_of(segment) % 64 == (header_of(previous) + 1) % 64
}

spec fn is_run(segments: [link.Payload]) -> Bool {
  segments.size > 0
    and is_first(segments[0])
    and every i in 1..segments.size { follows(segments[i], segments[i - 1]) }
}

spec fn joined(segments: [link.Payload]) -> [u8] { segments.flat_map(it => data_of(it)) }

// ## Receiving

// A fragment that has begun to arrive.
data Partial { bytes: List<u8>, last_segment: link.Payload } where bytes.size <= max_fragment_size

pub type Reassembler {
  partial: Partial? = none,
  // Every segment since the latest first one, apart from empty ones and immediate repeats.
  heard: ProofOnly<List<link.Payload>> = proof_only([]),
}
  claim match @partial {
    some(partial) => is_unfinished(@heard)
      and partial.bytes == joined(@heard)
      and @heard.last() == partial.last_segment
    none => not is_unfinished(@heard)
  }

spec fn is_unfinished(segments: [link.Payload]) -> Bool {
  is_run(segments) and not is_final(segments[segments.size - 1]) and joined(segments).size <= 2048
}

spec fn is_whole(segments: [link.Payload]) -> Bool {
  is_run(segments) and is_final(segments[segments.size - 1]) and joined(segments).size <= 2048
}

spec fn is_ignored(segment: link.Payload, heard: [link.Payload]) -> Bool {
  segment.is_empty() or (not is_first(segment) and heard.last() == segment)
}

spec fn after_hearing(segment: link.Payload, heard: [link.Payload]) -> [link.Payload] {
  if is_ignored(segment, heard) { return heard }
  if is_first(segment) { [segment] } else { heard + [segment] }
}

pub fn Reassembler.new() -> Reassembler { Reassembler {} }

// Whether this reassembler has heard one more segment, and `fragment` is what that completed.
// There's one just when the segment ends an unbroken run, and it's all of that run's data.
pub spec fn Reassembler.has_received(
  self,
  before: Reassembler,
  segment: link.Payload,
  fragment: List<u8>?,
) -> Bool {
  is_complete = is_whole(@heard) and not is_ignored(segment, before.heard)
  @heard == after_hearing(segment, before.heard) and match fragment {
    some(bytes) => is_complete and bytes == joined(@heard)
    none => not is_complete
  }
}

// Returns the fragment that this segment completes. A gap discards the whole fragment.
pub fn Reassembler.receive(edit self, segment: link.Payload) -> List<u8>? {
  claim if result is some(fragment) { fragment.size <= max_fragment_size }
  claim @has_received(old self, segment, result)

  @heard = proof_only(after_hearing(segment, @heard))
  header = try segment.first()
  var bytes = List<u8>()
  if (header & first_bit) == 0 {
    if @partial is some(partial) and partial.last_segment == segment { return none }
    partial = try @partial.take()
    if (header & sequence_mask) != following(try partial.last_segment.first()) { return none }
    bytes = partial.bytes
  }

  @partial = none
  bytes.extend(segment[1..])
  if bytes.size > max_fragment_size { return none }
  if (header & final_bit) != 0 { return bytes }
  @partial = Partial { bytes, last_segment: segment }
  none
}

// ## Sending

pub type Segmenter { sequence: u8 = 0 }

pub fn Segmenter.new() -> Segmenter { Segmenter {} }

pub fn Segmenter.split(edit self, fragment: [u8]) -> List<link.Payload> {
  require fragment.size <= max_fragment_size

  var segments = List<link.Payload>(), at = 0
  while at < fragment.size {
    end = min(at + link.max_payload_size - 1, fragment.size)
    var header = @sequence
    if at == 0 { header |= first_bit }
    if end == fragment.size { header |= final_bit }

    var segment: List<u8> = [header]
    segment.extend(fragment[at..end])
    segments.push(segment)
    @sequence = following(@sequence)
    at = end
  }

  segments
}

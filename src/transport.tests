import ./hex

// Returns the fragments that these segments complete.
fn reassemble(segments: [Str]) -> List<Text> {
  var reassembler = Reassembler(), fragments = List<Text>()
  for segment in segments {
    if reassembler.receive(hex.bytes(segment)) is some(bytes) { fragments.push(hex.text(bytes)) }
  }

  fragments
}

expect reassemble(["c5 01 02"]) == ["01 02"]

test "sequence numbers wrap from 63 to 0" {
  expect reassemble(["7e 01", "3f 02", "80 03"]) == ["01 02 03"]
}

test "a gap discards the fragment, even if the missing segment comes later" {
  expect reassemble(["40 01", "02 03", "01 02", "82 03", "c9 04"]) == ["04"]
}

test "a repeated segment is only added once" {
  expect reassemble(["40 01", "01 02", "01 02", "82 03", "82 03"]) == ["01 02 03"]
}

test "a different segment with the same number discards the fragment" {
  expect reassemble(["40 01", "01 02", "01 ff", "82 03"]) == []
}

test "a first segment starts again" {
  expect reassemble(["40 01", "47 02", "88 03"]) == ["02 03"]
  expect reassemble(["40 01", "c7 02", "81 03"]) == ["02"]
}

expect reassemble(["", "01 01", "82 02"]) == []

test "fragments of every size arrive whole, up to the limit" {
  var segmenter = Segmenter(), reassembler = Reassembler()
  for size in 1..=max_fragment_size {
    fragment = List.filled_by(size, i => u8.wrap(i + size))
    var received = List<List<u8>>()
    for segment in segmenter.split(fragment) {
      if reassembler.receive(segment) is some(bytes) { received.push(bytes) }
    }

    expect received == [fragment]
  }
}

test "a fragment over the limit is discarded" {
  var reassembler = Reassembler()
  for segment in Segmenter().split(List.filled(max_fragment_size, u8(0))) {
    var unfinished = copy segment
    unfinished[0] &= ~final_bit
    expect reassembler.receive(unfinished) is none
  }

  expect reassembler.receive(hex.bytes("89 00")) is none
  expect reassembler.receive(hex.bytes("c0 01")) == hex.bytes("01")
}

test "if any one segment is lost, nothing of its fragment arrives, and the next fragment does" {
  var segments: List<Str> = ["7e 01", "3f 02", "00 03", "81 04", "42 05", "83 06"]
  segments.remove(each(0..4))
  expect reassemble(segments) == ["05 06"]
}

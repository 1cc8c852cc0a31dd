// The link and transport state between the outstation and one master, on one connection. It turns
// the master's frames into application fragments, and the outstation's fragments into frames.
must not panic

import ./link { Address, Frame }
import ./transport { Reassembler, Segmenter }

// The bits of a frame's control byte. A primary frame starts an exchange, and a secondary one
// answers.
const from_master_bit: u8 = 0x80
const primary_bit: u8 = 0x40
const count_bit: u8 = 0x20
const count_is_valid_bit: u8 = 0x10
const function_mask: u8 = 0x0f

table Service      | code: u8 | is_counted: Bool {
  reset_link       | 0        | false
  test_link        | 2        | true
  confirmed_data   | 3        | true
  unconfirmed_data | 4        | false
  request_status   | 9        | false
}

table Answer    | code: u8 {
  ack           | 0
  nack          | 1
  status        | 11
  not_supported | 15
}

pub type Channel {
  outstation: Address,
  master: Address,
  // The next counted frame's count bit, once the link has been reset.
  expected_count: Bool? = none,
  reassembler: Reassembler = Reassembler(),
  segmenter: Segmenter = Segmenter(),
}

// What a frame led to: the link layer's own reply, and the fragment that it completed.
pub data Received { reply: List<u8> = [], fragment: List<u8>? = none }

pub fn Channel.new(outstation: Address, master: Address) -> Channel {
  Channel { outstation, master }
}

pub fn Channel.receive(edit self, frame: Frame) -> Received {
  // A frame between any other two stations is neither answered nor passed on.
  claim if frame.destination != old @outstation or frame.source != old @master {
    result.reply.is_empty() and result.fragment is none and identical(self, old self)
  }

  // A fragment only comes from the reassembler, which only hears the payloads of data frames. Their
  // control bytes are these, in which 0x20 is the count bit.
  claim (result.fragment is none and identical(@reassembler, old @reassembler))
    or (frame.control is 0xc4 | 0xe4 | 0xd3 | 0xf3
      and @reassembler.has_received(old @reassembler, frame.payload, result.fragment))

  // It hears all of the master's unconfirmed data.
  claim if frame.destination == @outstation and frame.source == @master and frame.control == 0xc4 {
    @reassembler.has_received(old @reassembler, frame.payload, result.fragment)
  }

  if frame.destination != @outstation or frame.source != @master { return Received {} }
  if (frame.control & from_master_bit) == 0 or (frame.control & primary_bit) == 0 {
    return Received {}
  }

  service = Service.all.first_where(it => it.code == (frame.control & function_mask))
    else return Received { reply: @answer(:not_supported) }
  if service.is_counted != ((frame.control & count_is_valid_bit) != 0) { return Received {} }

  match service {
    :reset_link => {
      @expected_count = true
      Received { reply: @answer(:ack) }
    }
    :request_status => Received { reply: @answer(:status) }
    :unconfirmed_data => Received { fragment: @reassembler.receive(frame.payload) }
    :test_link | :confirmed_data => {
      expected = @expected_count else return Received { reply: @answer(:nack) }

      // The master repeats a frame, with the same count bit, if it missed the acknowledgment.
      if expected != ((frame.control & count_bit) != 0) { return Received { reply: @answer(:ack) } }
      @expected_count = not expected
      fragment = if service is :confirmed_data { @reassembler.receive(frame.payload) } else { none }
      Received { reply: @answer(:ack), fragment }
    }
  }
}

// Returns the frames that carry a fragment to the master.
pub fn Channel.wrap(edit self, fragment: [u8]) -> List<u8> {
  require fragment.size <= transport.max_fragment_size

  control = primary_bit | Service.unconfirmed_data.code
  var wire = List<u8>()
  for payload in @segmenter.split(fragment) {
    wire.extend(Frame { control, destination: @master, source: @outstation, payload }.encode())
  }

  wire
}

fn Channel.answer(self, answer: Answer) -> List<u8> {
  Frame { control: answer.code, destination: @master, source: @outstation }.encode()
}

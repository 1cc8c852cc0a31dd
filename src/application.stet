// DNP3's application layer: the headers of requests, of responses and of the objects in them.
must not panic

import cursor { Cursor }
import ./transport

const first_bit: u8 = 0x80
const final_bit: u8 = 0x40
const confirm_bit: u8 = 0x20
const unsolicited_bit: u8 = 0x10
const sequence_mask: u8 = 0x0f

const response_function: u8 = 0x81
const response_header_size = 4
pub const max_objects_size = transport.max_fragment_size - response_header_size

pub type Sequence = u8 where it < 16

pub fn following(sequence: Sequence) -> Sequence { (sequence + 1) % 16 }

// ## Requests

pub type Function =
  | confirm
  | read
  | write
  | select
  | operate
  | direct_operate
  | disable_unsolicited
  | unanswered  // one that DNP3 never answers, such as a direct operate with no response
  | unsupported

table function_with(code: u8) -> Function {
  0                                     => :confirm
  1                                     => :read
  2                                     => :write
  3                                     => :select
  4                                     => :operate
  5                                     => :direct_operate
  21                                    => :disable_unsolicited
  6 or 8 or 10 or 12 or 33 or 129..=131 => :unanswered
  else                                  => :unsupported
}

pub data Request { sequence: Sequence, function: Function, objects: List<u8> = [] }

// Returns none for a fragment that should be ignored. A request has to fit in one fragment, and
// nothing unsolicited is ever sent, so there's nothing of that kind to confirm.
pub fn parse_request(fragment: [u8]) -> Request? {
  claim (result is not none) == (fragment.size >= 2 and fragment[0] / 16 is 0xc | 0xe)
  claim if result is some(request) {
    request.sequence == fragment[0] % 16
      and request.objects == fragment[2..]
      and (request.function is :confirm) == (fragment[1] == 0)
      and (request.function is :select) == (fragment[1] == 3)
      and (request.function is :operate) == (fragment[1] == 4)
  }

  [control, code, ..] = fragment else return none
  if (control & (first_bit | final_bit | unsolicited_bit)) != (first_bit | final_bit) {
    return none
  }

  Request {
    sequence: control & sequence_mask,
    function: function_with(code),
    objects: fragment[2..],
  }
}

// Why a request was refused, with its bit in the response's second byte of indications.
pub table Problem      | bit: u8 {
  unsupported_function | 0x01
  unknown_object       | 0x02
  bad_parameter        | 0x04
}

// Which objects a header is about. With `indexed`, each object follows an index of its own.
pub type Range =
  | all
  | between(first: u16, last: u16)
  | at_most(count: u16)
  | indexed(count: u16, is_wide: Bool)

pub data Header { group: u8, variation: u8, range: Range }

pub fn read_header(edit input: Cursor) -> Header fails Problem {
  {
    group = input.u8()
    variation = input.u8()
    range: Range = match input.u8() {
      0x00 => :between(input.u8(), input.u8())
      0x01 => :between(input.le16(), input.le16())
      0x06 => :all
      0x07 => :at_most(input.u8())
      0x08 => :at_most(input.le16())
      0x17 => :indexed(input.u8(), false)
      0x28 => :indexed(input.le16(), true)
      else => fail Problem.bad_parameter
    }

    if range is :between(first, last) and first > last { fail Problem.bad_parameter }
    Header { group, variation, range }
  } catch cursor.Error(_) {
    fail Problem.bad_parameter
  }
}

// ## Responses

pub type Objects = List<u8> where it.size <= max_objects_size

// One fragment of a response, apart from the indications.
pub data Reply {
  sequence: Sequence,
  objects: Objects = [],
  problem: Problem? = none,
  is_first: Bool = true,
  is_final: Bool = true,
  needs_confirm: Bool = false,
}

// The "internal indications", which every response has.
pub data Indications {
  has_restarted: Bool = false,
  has_overflowed: Bool = false,
  has_events: [Bool; 3] = [false; 3],  // for classes 1 to 3
}

pub data Response { reply: Reply, indications: Indications }

pub fn bit_if(condition: Bool, bit: u8) -> u8 {
  if condition { bit } else { 0 }
}

pub fn Response.encode(self) -> List<u8> {
  claim result.size <= transport.max_fragment_size

  // The objects, the sequence number, the wish for a confirmation and an overflow all go out.
  claim result.size >= 4 and result[4..] == @reply.objects and result[0] % 16 == @reply.sequence
  claim ((result[0] & 0x20) != 0) == @reply.needs_confirm
  claim ((result[3] & 0x08) != 0) == @indications.has_overflowed

  control = bit_if(@reply.is_first, first_bit)
    | bit_if(@reply.is_final, final_bit)
    | bit_if(@reply.needs_confirm, confirm_bit)
    | @reply.sequence
  state = bit_if(@indications.has_restarted, 0x80)
    | bit_if(@indications.has_events[0], 0x02)
    | bit_if(@indications.has_events[1], 0x04)
    | bit_if(@indications.has_events[2], 0x08)
  trouble = (@reply.problem?.bit else 0) | bit_if(@indications.has_overflowed, 0x08)

  var fragment: List<u8> = [control, response_function, state, trouble]
  fragment.extend(@reply.objects)
  fragment
}

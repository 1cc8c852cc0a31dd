import ./hex

expect parse_request(hex.bytes("c7 01 3c 01 06"))
  == Request { sequence: 7, function: :read, objects: hex.bytes("3c 01 06") }

test "a fragment that's too short, is one of several or is unsolicited is ignored" {
  expect parse_request(hex.bytes(each("", "c0", "80 01", "40 01", "00 01", "d0 00"))) is none
}

fn header(text: Str) -> Header {
  bytes = hex.bytes(text)
  var input = cursor.new(bytes)
  read_header(edit input)
}

expect header("1e 01 00 02 05") == Header { group: 30, variation: 1, range: :between(2, 5) }
expect header("1e 00 01 02 01 05 01").range == :between(258, 261)
expect header("3c 02 07 09").range == :at_most(9)
expect header("3c 02 08 00 01").range == :at_most(256)
expect header("0c 01 17 02").range == :indexed(2, false)
expect header("0c 01 28 02 00").range == :indexed(2, true)

test "a header that's cut short, backward or of an unknown form is refused" {
  expect header(
    each("1e", "1e 01", "1e 01 01 00 00 05", "1e 01 00 05 02", "1e 01 5b 01")
  ) fails :bad_parameter
}

test "a response's header" {
  reply = Reply { sequence: 3, problem: :unknown_object, is_final: false, needs_confirm: true }
  response = Response { reply, indications: Indications { has_restarted: true } }
  expect hex.text(response.encode()) == "a3 81 80 02"
}

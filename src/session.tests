import ./hex

// Returns the response in hex, or "" if there's none.
fn Session.ask(edit self, fragment: Str) -> Text {
  request = application.parse_request(hex.bytes(fragment)) else panic("that isn't a request")
  hex.text((@handle(request) else return "").encode())
}

test "a restart is indicated until the master clears it" {
  var session = Session()
  expect session.ask("c0 15 3c 02 06") == "c0 81 80 00"
  expect session.ask("c1 02 50 01 00 07 07 01") == "c1 81 80 04"
  expect session.ask("c2 02 50 01 00 04 04 00") == "c2 81 80 04"
  expect session.ask("c3 02 50 01 00 07 07 00") == "c3 81 00 00"
}

test "what's left out is refused: restarts, unsolicited responses, authentication and the time" {
  var session = Session()
  expect session.ask(each("c0 0d", "c0 14 3c 02 06", "c0 20")) == "c0 81 80 01"
  expect session.ask("c1 02 32 01 07 01 00 00 00 00 00 00") == "c1 81 80 02"
}

test "a confirmation, a response or a request for no response isn't answered" {
  var session = Session()
  expect session.ask(each("c0 00", "c0 06", "c0 81 00 00")) == ""
}

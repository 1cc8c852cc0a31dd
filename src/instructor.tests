// Plays an instructor at the console, in scenes.
import server/scenarios { connect_to, write_bytes }
import ./seconds { Seconds }

pub const token = "0123456789abcdef0123456789abcdef"
pub const console_port = 9000

// Sends text on the named connection, which stays open, and returns what arrives.
pub fn type_on(connection: Str, text: Str) -> Text {
  write_bytes(connection, text, 200ms).bytes().utf8_lossy()
}

pub fn type_line(line: Str) -> Text { type_on("instructor", "{line}\n") }

// Gives commands whose whole reply should be `ok`.
pub fn instruct(lines: [Str]) {
  for line in lines { expect type_line(line) == "ok\n" }
}

// Returns a reply's lines before its `ok`, however long it takes.
pub fn answer_to(command: Str) -> List<Text> {
  reply = write_bytes("instructor", "{command}\n", 1m).bytes().utf8_lossy()
  (reply.strip_suffix("ok\n") else panic("that was refused")).lines().map(line => "{line}")
}

pub fn status_line(start: Str) -> Text {
  type_line("status").lines().first_where(it => it.starts_with(start)) else panic("no such line")
}

pub fn clock_line() -> Text { status_line("clock ") }

pub fn exercise_time() -> Duration {
  seconds = Seconds.read(clock_line().words().list()[1]) else panic("that isn't a time")
  seconds.duration()
}

// A second instructor begins this, on the connection "colleague".
pub fn begin_long_advance() {
  connect_to("colleague", console_port)
  expect type_on("colleague", "{token}\nadvance 86400\n") == "ok\n"
}

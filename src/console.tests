table Space      | text: Str {
  space          | " "
  tab            | "\t"
  return_key     | "\r"
  vertical_tab   | "\u{b}"
  no_break_space | "\u{a0}"
}

table Word | text: Str {
  pause    | "pause"
  status   | "status"
  mistake  | "pause now"
}

type Line = blank(List<Space>) | command(word: Word, is_padded: Bool)

fn Line.text(self) -> Text {
  match self {
    :blank(spaces) => spaces.map(space => space.text).join("")
    :command(word, is_padded) => if is_padded { " {word.text}\t\r" } else { word.text }
  }
}

test "the next line to look at is the first whole line with more than white space on it" (
  lines: List<Line>,
  unfinished: Line,
) {
  input = lines.map(line => "{line.text()}\n").join("") + unfinished.text()
  commands = lines.filter_map(line => if line is :command(word, _) { some(word) } else { none })
  expect next_line(input) == commands.first().map(word => "{word.text}")
}

expect shortened("abcdef", 6) == "abcdef" and shortened("abcdef", 5) == "ab…ef"
expect shortened("abcdef", 2) == "a…" and shortened("abcdef", 1) == "…" and shortened("a", 0) == ""
expect shortened("一二三四五", 7) == "一…四五"
expect shortened("🇫🇷🇩🇪🇮🇹", 5) == "🇫🇷…🇮🇹"
expect shortened("e\u{301}".repeat(4), 3) == "e\u{301}…e\u{301}"

// Some of these join up with their neighbors, and a run of jamo is one grapheme of any width.
table Piece | spelling: Str {
  letter    | "a"
  dot       | "."
  space     | " "
  tab       | "\t"
  control   | "\x1b"
  separator | "\u{2028}"
  wide      | "界"
  accent    | "\u{301}"
  jamo      | "\u{1100}"
  emoji     | "👩"
  joiner    | "\u{200d}"
  selector  | "\u{fe0f}"
  half_flag | "\u{1f1eb}"
}

type Columns = Int where 2 <= it <= 20

test "a shortened name always fits, and one that fits is left alone" (
  pieces: List<Piece>,
  columns: Columns,
) {
  name = pieces.map(piece => piece.spelling).join("")
  short = shortened(name, columns)
  expect tui.display_width(short) <= columns
  expect if tui.display_width(name) <= columns { short == name } else { short.contains("…") }
}

expect wrapped("ab  c界d", 3) == ["ab ", " c", "界d"]
expect wrapped("ab🇫🇷", 3) == ["ab", "🇫🇷"]

test "wrapping loses nothing, and every line fits" (pieces: List<Piece>, columns: Columns) {
  name = pieces.map(piece => piece.spelling).join("")
  lines = wrapped(name, columns)
  expect lines.join("") == name.replace("\t", " ")
  expect lines.all(line => tui.display_width(line) <= columns)
}

import extra/term_ui as ui

expect shortened("abcdef", 6) == "abcdef" and shortened("abcdef", 5) == "ab…ef"
expect shortened("abcdef", 2) == "a…" and shortened("abcdef", 1) == "…" and shortened("a", 0) == ""
expect shortened("一二三四五", 7) == "一…四五"
expect shortened("🇫🇷🇩🇪🇮🇹", 5) == "🇫🇷…🇮🇹"
expect shortened("e\u{301}".repeat(4), 3) == "e\u{301}…e\u{301}"

// U+0600 joins on to the flag after it, and one of these lengths starts a stretch inside that flag.
test "a name isn't cut between a flag and a character that's joined on to it" {
  flags = "🇩🇪".repeat(each(62..=66))
  name = "{"a".repeat(999)}\u{600}{flags}{"b".repeat(each(0..8))}"
  expect unicode.grapheme_start(name, name.size - last_stretch(name).size)
    == name.size - last_stretch(name).size
}

// Some of these join up with their neighbors, and a run of jamo is one grapheme of any width.
table Piece | spelling: Str {
  letter    | "a"
  dot       | "."
  space     | " "
  tab       | "\t"
  control   | "\x1b"
  separator | "\u{2028}"
  wide      | "界"
  accent    | "\u{301}"
  jamo      | "\u{1100}"
  emoji     | "👩"
  joiner    | "\u{200d}"
  selector  | "\u{fe0f}"
  half_flag | "\u{1f1eb}"
}

type Columns = Int where 2 <= it <= 20

test "a shortened name always fits, and one that fits is left alone" (
  pieces: List<Piece>,
  columns: Columns,
) {
  name = pieces.map(piece => piece.spelling).join("")
  short = shortened(name, columns)
  expect tui.display_width(short) <= columns
  expect if tui.display_width(name) <= columns { short == name } else { short.contains("…") }
}

type Repeats = Int where 1 <= it <= 300
type Runs = List<(Piece, Repeats)> where it.size <= 5
type WideColumns = Int where 2 <= it <= 400

fn name_of(runs: [(Piece, Repeats)]) -> Text {
  runs.map(((piece, repeats)) => piece.spelling.repeat(repeats)).join("")
}

// As many of these graphemes as fit, from the first on.
fn fitting(graphemes: [Text], columns: Int) -> List<Text> {
  var kept = List<Text>(), used = 0
  for grapheme in graphemes {
    used += tui.display_width(grapheme)
    if used <= columns { kept.push(grapheme) }
  }

  kept
}

test "a cut name has the graphemes that it would if it were all read from its start" (
  runs: Runs,
  columns: WideColumns,
) {
  set_time_limit(120s)
  name = name_of(runs)
  if tui.display_width(name) <= columns { return }

  graphemes = unicode.graphemes(name).map(grapheme => grapheme.replace("\t", " "))
  start = fitting(graphemes, columns / 2).join("")
  end = fitting(graphemes.reversed(), columns - 1 - tui.display_width(start)).reversed().join("")
  expect shortened(name, columns) == "{start}…{end}"
}

expect wrapped("ab  c界d", 3) == ["ab ", " c", "界d"]
expect wrapped("ab🇫🇷", 3) == ["ab", "🇫🇷"]

test "wrapping loses nothing, and every line fits" (pieces: List<Piece>, columns: Columns) {
  name = pieces.map(piece => piece.spelling).join("")
  lines = wrapped(name, columns)
  expect lines.join("") == name.replace("\t", " ")
  expect lines.all(line => tui.display_width(line) <= columns)
}

fn as_label(text: Str, columns: Size) -> Text {
  var session = ui.Session.new((columns, 1))
  session.render((edit provider) => with ui.View = edit provider { ui.label(text) }).text()
}

expect for_label("abcdef", 3) == "abcd" and for_label("ab    cd", 3) == "ab    c"

test "enough of a name is cut on the screen just as all of it is" (
  runs: Runs,
  columns: WideColumns,
  indent: u8,
) {
  set_time_limit(120s)
  (name, before) = (name_of(runs), "-".repeat(indent % 9) + " ")
  expect tui.truncate(before + for_label(name, columns), columns)
    == tui.truncate(before + name, columns)
  expect as_label(before + for_label(name, columns), columns) == as_label(before + name, columns)
  expect unicode.truncate_start(before + for_title(name, columns), columns)
    == unicode.truncate_start(before + name, columns)
}

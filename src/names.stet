// Fits a function's name into the columns that there are for it.
import unicode
import extra/tui

// A name that's too wide loses its middle, since long names often differ only at the end.
pub fn shortened(name: Str, columns: Size) -> Text {
  if tui.truncate(name, columns) == name { return name }
  if columns == 0 { return "" }

  start = start_of(name, columns / 2)
  "{start}…{end_of(name, columns - 1 - tui.display_width(start))}"
}

// This and `end_of` each work from their own end, since a huge name may be on every row.
fn start_of(name: Str, columns: Int) -> Text {
  var end = 0, room = columns
  for grapheme in unicode.graphemes(name) {
    room -= width_of(grapheme)
    if room < 0 { break }
    end += grapheme.size
  }

  without_tabs(name[..end])
}

fn end_of(name: Str, columns: Int) -> Text {
  var start = name.size, room = columns
  while start > 0 {
    for grapheme in reverse unicode.graphemes(last_stretch(name[..start])).list() {
      room -= width_of(grapheme)
      if room < 0 { return without_tabs(name[start..]) }
      start -= grapheme.size
    }
  }

  without_tabs(name)
}

// The end of a name is read in stretches of about this many bytes.
const stretch_bytes = 512

const half_flag_bytes = 4

// Returns the whole graphemes at the end of the text.
fn last_stretch(text: Str) -> Str {
  at = text.size - text.last_bytes(stretch_bytes).size

  // The halves of flags pair up from the start of their run. `grapheme_start` would count them too,
  // but it's far slower.
  var first = at
  while is_half_flag(text, first - half_flag_bytes) { first -= half_flag_bytes }
  halves = (at - first) / half_flag_bytes
  if halves <= 2 { return text[unicode.grapheme_start(text, at)..] }
  text[first + (halves - 1) / 2 * 2 * half_flag_bytes..]
}

// Whether one of U+1F1E6 to U+1F1FF starts at this byte.
fn is_half_flag(text: [u8], at: Int) -> Bool { text.be32(at) is some(0xf09f87a6..=0xf09f87bf) }

// Returns enough of a name's start to overflow these columns, or else all of it. A widget measures
// all that it's given, and it cuts this just as it would the whole name.
pub fn enough_of_start(name: Str, columns: Size) -> Str {
  var end = 0, room: Int = columns
  for grapheme in unicode.graphemes(name) {
    width = width_of(grapheme)
    room -= width
    end += grapheme.size

    // A label doesn't count blanks at its end as cut off.
    if room < 0 and width > 0 and not unicode.trim(grapheme).is_empty() { break }
  }

  name[..end]
}

// The same for its end, by the widths that `unicode.truncate_start` uses.
pub fn enough_of_end(name: Str, columns: Size) -> Str {
  var start = name.size, room: Int = columns
  while start > 0 and room >= 0 {
    stretch = last_stretch(name[..start])
    room -= unicode.display_width(stretch)
    start -= stretch.size
  }

  name[start..]
}

// A tab's width depends on what comes before it, so in a part of a name it's shown as a space.
fn without_tabs(text: Str) -> Text { text.replace("\t", " ") }

fn width_of(grapheme: Str) -> Size {
  if grapheme == "\t" { 1 } else { tui.display_width(grapheme) }
}

// Breaks a name into full lines. Unlike `tui.wrap`, it lets nothing hang past the edge, where it
// couldn't be read.
pub fn wrapped(name: Str, columns: Size) -> List<Text> {
  var lines: List<Text> = [""], used = 0
  for_each_piece(without_tabs(name), columns, (piece, width) => {
    if used > 0 and used + width > columns {
      lines.push("")
      used = 0
    }

    lines[lines.size - 1].add(piece)
    used += width
  })

  lines
}

// Visits each grapheme with its width, or each character of one that's wider than a whole line.
fn for_each_piece(text: Str, columns: Size, visit: fn(Str, Size)) {
  for grapheme in unicode.graphemes(text) {
    width = tui.display_width(grapheme)
    if width <= columns {
      visit(grapheme, width)
    } else {
      for char in grapheme.chars { visit("{char}", tui.display_width("{char}")) }
    }
  }
}

// Fits a function's name into the columns that there are for it. A name can be huge, and on every
// row, so never hand a whole one to code that measures it. Call one of these:
// - `shortened`, to draw it yourself in so many columns
// - `for_label`, if a widget or `tui.truncate` will cut off its end
// - `for_title`, if `unicode.truncate_start` will cut off its start
// - `wrapped`, to show all of it
import unicode
import extra/tui

// A name that's too wide loses its middle, since long names often differ only at the end.
pub fn shortened(name: Str, columns: Size) -> Text {
  if tui.truncate(name, columns) == name { return name }
  if columns == 0 { return "" }

  start = without_tabs(name[..overflow_from_start(name, columns / 2, _ => true).start])
  end = name[overflow_from_end(name, columns - 1 - tui.display_width(start)).end..]
  "{start}…{without_tabs(end)}"
}

// Returns enough of a name's start to be cut just as all of it would be.
pub fn for_label(name: Str, columns: Size) -> Str {
  // A label doesn't count blanks at its end as cut off.
  name[..overflow_from_start(name, columns, grapheme => not is_blank(grapheme)).end]
}

// Returns enough of a name's end to be cut just as all of it would be. This alone doesn't go by
// `width_of`, since `unicode.truncate_start` gives control characters no width.
pub fn for_title(name: Str, columns: Size) -> Str {
  var start = name.size, room: Int = columns
  while start > 0 and room >= 0 {
    stretch = last_stretch(name[..start])
    room -= unicode.display_width(stretch)
    start -= stretch.size
  }

  name[start..]
}

// The bytes of the first grapheme that doesn't fit, when a name is read from one of its ends. If
// they all fit, it's an empty range at the other end.
data Overflow { start: Size, end: Size }

// It reads on past any grapheme that doesn't count.
fn overflow_from_start(name: Str, columns: Int, counts: fn(Str) -> Bool) -> Overflow {
  var start = 0, room = columns
  for grapheme in unicode.graphemes(name) {
    room -= width_of(grapheme)
    if room < 0 and counts(grapheme) { return Overflow { start, end: start + grapheme.size } }
    start += grapheme.size
  }

  Overflow { start, end: start }
}

// Graphemes can only be read forward, so this steps back by stretches.
fn overflow_from_end(name: Str, columns: Int) -> Overflow {
  var end = name.size, room = columns
  while end > 0 {
    for grapheme in reverse unicode.graphemes(last_stretch(name[..end])).list() {
      room -= width_of(grapheme)
      if room < 0 { return Overflow { start: end - grapheme.size, end } }
      end -= grapheme.size
    }
  }

  Overflow { start: 0, end: 0 }
}

// The end of a name is read in stretches of about this many bytes.
const stretch_bytes = 512

const half_flag_bytes = 4

// Returns the whole graphemes at the end of the text.
fn last_stretch(text: Str) -> Str {
  at = text.size - text.last_bytes(stretch_bytes).size
  text[flag_start_before(text, at) else unicode.grapheme_start(text, at)..]
}

// If a run of flags leads up to this byte, returns where the last of them starts. Their halves pair
// up from the start of the run. `grapheme_start` would count them too, but it's far slower.
fn flag_start_before(text: Str, at: Size) -> Size? {
  var run_start: Int = at
  while is_half_flag(text, run_start - half_flag_bytes) { run_start -= half_flag_bytes }

  // `at` may be inside a flag, or at an accent that's joined on to one. So this goes back to the
  // flag that has the half just before `at`.
  halves = (at - run_start) / half_flag_bytes
  earlier_flags = (halves - 1) / 2

  // The run's first flag may not start a grapheme, since some characters join on to what follows.
  if earlier_flags <= 0 { return none }
  run_start + earlier_flags * 2 * half_flag_bytes
}

// Whether one of U+1F1E6 to U+1F1FF starts at this byte.
fn is_half_flag(text: [u8], at: Int) -> Bool { text.be32(at) is some(0xf09f87a6..=0xf09f87bf) }

// A tab's width depends on what comes before it, so in a part of a name it's shown as a space.
fn without_tabs(text: Str) -> Text { text.replace("\t", " ") }

// The columns that it's drawn in, as part of a name.
fn width_of(grapheme: Str) -> Size {
  if grapheme == "\t" { 1 } else { tui.display_width(grapheme) }
}

fn is_blank(grapheme: Str) -> Bool { unicode.trim(grapheme).is_empty() or width_of(grapheme) == 0 }

// Breaks a name into full lines. Unlike `tui.wrap`, it lets nothing hang past the edge, where it
// couldn't be read.
pub fn wrapped(name: Str, columns: Size) -> List<Text> {
  var lines: List<Text> = [""], used = 0
  for_each_piece(without_tabs(name), columns, (piece, width) => {
    if used > 0 and used + width > columns {
      lines.push("")
      used = 0
    }

    lines[lines.size - 1].add(piece)
    used += width
  })

  lines
}

// Visits each grapheme with its width, or each character of one that's wider than a whole line.
fn for_each_piece(text: Str, columns: Size, visit: fn(Str, Size)) {
  for grapheme in unicode.graphemes(text) {
    width = tui.display_width(grapheme)
    if width <= columns {
      visit(grapheme, width)
    } else {
      for char in grapheme.chars { visit("{char}", tui.display_width("{char}")) }
    }
  }
}

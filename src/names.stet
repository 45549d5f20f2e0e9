// Fits a function's name into the columns that there are for it.
import unicode
import extra/tui

// A name that's too wide loses its middle, since long names often differ only at the end.
pub fn shortened(name: Str, columns: Size) -> Text {
  if tui.truncate(name, columns) == name { return name }
  if columns == 0 { return "" }

  start = start_of(name, columns / 2)
  "{start}…{end_of(name, columns - 1 - tui.display_width(start))}"
}

// This and `end_of` each work from their own end, since a huge name may be on every row.
fn start_of(name: Str, columns: Int) -> Text {
  var end = 0, room = columns
  for grapheme in unicode.graphemes(name) {
    room -= tui.display_width(without_tabs(grapheme))
    if room < 0 { break }
    end += grapheme.size
  }

  without_tabs(name[..end])
}

fn end_of(name: Str, columns: Int) -> Text {
  var start = name.size, room = columns
  while start > 0 {
    before = unicode.grapheme_start(name, start - 1)
    room -= tui.display_width(without_tabs(name[before..start]))
    if room < 0 { break }
    start = before
  }

  without_tabs(name[start..])
}

// A tab's width depends on what comes before it, so in a part of a name it's shown as a space.
fn without_tabs(text: Str) -> Text { text.replace("\t", " ") }

// Breaks a name into full lines. Unlike `tui.wrap`, it lets nothing hang past the edge, where it
// couldn't be read.
pub fn wrapped(name: Str, columns: Size) -> List<Text> {
  var lines: List<Text> = [""], used = 0
  for_each_piece(without_tabs(name), columns, (piece, width) => {
    if used > 0 and used + width > columns {
      lines.push("")
      used = 0
    }

    lines[lines.size - 1].add(piece)
    used += width
  })

  lines
}

// Visits each grapheme with its width, or each character of one that's wider than a whole line.
fn for_each_piece(text: Str, columns: Size, visit: fn(Str, Size)) {
  for grapheme in unicode.graphemes(text) {
    width = tui.display_width(grapheme)
    if width <= columns {
      visit(grapheme, width)
    } else {
      for char in grapheme.chars { visit("{char}", tui.display_width("{char}")) }
    }
  }
}

// A function's whole name, wrapped, in a dialog that scrolls.
import extra/term_ui as ui
import extra/tui { Style }
import ./names

// The lines are kept from one key to the next, since a name can be of any length.
pub type WholeName {
  name: Frozen<Text>,
  columns: Size? = none,
  lines: Frozen<List<Text>> = Frozen.of([]),
  first_shown: Size = 0,
}

pub fn WholeName.new(name: Str) -> WholeName { WholeName { name: Frozen.of(name) } }

// What the dialog takes for its border, its padding and its line of hints.
const frame_columns = 4
const frame_rows = 3

// Takes the size of the screen, and returns true when the user closes it.
pub fn WholeName.show(edit self, columns: Size, rows: Size) -> Bool {
  var is_closed = false

  // A screen with no room for a wide character inside a dialog is all given to the name.
  if columns < frame_columns + 2 or rows <= frame_rows {
    ui.overlay(:top_left, height: :fill, () => is_closed = @show_lines(columns, rows))
    return is_closed
  }

  page = rows - frame_rows
  ui.dialog("name", "Whole name", width: :fixed(columns), () => {
    is_closed = @show_lines(columns - frame_columns, page)
    ui.label(@hints(page), style: Style { dim: true })
  })

  is_closed
}

// Handles the keys and draws the lines that fit. Returns true for a key that closes it.
fn WholeName.show_lines(edit self, columns: Size, page: Size) -> Bool {
  if @columns != columns {
    @lines = Frozen.of(names.wrapped(@name.value, columns))
    @columns = columns
  }

  var first: Int = @first_shown
  if ui.is_pressed(:up) or ui.is_pressed(:char('k')) { first -= 1 }
  if ui.is_pressed(:down) or ui.is_pressed(:char('j')) { first += 1 }
  @first_shown = first.clamp(0, max(@lines.size - page, 0))

  shown = @lines.value[@first_shown..].first_items(page)
  ui.canvas(:fixed(columns), :fixed(shown.size), (edit frame) => {
    for row, line in shown { frame.put(0, row, line, Style {}) }
  })

  ui.is_pressed(:escape) or ui.is_pressed(:char('w')) or ui.is_pressed(:char('q'))
}

fn WholeName.hints(self, page: Size) -> Text {
  if @lines.size <= page { return "Esc closes this." }
  place = "{(@first_shown + 1).with_commas()} to {(@first_shown + page).with_commas()}"
  "↑ ↓ scroll. Esc closes this. Lines {place} of {@lines.size.with_commas()}."
}

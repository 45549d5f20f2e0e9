// The list of keys, in a dialog.
import extra/term_ui as ui
import extra/tui { Run, Style }

const keys: List<(Text, Text)> = [
  ("↑ ↓  k j", "move, or PgUp, PgDn, Home and End"),
  ("← →  h l", "fold or go to the parent; open or go in"),
  ("Space", "fold or open this branch"),
  ("e  c", "expand or collapse everything in this branch"),
  ("z  u", "zoom into this branch; zoom back out"),
  ("i", "invert, to start from where samples landed"),
  ("r", "merge each recursion into one row; undo that"),
  ("t", "trim the small rows away; bring them back"),
  ("p  P", "hot path from the top; from this row"),
  ("/  n  N", "search by name; next and previous match"),
  ("w", "show this function's whole name"),
  ("Esc", "clear the marks of the search and the hot path"),
  ("q", "quit"),
]

const columns = "Total is the time in a function and all that it calls. Own is the time in its own "
  + "code. Inverted, the rows under a function divide its own time among its callers, and (+12) "
  + "means that 12 more samples have none in this view."

const merged =
  "Merged, ↻3 means that up to 3 of a sample's calls of that function are in that one row."

const trimmed = "Small rows have under 1% of the view's samples."

// Returns true when the user closes it.
pub fn show() -> Bool {
  var is_closed = false
  ui.dialog("help", "Keys", width: :fixed(64), () => ui.column(padding: (1, 0), () => {
    for (key, action) in keys {
      name = Run {
        text: key + " ".repeat(11 - key.char_count()),
        style: Style { color: :cyan, bold: true },
      }

      ui.styled_text([name, Run { text: action }], wraps: false)
    }

    ui.separator()
    ui.text(columns)
    ui.text(merged)
    ui.text(trimmed)
    ui.label("Esc closes this.", style: Style { dim: true })
    if ui.is_pressed(:escape) or ui.is_pressed(:char('?')) or ui.is_pressed(:char('q')) {
      is_closed = true
    }
  }))

  is_closed
}

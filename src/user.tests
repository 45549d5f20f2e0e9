// Someone at a terminal, who presses keys and reads the screen. A Session stands for the terminal.
import extra/term_ui as ui
import extra/tui { Frame }
import ./app { App }
import ./fixtures { profile_of }
import ./reader { Screen }
import ./screen

pub const up = "\x1b[A"
pub const down = "\x1b[B"
pub const right = "\x1b[C"
pub const left = "\x1b[D"
pub const home = "\x1b[H"
pub const end = "\x1b[F"
pub const page_up = "\x1b[5~"
pub const page_down = "\x1b[6~"
pub const backspace = "\x7f"

// What a generated test can type. Each is a key, or some keys that belong together.
pub table Typing | keys: Str {
  down           | "j"
  far_down       | "jjj"
  up             | "k"
  end            | "G"
  start          | "g"
  page_down      | page_down
  page_up        | page_up
  step_in        | "l"
  step_out       | "h"
  toggle         | " "
  expand         | "e"
  collapse       | "c"
  zoom_in        | "z"
  zoom_out       | "u"
  invert         | "i"
  merge          | "r"
  trim           | "t"
  hot_path       | "p"
  from_here      | "P"
  small_row      | "eGztpu"
  find_b         | "/b\r"
  search         | "/"
  search_b       | "/b"
  search_wide    | "/界"
  next           | "n"
  previous       | "N"
  backspace      | backspace
  enter          | "\r"
  escape         | "\x1b"
  whole_name     | "w"
  help           | "?"
}

// A screen on which the rows have counts, as well as percentages.
pub const wide = (120, 24)

pub data User { app: App, session: ui.Session }

pub fn User.new(lines: Str, size: (Int, Int) = (80, 24)) -> User {
  User.of(App.new("app.folded", profile_of(lines)), size)
}

pub fn User.of(take app: App, size: (Int, Int)) -> User {
  User { app, session: ui.Session.new(size) }
}

pub fn User.resize(edit self, size: (Int, Int)) { @session.resize(size) }

// This and each method below press some keys, and then look at the screen.
pub fn User.press(edit self, keys: Str) -> Frame {
  @session.send_keys(keys, uses_alt: false)
  @session.render((edit provider) => with ui.View = edit provider { screen.show(edit @app) })
}

// All of the text. This and `is_on` work on a screen of any size.
pub fn User.sees(edit self, keys: Str) -> Text { @press(keys).text() }

// The highlighted text.
pub fn User.is_on(edit self, keys: Str) -> Text { ui.highlighted_text(@press(keys)).trim() }

// The screen in its parts. This and the rest need one that has its figures and details.
pub fn User.reads(edit self, keys: Str) -> Screen { reader.read(@press(keys)) }

pub fn User.title(edit self, keys: Str) -> Text { @reads(keys).title }

// The selected row's path, and the bottom line.
pub fn User.lands(edit self, keys: Str) -> (Text, Text) {
  seen = @reads(keys)
  (seen.selected().path.join(";"), seen.bottom)
}

// The selected row, as `Row.describe` gives it.
pub fn User.selects(edit self, keys: Str) -> Text { @reads(keys).selected().describe() }

// Every line of the tree, as `Row.describe` gives it, with the selected one in brackets.
pub fn User.rows(edit self, keys: Str) -> List<Text> {
  @reads(keys).rows.map(row => if row.is_selected { "[{row.describe()}]" } else { row.describe() })
}

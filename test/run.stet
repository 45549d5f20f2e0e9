// Types into the built program, PROGRAM, on a terminal of its own, and checks what it draws. The
// large profiles are here to catch a key that overflows the stack or takes quadratic time.
import exec
import io
import net
import tasks
import extra/tui

// Plays the program's output on `screen`, which is a terminal emulator, until that shows `text`.
// The program may not be silent for longer than `patience`.
fn wait_for(terminal: net.Conn, edit screen: tui.Pane, text: Str, patience: Duration = 30s) {
  while not screen.frame(0).text().contains(text) {
    output = tasks.limit_waits(patience, () => terminal.next()) catch _ { none }
    _ = screen.push(output else panic("it didn't show {text}, but {screen.frame(0).text()}"))
  }
}

// Runs a line of bash on a terminal of its own, with the same variables as this script.
fn start(line: Str, size: (Int, Int) = (80, 24)) -> exec.Child {
  options = exec.Start {
    input: :terminal,
    output: :terminal,
    rows: size.1,
    columns: size.0,
    input_permit: exec.any_input(),
  }

  io.save("line.sh", line)
  :started(child) = exec.start("bash line.sh", options) else panic("it didn't start")
  child
}

// Each step is some keys, and text that wasn't on the screen before them.
fn browse(
  profile: Str,
  steps: [(Str, Str)],
  file: Str = "app.folded",
  size: (Int, Int) = (80, 24),
  patience: Duration = 30s,
) {
  io.save("app.folded", profile)
  child = start("exec \"$PROGRAM\" {file}", size)
  terminal = Exec.stream(child, :input) else panic("it has no terminal")
  var screen = tui.Pane.new(size.0, size.1, 0)
  wait_for(terminal, edit screen, "q quit", patience)
  for (keys, expected) in steps {
    terminal.add(keys.bytes)
    wait_for(terminal, edit screen, expected, patience)
  }

  terminal.add("q".bytes)

  // Read to the end, since it can't end while the terminal's buffer is full.
  while tasks.limit_waits(30s, () => terminal.next()) is not none {}
  if not exec.wait_for_end(child) is :exited(0) { panic("it didn't end cleanly") }
}

fn browse_a_command() {
  browse("main;a 3\n", [("p", "a ← main")], file: "<(cat app.folded)")

  child = start(`echo 'main;a 3' | "$PROGRAM" /dev/stdin 2>&1`)
  terminal = Exec.stream(child, :input) else panic("it has no terminal")
  var screen = tui.Pane.new(200, 24, 0)
  for words in ["standard input", "<(COMMAND)"] { wait_for(terminal, edit screen, words) }
  if not exec.wait_for_end(child) is :exited(1) { panic("it didn't refuse a pipe") }
}

fn browse_deep() {
  browse("main;{"recurse;".repeat(200_000)}leaf 9\nmain;other 1\n", [
    ("p", "leaf ← recurse"),
    ("ij", "recurse → leaf"),
    ("eG", "▸ other"),
    ("kki", "recurse ← main"),
    ("z", "9 samples (90.0% of all)"),
    ("/recurse\r", "Match 1 of 200,000"),
    ("Nu", "Top down · 10 samples"),
  ])
}

fn follow_deep_hot_paths() {
  browse("{"f;".repeat(199_999)}g 1\n", [("p", "g ← f ← f")])
  browse("{List.filled_by(199_999, n => "f{n};").join("")}g 1\n", [("p", "g ← f199998")])

  // The own time that stops it is 200,000 levels below where it starts.
  deep = "main;{"f;".repeat(200_000)}"
  browse("{deep}f 6\n{deep}g 4\n", [("p", "adds up over its recursion")])
}

fn merge_deep() {
  browse("main;{"recurse;".repeat(200_000)}leaf 9\nmain;other 1\n", [
    ("jr", "recurse ↻200,000"),
    ("zr", "Top down · 9 samples"),
    ("pkri", "Inverted, merged · 9 samples"),
    ("ru", "Inverted · 10 samples"),
  ])

  // None of these 200,000 functions has a merged row.
  browse("main;{List.filled_by(200_000, n => "f{n};").join("")}main 1\n", [
    ("Gkr", "That function is merged into a recursion"),
    ("r", "f199999 ← f199998"),
  ])
}

// Each of 200,000 siblings has a mark under it, and a row of the function that's selected.
fn merge_wide() {
  browse(List.filled_by(200_000, n => "main;f{n};x;x 1\n").join(""), [
    ("Gljr", "x ↻2"),
    ("ir", "Inverted · 200,000 samples"),
    ("jr", "Inverted, merged"),
    ("i", "x ← f"),
    ("/main\ri", "main → f0 → x"),
  ])
}

fn trim_wide_and_deep() {
  browse("main;big 5000\n{List.filled_by(200_000, n => "main;f{n} 1\n").join("")}", [
    ("Gt", "… 200,000 small rows"),
    ("/f1\r", "Only small rows match"),
    ("i", "Inverted, trimmed"),
    ("tG", "▸ f199999"),
  ])

  browse("main;{"recurse;".repeat(200_000)}leaf 999\nmain;other 1\n", [
    ("tG", "… 1 small row"),
    ("r", "Top down, merged, trimmed"),
  ])

  // Each of 2,000 levels has a small row, and their lines all follow the last row.
  levels = List.filled_by(2000, depth => "main;{"f;".repeat(depth)}s 1\n").join("")
  browse("main{";f".repeat(2000)} 8000\n{levels}", [("tG", "… 1,985 more small rows")])

  // Zooming out lands at the end of 200,000 small rows, which all have to be shown.
  browse("main;big 999\nmain;{"recurse;".repeat(200_000)}leaf 1\n", [
    ("Gztpu", "Top down, trimmed · 1,000 samples"),
    ("k", "… 1 small row"),
    ("gj", "big ← main"),
  ])
}

fn browse_wide() {
  browse(List.filled_by(200_000, n => "main;f{n} 1\n").join(""), [
    ("p", "the time spreads out"),
    ("G", "f199999 ← main"),
    ("i", "landed here"),
    ("/main\rN", "Match 200,000 of 200,000"),
  ])
}

fn read_long_name() {
  browse("{"x".repeat(200_000)}middle{"y".repeat(100)} 1\n", [
    ("w", "Lines 1 to 21 of 2,633"),
    ("j".repeat(2612), "middle"),
    ("w", "q quit"),
  ])
}

// Twenty names, each of which is a number and then the piece 200,000 times.
fn long_names(piece: Str) -> List<Text> {
  List.filled_by(20, n => "{n + 1}{piece.repeat(200_000)}")
}

fn move_over_flags() {
  profile = long_names("🇩🇪").map(name => "{name} 1\n").join("")
  steps = [("\x1b[B", "\n 2🇩🇪"), ("\x1b[B", "\n 3🇩🇪"), ("", "🇩🇪…🇩🇪")]
  browse(profile, steps, size: (120, 30), patience: 1s)
}

// A name is drawn in its row, beside a note, among the selected row's ancestors, in the details,
// in the title and by `w`. In none of those may its length hold up a key, whatever it's made of.
// The profile has up to 130 MB, so each key gets two seconds.
fn show_long_names_everywhere(piece: Str) {
  names = long_names(piece)
  profile = names.map(name => "{name} 1\n").join("") + "{names.join(";")} 30\n"
  browse(
    profile + names.map(name => "main;{name} 1\n").join(""),
    [
      ("P", "Hot path"),
      ("w", "Whole name"),
      ("w", "q quit"),
      ("z", "30 samples (42.9% of all)"),
      ("u", "Top down · 70 samples"),
      ("i", "(+1)"),
      ("j", "came this way"),
      ("z", "30 samples (42.9% of all)"),
    ],
    size: (120, 30),
    patience: 2s,
  )
}

// About 50 MB, whose inverted tree has 2 million nodes.
fn browse_large() {
  var text = ""
  for line in 0..100_000 {
    text.add("main")
    for depth in 1..=20 {
      text.add(";app::module::function_{(line >> (20 - depth)) * depth}")
    }

    text.add(";leaf_{line} 1\n")
  }

  browse(text, [
    ("ep", "Hot path"),
    ("/leaf_99999\ri", "landed here"),
    ("z", "1 sample (<0.1% of all)"),
    ("ui", "Top down · 100,000 samples"),
    ("r", "Top down, merged"),
    ("i", "Inverted, merged"),
    ("t", "Every row is under 1%."),
    ("it", "Top down, merged, trimmed"),
  ])
}

fn main() {
  browse("main;parse 3\n", [(" ", "▸ main")])
  browse_a_command()
  browse_deep()
  follow_deep_hot_paths()
  merge_deep()
  browse_wide()
  merge_wide()
  trim_wide_and_deep()
  read_long_name()
  for piece in ["x", "漢", "e\u{301}", "👩‍👧", "\u{1f1e9}", "🇩🇪"] {
    show_long_names_everywhere(piece)
  }

  move_over_flags()
  browse_large()
}

// Reads each row's depth off the screen, in profiles that are far deeper than it is wide.
import ./user { User }

// A stack that shares some of its start with the one before it, and then makes calls of its own.
data Branch { shared: Depth, calls: Depth }
type Depth = Int where 1 <= it <= 60
type Branches = List<Branch> where 1 <= it.size <= 6
type Columns = Int where 60 <= it <= 200

// Each name ends in its function's depth, as in f2_17.
fn text_of(branches: [Branch]) -> Text {
  var text = "", stack = List<Text>()
  for number, branch in branches {
    stack.truncate(branch.shared)
    for _ in 0..branch.calls { stack.push("f{number}_{stack.size}") }
    text.add("{stack.join(";")} 1\n")
  }

  text
}

// What's drawn before a row's mark is either its depth, or two columns for each level past `first`.
fn depth_shown(indentation: [Char], first: Int) -> Int {
  digits = indentation.filter(cell => cell.is_digit()).map(cell => "{cell}").join("")
  digits.to_int() else (first + indentation.size / 2)
}

test "wherever I am in a deep profile, each row shows its true depth and its whole name" (
  branches: Branches,
  choice: u16,
  columns: Columns,
) {
  set_time_limit(120s)
  var user = User(text_of(branches), (columns, 30))
  user.app.view.apply(:select(choice % user.app.view.outline.tree.nodes.size))
  expect user.is_on("").ends_with(user.app.selected_name())

  text = user.sees("")
  lines = text.lines()
  column = lines[1].find_bytes("Function") else panic("it has no heading")
  first = lines[1].cut_text("from depth ").1?.to_int() else 0
  for line in lines[2..25].filter(line => not line.is_blank()) {
    cells = line.char_list()
    mark = cells.find_where(cell => cell is '▾' | '▸' | '·') else panic("a row has no mark")
    expect line.ends_with("_{depth_shown(cells[column..mark], first)}")
  }
}

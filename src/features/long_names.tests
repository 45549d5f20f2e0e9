// How a name is cut to fit its row, and how `w` shows all of it.
import unicode
import ../user { User, down, up }

const adapter = "org.springframework.web.servlet.mvc.method.annotation.RequestMappingHandlerAdapter"
const java = "main;{adapter}.handleInternal 3,main;{adapter}.getModelFactory 2"

type NameLength = Int where 1 <= it <= 300
type Columns = Int where 2 <= it <= 100
type Rows = Int where 1 <= it <= 30

// A name of this many characters, some of them double width.
fn long_name(length: Size) -> Text {
  unicode.first_graphemes(List.filled_by(length, n => "f{n}界").join(""), length)
}

// The lines of a whole name that are in sight after these keys. A tiny screen has no dialog.
fn User.name_lines(edit self, keys: Str) -> List<Text> {
  text = @sees(keys)
  boxed = text.lines().filter_map(line => line.strip_prefix("│ ")?.strip_suffix("│"))
  lines = if boxed.is_empty() { text.lines() } else { copy boxed[..boxed.size - 1] }
  lines.map(line => Text(line.trim_end())).filter(line => not line.is_empty())
}

// Reads on until scrolling changes nothing, so the name mustn't have the same line twice running.
fn User.reads_name(edit self) -> Text {
  var lines = @name_lines("")
  var name = lines.join("")
  loop {
    before = replace(edit lines, @name_lines(down))
    if lines == before { return name }
    name.add(lines[lines.size - 1])
  }
}

test "two methods of a class with a long name can be told apart" {
  var user = User(java)
  expect user.is_on("j") == "· org.springframework.we…dapter.handleInternal"
  expect user.is_on("j") == "· org.springframework.we…apter.getModelFactory"
}

test "a tab doesn't push the end of a name off its row" {
  var user = User("main;abcdef\t{"x".repeat(each(25..45))}end 1")
  expect user.is_on("j").ends_with("end")
}

test "a cut name has whole flags on both sides" {
  flags = "🇩🇪".repeat(2000)
  var user = User(List.filled_by(20, n => "{n + 1}{flags} 1\n").join(""), (120, 30))
  for number in 1..=20 {
    (start, some(rest)) = user.is_on("").cut_text("…") else panic("it isn't cut")
    expect start.ends_with("🇩🇪") and start.replace("🇩🇪", "") == "· {number}"
    expect rest.starts_with("🇩🇪") and rest.replace("🇩🇪", "") == ""
    _ = user.press(down)
  }
}

test "a long name doesn't push a row's samples that have no caller off the screen" {
  name = "com.example.server.RequestDispatcher.dispatch"
  var user = User("main;{name} 2000\n{name} 1234", (80, 20))
  expect user.is_on("Gi") == "▾ com.example.server…spatcher.dispatch  (+1,234)"
}

test "a long name is cut to make room for the mark, though not to less than 8 columns" {
  name = "com.example.server.RequestDispatcher.dispatch"
  var user = User("main;{name} 2000,{"{name};".repeat(1499)}{name} 1234")
  expect user.is_on("Gr") == "· com.example.server.…Dispatcher.dispatch ↻1,500"
  expect user.is_on("i") == "▾ com.example.se…tcher.dispatch ↻1,500  (+1,234)"
  user.resize((24, 24))
  expect user.is_on("").starts_with("▾ com.…tch ↻1,500")
}

test "a name can't send commands to the terminal" {
  var user = User("\x1b[2Jevil 1", (70, 20))
  expect user.is_on("") == "· ?[2Jevil"
  expect user.name_lines("w") == ["?[2Jevil"]

  user = User("\x1b[2Jevil;\x1b[2Jevil 1", (70, 20))
  expect user.sees("j").contains("?[2Jevil ← ?[2Jevil")
}

test "w shows the whole name, and closing it leaves the selection, folds and marks" {
  var user = User(java)
  _ = user.press("/model\rp")
  before = user.press("x").runs()  // This key only clears the bottom line.
  expect user.name_lines("w").join("") == "{adapter}.handleInternal"
  expect user.press("jhczi/?{each("\x1b", "w", "q")}").runs() == before
  expect user.sees("").count("»") == 2 and not user.session.has_quit()
}

test "a name of 5,000 characters can be read to its end" {
  name = long_name(5000)
  var user = User("{name} 1")
  expect user.sees("w").contains("↑ ↓ scroll. Esc closes this. Lines 1 to 21 of 80.")
  expect user.reads_name() == name
}

test "a whole name scrolls by arrows and letters, stops at its ends, and reopens at its start" {
  var user = User("{long_name(5000)} 1")
  (forward, back) = each(("j", "k"), (down, up))
  top = user.name_lines("w")
  expect user.name_lines(back) == top
  expect user.name_lines(forward)[..20] == top[1..]
  bottom = user.name_lines(forward.repeat(100))
  expect user.name_lines(back)[1..] == bottom[..20]
  expect user.name_lines("ww") == top
}

test "all of a name can be read at any size, and the tree gets no keys meanwhile" (
  length: NameLength,
  columns: Columns,
  rows: Rows,
) {
  set_time_limit(120s)
  name = long_name(length)
  var user = User("main;{name};leaf 1")
  before = user.sees("j")
  _ = user.press("w")
  user.resize((columns, rows))
  expect user.reads_name() == name

  _ = user.press("hi/?{each("\x1b", "w", "q")}")
  user.resize((80, 24))
  expect user.sees("") == before and not user.session.has_quit()
}

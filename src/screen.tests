import ./demo
import ./reader
import ./user { Typing, User, down, end, home, left, page_down, page_up, right, up, wide }

const example = """
  main;load;read 10
  main;load;alloc 5
  main;eval 10
  main;eval;eval 20
  main;eval;eval;alloc 45
  main;log;write 4
  alloc 6
  """

const recursive = """
  main;walk 20
  main;walk;walk 20
  main;walk;walk;walk 25
  main;walk;walk;walk;log 35
  """

const adds_up = "Hot path: this function's own time adds up over its recursion."
const all_alike = "Hot path: from here, all of these samples have the same callers."
const nearly_alike = "Hot path: from here, nearly all of these samples have the same callers."

test "the screen shows the tree, the heaviest branches first" {
  var user = User(example, (70, 16))
  expect user.sees("jj").lines().first_items(15).join("\n") == """
     Top down · 100 samples · app.folded
      Total           Own         Function
      94.0% █████▋   0.0%         ▾ main
      75.0% ████▌   10.0% ▋       ├─▾ eval
      65.0% ███▉    20.0% █▎      │ └─▾ eval
      45.0% ██▊     45.0% ██▊     │   └─· alloc
      15.0% ▉        0.0%         ├─▾ load
      10.0% ▋       10.0% ▋       │ ├─· read
       5.0% ▎        5.0% ▎       │ └─· alloc
       4.0% ▎        0.0%         └─▸ log
       6.0% ▍        6.0% ▍       · alloc
    {"─".repeat(70)}
     eval ← eval ← main
     This row    total 65 (65.0%), own 20 (20.0%)
     Everywhere  total 75 (75.0%), own 30 (30.0%)
    """
}

test "arrows and letters move and fold" {
  var user = User(example, (70, 20))
  expect user.is_on("") == "▾ main"
  expect user.is_on("{down}j{left}") == "▸ eval"
  expect user.is_on("{right}l") == "· alloc"
  expect user.is_on("Gk") == "▸ log"
  expect user.is_on(" j") == "· write"
  expect user.is_on("gc\rj") == "▸ eval"
  expect user.is_on("hejjj") == "· alloc"
}

test "Page Down and Page Up move by a screenful" {
  var user = User(List.filled_by(100, n => "f{n} 1\n").join(""), (70, 17))
  expect user.is_on("{page_down}{page_down}") == "· f20"
  expect user.is_on("{page_up}") == "· f10"
}

test "a wide screen has counts too" {
  var user = User(example, (110, 20))
  expect user.sees("").contains("94  94.0%")
}

test "a resize keeps the selected function on the screen" {
  var user = User(example, (70, 20))
  _ = user.press("Gk")
  user.resize((each(12, 32, 50, 200), each(1, 2, 4, 5, 12, 60)))
  expect user.is_on("") == "▸ log"
}

test "a name can't send commands to the terminal" {
  var user = User("\x1b[2Jevil 1", (70, 20))
  expect user.is_on("") == "· ?[2Jevil"
  expect user.name_lines("w") == ["?[2Jevil"]

  user = User("\x1b[2Jevil;\x1b[2Jevil 1", (70, 20))
  expect user.sees("j").contains("?[2Jevil ← ?[2Jevil")
}

test "the inverted tree starts where samples landed, and its callers add up" {
  var user = User(example, (70, 20))
  expect user.sees("Gi").lines().first_items(9).join("\n") == """
     Inverted · 100 samples · app.folded
      Total           Own         Function, then its callers
      56.0% ███▍    56.0% ███▍    ▾ alloc  (6 with no caller)
                    45.0% ██▊     ├─▸ eval
                     5.0% ▎       └─▸ load
      75.0% ████▌   30.0% █▊      ▸ eval
      10.0% ▋       10.0% ▋       ▸ read
       4.0% ▎        4.0% ▎       ▸ write
    {""}
    """
  expect user.sees("j").contains("45 (45.0%) came this way and landed in alloc")
}

test "a long name doesn't push a row's samples that have no caller off the screen" {
  name = "com.example.server.RequestDispatcher.dispatch"
  var user = User("main;{name} 2000\n{name} 1234", (80, 20))
  expect user.is_on("Gi") == "▾ com.example.server…spatcher.dispatch  (+1,234)"
}

const adapter = "org.springframework.web.servlet.mvc.method.annotation.RequestMappingHandlerAdapter"
const java = "main;{adapter}.handleInternal 3,main;{adapter}.getModelFactory 2"

test "two methods of a class with a long name can be told apart" {
  var user = User(java)
  expect user.is_on("j") == "· org.springframework.we…dapter.handleInternal"
  expect user.is_on("j") == "· org.springframework.we…apter.getModelFactory"
}

test "a tab doesn't push the end of a name off its row" {
  var user = User("main;abcdef\t{"x".repeat(each(25..45))}end 1")
  expect user.is_on("j").ends_with("end")
}

test "a zoomed branch is measured against itself, in either direction" {
  var user = User(example, (70, 20))
  expect user.sees("jjjjz").lines().first_items(5).join("\n") == """
     Top down · 15 samples (15.0% of all) · app.folded › load
      Total           Own         Function
     100.0% ██████   0.0%         ▾ load
      66.7% ████    66.7% ████    ├─· read
      33.3% ██      33.3% ██      └─· alloc
    """
  expect user.sees("Gi").lines().first_items(5).join("\n") == """
     Inverted · 15 samples (15.0% of all) · app.folded › load
      Total           Own         Function, then its callers
      66.7% ████    66.7% ████    ▸ read
      33.3% ██      33.3% ██      ▾ alloc
                    33.3% ██      └─· load
    """
  expect user.is_on("u") == "▾ alloc  (6 with no caller)"
  expect user.sees("").contains("Inverted · 100 samples · app.folded")
}

test "zooming into an inverted row keeps the samples that landed that way" {
  var user = User(example, (70, 20))
  expect user.sees("Gijz").contains("45 samples (45.0% of all) · …")
  user.resize((100, 20))
  expect user.sees("").contains("app.folded › landed in alloc from eval")
  expect user.sees("ugz")
    .lines()[0]
    .ends_with("56 samples (56.0% of all) · app.folded › landed in alloc")
}

test "a zoom that would change nothing says so, until the next key" {
  var user = User(example, (70, 20))
  expect user.sees("u").contains("This is the whole profile.")
  expect user.sees("zz").contains("This branch already fills the view.")
  expect user.sees("j").contains("z zoom")
}

test "p marks the hot path from the top, and Esc clears it" {
  var user = User(example, (70, 20))
  expect user.is_on("cGp") == "· alloc" and user.app.view.outline.selected_node().samples == 45
  expect user.sees("").count("»") == 4 and user.sees("").contains("own code is its largest cost")
  expect not user.sees("\x1b").contains("»")
}

test "p stops at the top if the time spreads out among the top rows, and P goes on" {
  var user = User(List.filled_by(50, n => "thread{n};run;step 2\n").join(""), (80, 20))
  expect user.is_on("Gp") == "▾ thread0"
  expect user.sees("").lines().last()
    == " Hot path: the time spreads out among the top rows. Pick one and press P."
  expect user.is_on("P") == "· step"
}

test "Esc clears a hot path that's in the other direction or in a wider view" {
  var user = User(example, (70, 20))
  expect not user.sees(each("pi\x1bi", "pz\x1bu", "piz\x1bui")).contains("»")
}

test "P starts from the selected row" {
  var user = User(example, (70, 20))
  expect user.is_on("jjjjP") == "· read"
}

test "p stops on a costly recursive function, and says why" {
  var user = User(recursive, (70, 20))
  expect user.is_on("p") == "▾ walk" and user.sees("").contains("This row    total 80 ")
  expect user.sees("").lines().last() == " {adds_up}"
}

test "p lands on the function whose recursion stops it, and marks nothing beyond" {
  var user = User("main;eval;apply;eval 99,main;eval;apply 1")
  expect user.lands("p") == ("main;eval", adds_up)
  expect user.reads("").rows.map(row => row.is_hot) == [true, true, false, false]
  expect user.lands("i").0 == "eval"
}

test "p and P land on the last row of a recursion that they reach" {
  var user = User("main;f 10,main;f;g;f 10,main;f;g;f;g;f 30,main;f;g;f;g;f;x 15,main;f;g;f;g;y 20")
  expect user.lands("p") == ("main;f;g;f", adds_up)
  expect user.lands("P") == ("main;f;g;f;g;f", adds_up)
}

test "inverted, p stays on a row if 95% of its samples have the same callers" {
  whole = each(95, 99, 1)
  var user = User("start;main;a;x {whole},main;a;x {100 - whole}")
  expect user.lands("ip") == ("x", nearly_alike)

  user = User("start;main;a;x 94,main;a;x 6")
  expect user.lands("ip") == ("x;a;main;start", all_alike)
}

test "inverted, a stack that was cut short doesn't send p past the caller to blame" {
  var user = User("start;main;a;x 69,main;a;x 1,start;main;b;x 30")
  expect user.lands("ip") == ("x;a", nearly_alike)
  expect user.lands("P") == ("x;a", nearly_alike)
}

const demo_text: [u8] = embed "demo.folded"

test "one stray sample doesn't move the demo's inverted hot path" {
  for (stray, reason) in [("", all_alike), ("compile_regex;merge_states 1", nearly_alike)] {
    var user = User(demo_text.utf8_lossy() + stray)
    expect user.is_on("ip") == "▾ merge_states" and user.sees("").contains(reason)
  }
}

test "each reason for a hot path's end has its own words" {
  for (lines, keys, reason) in [
    ("m;a 6,m;a;b 4", "p", "this function's own code is its largest cost."),
    ("m;a 5,m;b 5", "p", "the time spreads out here. To go on, pick a call and press P."),
    ("f 40,f;g 24,f;g;h 36", "p", "much of the time has branched off above. P goes on from here."),
    ("x 6,m;x 4", "ip", "no caller outweighs the samples that have none."),
    ("a;x 5,b;x 5", "ip", "the callers spread out here. To go on, pick one and press P."),
    ("m;a;x 8,m;b;x 2", "ip", "from here, all of these samples have the same callers."),
  ] {
    var user = User(lines, (90, 20))
    expect user.sees(keys).lines().last() == " Hot path: {reason}"
  }
}

test "a zoom doesn't say that samples have no caller when it has only cut their callers off" {
  var user = User("main;walk 6\nmain;walk;walk 4", (80, 20))
  expect user.is_on("jzi") == "▾ walk  (6 from outside the zoom)"
  expect user.sees("p").lines().last()
    == " Hot path: no caller outweighs the calls from outside the zoom."
  expect user.is_on("u") == "▾ walk"

  user = User("walk 6\nwalk;walk 4\nother 1", (80, 20))
  expect user.is_on("zi") == "▾ walk  (6 with no caller)"
}

test "a zoom into an inverted row cuts no callers off" {
  var user = User("a;x 6\nm;a;x 4\nb;x 1", (80, 20))
  expect user.is_on("/x\rijz") == "▾ a  (6 with no caller)"
}

test "one sample in a thousand with no caller isn't called many" {
  callers = List.filled_by(999, n => "f{n};x 1").join(",")
  var user = User("x 1,{callers}", (90, 20))
  expect user.sees("ip").lines().last()
    == " Hot path: no caller outweighs the samples that have none."
}

test "P and a zoom leave out the levels of a recursion that are above them" {
  var user = User(recursive, (70, 20))
  expect user.is_on(each("jjjP", "jjjzp")) == "· log"
}

test "a search jumps as it's typed, and n and N go round its matches" {
  var user = User(example, (70, 20))
  expect user.is_on("c/ALL") == "· alloc" and user.sees("").contains("Match 1 of 3")
  expect user.sees("\r").contains("This row    total 45 ")
  for keys in [("n", 6), ("n", 5), ("n", 45), ("N", 5)] {
    expect user.sees(keys.0).contains("This row    total {keys.1} ")
  }
}

test "a search marks the names that match, and no others, until Esc" {
  var user = User("main;read 3,main;write 2,main;write;pread 1")
  for (keys, marked) in [("/read\r", ["", "read", "", "pread"]), ("\x1b", ["", "", "", ""])] {
    seen = user.reads(keys)
    expect seen.rows.map(row => row.name()) == ["main", "read", "write", "pread"]
    expect seen.rows.map(row => row.green) == marked.map(name => Text(name))
    expect seen.rows.map(row => row.underlined) == marked.map(name => Text(name))
  }
}

test "keys that are typed into a search aren't commands" {
  var user = User(example, (70, 20))
  expect user.sees("/qizp").contains("No match") and not user.session.has_quit()
  expect user.sees("\r").contains("Top down · 100 samples") and user.is_on("j") == "▾ eval"
}

test "Esc leaves everything as it was before the search" {
  var user = User(example, (70, 20))
  before = user.sees("j")
  expect user.is_on("/write") == "· write"
  expect user.sees("\x1b") == before
}

test "Esc brings back the search before it" {
  var user = User(example, (70, 20))
  expect user.is_on("/alloc\r/write") == "· write"
  _ = user.press("\x1b")
  expect user.sees("n").contains("Match 2 of 3")
}

test "the matches for half a word don't leave their branches open" {
  var user = User(example, (70, 20))
  expect user.sees("/w").contains("· write")
  expect user.sees("x").contains("▸ log") and user.is_on("\r") == "▾ main"
}

test "a search stays inside a zoom" {
  var user = User(example, (70, 20))
  expect user.sees("jz/read\r").contains("No match in this zoom")
  expect user.is_on("un") == "· read"
}

test "the indentation follows me down a deep stack" {
  names = List.filled_by(5000, depth => "f{depth}")
  var user = User("{names.join(";")} 1", (70, 21))
  expect user.is_on("/f4000\r") == "▾ f4000"
  expect user.sees("jjjjkkkk").lines().first_items(5).join("\n") == """
     Top down · 1 sample · app.folded
      Total           Own         Function, from depth 3996
     100.0% ██████   0.0%         ‹3995 ▾ f3995
     100.0% ██████   0.0%         ▾ f3996
     100.0% ██████   0.0%         └─▾ f3997
    """
  expect user.is_on("p") == "· f4999" and user.is_on("i") == "▾ f4999"
}

test "any keys at any size leave the selected function in sight" (
  choices: List<u8>,
  columns: u8,
  rows: u8,
) {
  var user = User(example, (70, 20))
  _ = user.press("")
  for choice in choices.first_items(30) {
    events = user.session.active_events().filter(event => event is not :key(:char('q'), _))
    user.session.send_event(events[choice % events.size])
    _ = user.press("")
  }

  if user.app.shows_help { _ = user.press("?") }
  if user.app.whole_name is not none { _ = user.press("w") }
  name = Text(user.app.selected_name())
  user.resize((Int(columns), Int(rows)))
  highlighted = user.is_on("")
  expect user.app.selected_name() == name
  if columns >= 16 and rows >= 2 { expect highlighted.contains(name) }
}

test "? lists the keys, and closing it changes nothing" {
  var user = User(example, (70, 20))
  before = user.sees("j")
  expect user.sees("?").contains("zoom into this branch")
  expect user.sees("").contains("w          show this function's whole name")
  expect user.sees("jz{each("\x1b", "?", "q")}") == before and not user.session.has_quit()
}

test "the help explains r, its mark and t, and all of it fits 80 by 24" {
  var user = User(mutual)
  text = user.sees("?")
  for words in [
    "╭",
    "move, or PgUp",
    "r          merge each recursion into one row; undo that",
    "↻3 means",
    "one row.",
    "t          trim the small rows away; bring them back",
    "Small rows have under 1% of the view's samples.",
    "Esc closes this.",
    "╰",
  ] {
    expect text.contains(words)
  }
}

// The lines of a whole name that are in sight after these keys. A tiny screen has no dialog.
fn User.name_lines(edit self, keys: Str) -> List<Text> {
  text = @sees(keys)
  boxed = text.lines().filter_map(line => line.strip_prefix("│ ")?.strip_suffix("│"))
  lines = if boxed.is_empty() { text.lines() } else { copy boxed[..boxed.size - 1] }
  lines.map(line => Text(line.trim_end())).filter(line => not line.is_empty())
}

// Reads on until scrolling changes nothing, so the name mustn't have the same line twice running.
fn User.reads_name(edit self) -> Text {
  var lines = @name_lines("")
  var name = lines.join("")
  loop {
    before = replace(edit lines, @name_lines(down))
    if lines == before { return name }
    name.add(lines[lines.size - 1])
  }
}

// A name of this many characters, some of them double width.
fn long_name(length: Size) -> Text {
  unicode.first_graphemes(List.filled_by(length, n => "f{n}界").join(""), length)
}

test "w shows the whole name, and closing it leaves the selection, folds and marks" {
  var user = User(java)
  _ = user.press("/model\rp")
  before = user.press("x").runs()  // This key only clears the bottom line.
  expect user.name_lines("w").join("") == "{adapter}.handleInternal"
  expect user.press("jhczi/?{each("\x1b", "w", "q")}").runs() == before
  expect user.sees("").count("»") == 2 and not user.session.has_quit()
}

test "a name of 5,000 characters can be read to its end" {
  name = long_name(5000)
  var user = User("{name} 1")
  expect user.sees("w").contains("↑ ↓ scroll. Esc closes this. Lines 1 to 21 of 80.")
  expect user.reads_name() == name
}

test "a whole name scrolls by arrows and letters, stops at its ends, and reopens at its start" {
  var user = User("{long_name(5000)} 1")
  (forward, back) = each(("j", "k"), (down, up))
  top = user.name_lines("w")
  expect user.name_lines(back) == top
  expect user.name_lines(forward)[..20] == top[1..]
  bottom = user.name_lines(forward.repeat(100))
  expect user.name_lines(back)[1..] == bottom[..20]
  expect user.name_lines("ww") == top
}

type NameLength = Int where 1 <= it <= 300
type Columns = Int where 2 <= it <= 100
type Rows = Int where 1 <= it <= 30

test "all of a name can be read at any size, and the tree gets no keys meanwhile" (
  length: NameLength,
  columns: Columns,
  rows: Rows,
) {
  set_time_limit(120s)
  name = long_name(length)
  var user = User("main;{name};leaf 1")
  before = user.sees("j")
  _ = user.press("w")
  user.resize((columns, rows))
  expect user.reads_name() == name

  _ = user.press("hi/?{each("\x1b", "w", "q")}")
  user.resize((80, 24))
  expect user.sees("") == before and not user.session.has_quit()
}

test "the tour in README.md" {
  var user = User.of(demo.open(), (80, 24))
  expect user.is_on("p") == "▾ compile_regex" and user.sees("").contains("the time spreads out")
  expect user.sees("z").contains("4,483 samples (37.3% of all)")
  expect user.sees("/malloc\r").contains("Match 1 of 5")
  expect user.is_on("i") == "▾ malloc" and user.sees("").contains("779 (17.4%) landed here")
  expect user.is_on("u") == "▾ malloc" and user.sees("").contains("983 (8.2%) landed here")
}

const mutual = "main;f;g;f;g;x 6,main;f;g;f 3,main;f;g 1"
const interpreter = "main;eval;apply;eval 99,main;eval;print 1"
const merged_away = "That function is merged into a recursion. Press r to go back."

test "r gathers a merge sort's time into one row, which the hot path then finds" {
  merges = "main;sort;merge 25,main;sort;sort;merge 25,main;sort;sort;sort;merge 25"
  var user = User("{merges},main;sort;sort;sort 5,main;load 20")
  expect user.title("r").starts_with("Top down, merged")
    and user.rows("") == [
      "[main (100.0%|0.0%)]",
      "main;sort ↻3 (80.0%|5.0%)",
      "main;sort;merge (75.0%|75.0%)",
      "main;load (20.0%|20.0%)",
    ]
  expect user.lands("p").0 == "main;sort;merge"
  expect user.lands("i").0 == "merge" and user.lands("p") == ("merge", all_alike)
  expect user.rows("e")[..3]
    == ["[merge (75.0%|75.0%)]", "merge;sort ↻3 (|75.0%)", "merge;sort;main (|75.0%)"]
}

test "a function's total comes from the real stacks, and may exceed that of its merged rows" {
  var user = User(mutual)
  expect user.rows("jjjr") == [
    "main (100.0%|0.0%)",
    "[main;f ↻2 (100.0%|30.0%)]",
    "main;f;g (70.0%|10.0%)",
    "main;f;g;x (60.0%|60.0%)",
  ]
  expect user.lands("r").0 == "main;f;g;f"
  expect user.reads("rj").details[1..] == [
    "This row    total 7 (70.0%), own 1 (10.0%)",
    "Everywhere  total 10 (100.0%), own 1 (10.0%)",
  ]
  expect user.rows("i").has("[g (100.0%|10.0%)]")
}

test "the mark comes before an inverted row's note" {
  var user = User("f;f;f 3,main;f;f 2")
  expect user.rows("ir") == ["[f ↻3  (3 with no caller) (100.0%|100.0%)]", "f;main (|40.0%)"]
  expect user.title("").starts_with("Inverted, merged")
  expect user.is_on("") == "▾ f ↻3  (3 with no caller)"
}

test "a long name is cut to make room for the mark, though not to less than 8 columns" {
  name = "com.example.server.RequestDispatcher.dispatch"
  var user = User("main;{name} 2000,{"{name};".repeat(1499)}{name} 1234")
  expect user.is_on("Gr") == "· com.example.server.…Dispatcher.dispatch ↻1,500"
  expect user.is_on("i") == "▾ com.example.se…tcher.dispatch ↻1,500  (+1,234)"
  user.resize((24, 24))
  expect user.is_on("").starts_with("▾ com.…tch ↻1,500")
}

test "merged, the demo has one row for each recursion, and the same culprit" {
  var user = User.of(demo.open(), (120, 200))
  rows = user.reads("re").rows
  for (name, figures) in [
    ("parse_pattern", "↻3 1,189 818"),
    ("eval_node", "↻3 916 263"),
    ("call_partial", " 27 27"),
  ] {
    [row] = rows.filter(row => row.name() == name) else panic("{name} doesn't have one row")
    expect "{row.note} {row.total.count} {row.own.count}" == figures
  }

  user.resize((80, 24))
  expect user.sees("/call_partial\r").contains("Everywhere  total 371 ")
  expect user.is_on("p") == "▾ compile_regex" and user.is_on("rp") == "▾ compile_regex"
  expect not user.sees("\x1b").contains("»") and not user.sees("r").contains("»")
}

test "a zoom into a merged row keeps its samples, and zooming out unmerged finds them again" {
  var user = User(mutual)
  rows: List<Text> = ["[g (100.0%|14.3%)]", "g;x (85.7%|85.7%)"]
  expect user.rows("rjjz") == rows and user.title("").starts_with("Top down, merged · 7 samples")
  expect user.rows("r") == rows and user.title("").starts_with("Top down · 7 samples")
  expect user.rows("u").has("[main;f;g (100.0%|10.0%)]")
  expect user.title("") == "Top down · 10 samples · app.folded"
}

test "r in a merged zoom shows the recursion from there" {
  var user = User(mutual)
  expect user.rows("rjzr") == [
    "[f (100.0%|0.0%)]",
    "f;g (100.0%|10.0%)",
    "f;g;f (90.0%|30.0%)",
    "f;g;f;g (60.0%|0.0%)",
    "f;g;f;g;x (60.0%|60.0%)",
  ]
  expect user.lands("jju").0 == "main;f;g;f"
    and user.title("") == "Top down · 10 samples · app.folded"
}

test "callers that a zoom has cut off aren't merged with, and zooming out unmerges if it has to" {
  var user = User(interpreter)
  expect user.rows("jjzr") == ["[apply (100.0%|0.0%)]", "apply;eval (100.0%|100.0%)"]
  expect user.lands("u") == ("main;eval;apply", "Unmerged, to stay on this function.")
  expect user.title("") == "Top down · 100 samples · app.folded"
  expect user.rows("zrju").has("[main;eval ↻2 (100.0%|99.0%)]")
  expect user.title("") == "Top down, merged · 100 samples · app.folded"
}

test "zooming out merged goes to the heaviest row, if none has the samples that I was on" {
  var user = User("m;a;x;m 5,m;b;x 1,m;c;x 2")
  expect user.lands("jzrj").0 == "a;x"
  expect user.lands("u").0 == "m;c;x" and user.title("").starts_with("Top down, merged")
}

test "r says when it has to leave my function, and only then" {
  var user = User(interpreter)
  _ = user.press("jj")
  for _ in 0..2 {
    expect user.lands("r") == ("main;eval", merged_away)
    expect user.lands("r") == ("main;eval;apply", key_hints)
  }

  expect user.lands("jr") == ("main;eval", key_hints)
}

test "a search says when its only matches have no merged row" {
  var user = User(interpreter)
  expect user.rows("jjr").has("[main;eval ↻2 (100.0%|99.0%)]") and user.lands("").1 == merged_away
  expect user.lands("r").0 == "main;eval;apply"
  expect user.sees("r/apply").contains("No match while merged. Press r.")
  for keys in ["\r", "n", "N"] {
    expect user.lands(keys).1 == "No match while merged. Press r."
  }

  expect user.lands("rgn") == ("main;eval;apply", "Match 1 of 1")
  expect user.lands("r/zzz\r").1 == "No match"
  expect user.lands("/p\r") == ("main;eval;print", "Match 1 of 1")
}

test "a merged search in a zoom goes by the functions that are in the zoom" {
  var user = User(interpreter)
  expect user.lands("rjz/apply\r").1 == "No match while merged. Press r."
  expect user.lands("/main\r").1 == "No match in this zoom"
  expect user.lands("jz/apply\r").1 == "No match in this zoom"
}

test "the merged and unmerged trees each keep their own folds" {
  var user = User(mutual)
  expect user.is_on("jjhr") == "▾ g" and user.is_on("r") == "▸ g"
  expect user.rows("gr").size == 4 and user.rows("jhgr").size == 3
  expect user.rows("jr").size == 2 and user.rows("gr").size == 3
}

test "a new inverted tree opens only the row that I had open" {
  var user = User("m;a 2,m;b 1")
  expect user.rows("jir").size == 3 and user.is_on("") == "▾ a"
  expect user.is_on("hjrgr") == "▸ a"

  user = User("m;a 2,m;b 1")
  expect user.rows("jijjr").size == 2 and user.is_on("") == "▸ b"
}

test "each of the four trees keeps its own hot path, until Esc clears them all" {
  var user = User(mutual)
  for key in ["", "r", "i", "r"] {
    expect not user.sees(key).contains("»") and user.sees("p").contains("»")
  }

  for key in ["i", "r", "i", "r"] { expect user.sees(key).contains("»") }
  _ = user.press(each("\x1b", "ijjz\x1bu"))
  for key in ["i", "r", "i", "r"] { expect not user.sees(key).contains("»") }
}

test "r isn't a command in a search, the help or a whole name" {
  var user = User(mutual)
  before = user.sees("")
  expect user.sees("{each("/", "?", "w")}r\x1b") == before
}

const uneven = "main;a 900,main;b 75,main;c 10,main;d 9,main;e 6"

test "t puts one dim line in place of the small rows, and t again brings them back" {
  var user = User(uneven, wide)
  untrimmed = user.sees("")
  expect user.title("t").starts_with("Top down, trimmed · 1,000 samples")
  expect user.rows("") == [
    "[main (1,000|0)]",
    "main;a (900|900)",
    "main;b (75|75)",
    "main;c (10|10)",
    "main;2 small rows (15|)",
  ]
  rows = user.reads("").rows
  expect rows[4].total.percent == "1.5%" and rows[4].own == reader.Gauge {}
  expect rows.map(row => row.is_dim) == [false, false, false, false, true]
  expect user.sees("t") == untrimmed
}

test "the line for small rows can't be selected, and trimming moves me off a small row" {
  var user = User(uneven, wide)
  expect user.is_on("t{end}") == "· c" and user.is_on(down) == "· c"
  expect user.rows("t")[3..] == ["[main;c (10|10)]", "main;d (9|9)", "main;e (6|6)"]
  expect user.is_on("G") == "· e" and user.is_on("t") == "· c"
}

test "a row that reads 1.0% may be small" {
  var user = User("main;a 9901,main;b 99", wide)
  expect user.reads("").rows[2].percents() == ("1.0%", "1.0%")
    and user.rows("")[2] == "main;b (99|99)"
  expect user.rows("t")[1..] == ["main;a (9,901|9,901)", "main;1 small row (99|)"]
}

test "the lines for small rows hang from their rows" {
  var user = User("m;a;x 900\nm;a;y 5\nm;b 80\nm;c 4\nm;d 3\nn 8", (70, 16))
  expect user.sees("t").lines().first_items(9).join("\n") == """
     Top down, trimmed · 1,000 samples · app.folded
      Total           Own         Function
      99.2% ██████   0.0%         ▾ m
      90.5% █████▍   0.0%         ├─▾ a
      90.0% █████▍  90.0% █████▍  │ ├─· x
       0.5% ▏                     │ └─… 1 small row
       8.0% ▌        8.0% ▌       ├─· b
       0.7% ▏                     └─… 2 small rows
       0.8% ▏                     … 1 small row
    """
}

test "trimming keeps the folds, and e and c reach the hidden rows" {
  var user = User("main;a 991,main;b;c 5,main;b;d 4", wide)
  expect user.sees("").contains("▸ b") and user.sees("tt").contains("▸ b")
  expect user.rows("te")[1..] == ["main;a (991|991)", "main;1 small row (9|)"]
  expect user.rows("t")[2..] == ["main;b (9|0)", "main;b;c (5|5)", "main;b;d (4|4)"]
  expect user.sees("tc t").contains("▸ b")
}

fn equal_lines(count: Size) -> Text { List.filled_by(count, n => "f{n + 1} 1").join(",") }

test "t changes nothing if every row is small, and hides nothing if none is" {
  var user = User(equal_lines(200), wide)
  before = user.rows("jj")
  expect user.lands("t") == ("f3", "Every row is under 1%.") and user.rows("") == before
  expect not user.title("").contains("trimmed") and user.is_on("G") == "· f200"

  user = User(equal_lines(100), wide)
  expect user.title("t").starts_with("Top down, trimmed")
  for n in 2..=100 { expect user.is_on("j") == "· f{n}" }
  expect not user.sees("").contains("small")
}

test "t isn't a command in a search, the help or a whole name" {
  var user = User(uneven, wide)
  before = user.sees("")
  expect user.sees("{each("/", "?", "w")}t\x1b") == before
}

const with_io = "main;big 950,main;io;read 44,main;io;seek 5,main;io 1"

test "a zoom stays trimmed, to 1% of the zoom" {
  var user = User(with_io, wide)
  before = user.rows("tjj")
  expect before[2..] == ["[main;io (50|1)]", "main;io;read (44|44)", "main;io;1 small row (5|)"]
  expect user.title("z").starts_with("Top down, trimmed · 50 samples")
  expect user.rows("") == ["[io (50|1)]", "io;read (44|44)", "io;seek (5|5)"]
  expect user.reads("").rows[2].percents() == ("10.0%", "10.0%")
  expect user.rows("u") == before
}

test "inverted, a row is small by its Own, and the line for small rows has no Total" {
  var user = User("main;a;x 600,main;b;x 5,main;c;x 4,main;y 385,main;z 6", wide)
  expect user.lands("jj").0 == "main;a;x" and user.title("ti").starts_with("Inverted, trimmed")
  expect user.rows("")
    == ["[x (609|609)]", "x;a (|600)", "x;2 small rows (|9)", "y (385|385)", "1 small row (|6)"]
  expect user.lands(down).0 == "x;a" and user.lands(down).0 == "y"
}

test "trimming is one setting, for the views that I come back to as well" {
  var user = User("main;big 940,main;io;read 44,main;io;seek 5,main;io 11", wide)
  (away, back) = each(("i", "i"), ("r", "r"), ("z", "u"), ("izr", "uri"))
  untrimmed = user.rows("jj")
  expect user.title("{away}t{back}").starts_with("Top down, trimmed")
  expect user.rows("").has("main;io;1 small row (5|)")
  expect user.title("{away}t{back}").starts_with("Top down · ") and user.rows("") == untrimmed
}

test "inverting keeps me on my function even if its row is small, until I move off it" {
  var user = User("main;a 990,main;b 6,main 4", wide)
  expect user.rows("ti") == ["a (990|990)", "[main (1,000|4)]", "1 small row (|6)"]
  expect user.title("").starts_with("Inverted, trimmed")
  expect user.lands("ii").0 == "main"
  expect user.rows("k") == ["[a (990|990)]", "2 small rows (|10)"]
}

test "a trimmed view in which every row is small still has my row, and can be untrimmed" {
  var user = User(equal_lines(200).replace("f", "main;f"), wide)
  rows: List<Text> = ["f1 (1|1)", "[f1;main (|1)]", "199 small rows (|199)"]
  expect user.rows("ti") == rows and user.rows("j") == rows
  expect user.title("t").starts_with("Inverted · ") and user.lands("").0 == "f1;main"
  expect user.lands("t") == ("f1;main", "Every row is under 1%.")
}

test "zooming out keeps me on a row that's small in the wider view" {
  var user = User(with_io, wide)
  expect user.rows("tjjzGu")[3..] == ["main;io;read (44|44)", "[main;io;seek (5|5)]"]
}

test "unmerging keeps me on my function even if all of its rows are small" {
  var user = User("main;g 900,main;f;x 6,main;f;f;x 6,main;f;f 88", wide)
  expect user.lands("rtG").0 == "main;f;x" and user.lands("r").0 == "main;f;f;x"
  expect user.title("").starts_with("Top down, trimmed")
}

test "the hot path lands where it would untrimmed, even on a small row" {
  var user = User("main;a 985,main;b;c 9,main;b;d 2,main;b;e 1,main;b 3", wide)
  untrimmed = user.lands("GP")
  expect untrimmed.0 == "main;b;c" and user.lands("tP") == untrimmed
  expect user.rows("")[3..] == ["[main;b;c (9|9)]", "main;b;2 small rows (3|)"]

  // The line that the row then gives way to doesn't take its mark.
  expect user.sees("").count("»") == 2 and user.sees("k").count("»") == 1
}

const only_small = "Only small rows match. Press t."

test "a search says when only small rows match, and finds them once merging has added them up" {
  var user = User("main;g 900,main;f;x 6,main;f;f;x 6,main;f;f 88", wide)
  expect user.rows("t")[2..] == [
    "main;f (100|0)",
    "main;f;f (94|88)",
    "main;f;f;1 small row (6|)",
    "main;f;1 small row (6|)",
  ]
  expect user.lands("G").0 == "main;f;f" and user.lands(right).0 == "main;f;f"
  expect user.sees("/x").contains(only_small)
  for keys in ["\r", "n", "N"] { expect user.lands(keys) == ("main;f;f", only_small) }

  expect user.lands("/zzz\r").1 == "No match"
  expect user.title("{home}r").starts_with("Top down, merged, trimmed")
  expect user.rows("")[2..] == ["main;f ↻2 (100|88)", "main;f;x (12|12)"]
  expect user.lands("/x\r") == ("main;f;x", "Match 1 of 1")
}

test "trimmed, a search counts and visits only the rows that aren't small" {
  var user = User("m;a;x 900,m;b;x 10,m;b;y 10,m;c;x 9,m;xx 71", wide)
  expect user.lands("t/x\r") == ("m;a;x", "Match 1 of 3. Press n for the next.")
  for path in ["m;b;x", "m;xx", "m;a;x"] { expect user.lands("n").0 == path }

  expect user.lands("tnn") == ("m;c;x", "Match 3 of 4. Press n for the next.")
}

test "a search that's merged and trimmed names the key that would help" {
  var user = User("main;eval;apply;eval 995,main;eval;print 5", wide)
  expect user.lands("rt/apply\r").1 == "No match while merged. Press r."
  expect user.lands("/p\r").1 == only_small
}

test "a resize keeps my row of a trimmed view on the screen, even a small one" {
  var user = User(with_io, wide)
  (keys, row) = each(("tG", "· read"), ("tjjzGu", "· seek"))
  _ = user.press(keys)
  user.resize((each(16, 32, 200), each(1, 2, 3, 5, 12)))
  expect user.is_on("") == row
}

test "in a deep stack, a line for small rows gives its depth as a row would" {
  var user = User("m;a;x 1,m;a;{"f;".repeat(39)}g 999")
  expect user.sees("tG").contains("‹2 … 1 small row")
}

test "inverting counts the samples that a row shares at every level of a recursion" {
  var user = User("main;a;f 40,main;b;f;f 30,main;b;f;f;f 30", wide)
  expect user.selects("i{home}i") == "main;b;f (60|0)" and user.selects("i") == "f (100|100)"

  levels = List.filled_by(98, n => "main;b{";f".repeat(n + 1)} 1").join(",")
  user = User("main;a;f 2,{levels}", wide)
  expect user.selects("i{home}i") == "main;b;f (98|1)"
}

test "inverting from the top down counts every level of a recursion, and takes the higher of a tie" {
  var user = User("main;f;f;x 30,main;f;f;f;x 30,main;f;y 40", wide)
  expect user.selects("{down}i") == "x;f (|60)" and user.selects("i") == "main;f (100|0)"
}

test "inverting takes the lighter of two rows that share as many samples" {
  var user = User("main;f;f 10,main;f;x 5", wide)
  expect user.selects("i{home}i") == "main;f;f (10|10)"
}

const spreads_out = "Hot path: the time spreads out here. To go on, pick a call and press P."
const own_code = "Hot path: this function's own code is its largest cost."

test "the hot path doesn't blame own code that's under a third of its row" {
  for (lines, reason) in [
    ("main 1,{List.filled_by(99, n => "main;f{n} 1").join(",")}", spreads_out),
    ("main 29,main;a 20,main;b 20,main;c 20", spreads_out),
    ("main 30,main;a 20,main;b 20,main;c 20", own_code),
  ] {
    var user = User(lines, wide)
    expect user.lands(each("p", "P")) == ("main", reason)
  }
}

// A stack of `f` 30 deep, with a small row at each level above its last.
fn small_at_each_level() -> Text {
  small = List.filled_by(30, depth => "main;{"f;".repeat(depth)}s 90").join(",")
  "main{";f".repeat(30)} 10000,{small}"
}

// The selected line and each one after it, by name alone, since their paths are out of sight.
fn from_selected(seen: reader.Screen) -> List<Text> {
  seen.rows[seen.position()..].map(row => reader.Row { ..row, path: [row.name()] }.describe())
}

test "the last line for small rows that fits stands for all the rest" {
  var user = User(small_at_each_level())
  (deepest, single) = (Text("f (78.7%|78.7%)"), Text("1 small row (0.7%|)"))
  expect from_selected(user.reads("t{end}"))
    == [deepest] + List.filled(15, single) + ["15 more small rows (10.6%|)"]
  expect user.sees("").contains("… 15 more small rows") and user.reads("").position() == 0

  user.resize((80, 50))
  expect from_selected(user.reads("")) == [deepest] + List.filled(30, single)
}

test "one line under the selected row stands for them all, and with none the row stays" {
  var user = User(small_at_each_level())
  _ = user.press("tG")
  user.resize((80, 3))
  expect user.is_on("") == "· f" and user.sees("").contains("21.3% ")
  expect user.sees("").lines()[1].ends_with("… 30 more small rows")

  user.resize((80, each(1, 2)))
  expect user.is_on("") == "· f" and not user.sees("").contains("small")
}

test "a cut name has whole flags on both sides" {
  flags = "🇩🇪".repeat(2000)
  var user = User(List.filled_by(20, n => "{n + 1}{flags} 1\n").join(""), (120, 30))
  for number in 1..=20 {
    (start, some(rest)) = user.is_on("").cut_text("…") else panic("it isn't cut")
    expect start.ends_with("🇩🇪") and start.replace("🇩🇪", "") == "· {number}"
    expect rest.starts_with("🇩🇪") and rest.replace("🇩🇪", "") == ""
    _ = user.press(down)
  }
}

const small_chain = "main;big 999,main;a;b;c 1"

test "a search from a small row can take the screen's only line" {
  var user = User(small_chain, (80, 1))
  expect user.is_on("Gztpu") == "· c"
  (typed, found) = each(("b", "Match 1 of 1"), ("i", "Match 1 of 2"))
  line = user.sees("/{typed}")
  expect line.contains("Search: {typed}") and line.contains(found)
  expect user.is_on("\r") == if typed == "b" { "· big" } else { "▾ main" }
}

test "a trimmed view that lands on a small row stays trimmed, and shows it until I move off" {
  var user = User(small_chain, wide)
  expect user.title("Gztpu").starts_with("Top down, trimmed")
  expect user.rows("")[1..]
    == ["main;big (999|999)", "main;a (1|0)", "main;a;b (1|0)", "[main;a;b;c (1|1)]"]
  expect user.rows(home)[1..] == ["main;big (999|999)", "main;1 small row (1|)"]
}

// The layout changes at a few rows and columns, so most sizes are drawn from those.
type FewColumns = Int where 0 <= it <= 8
type FewRows = Int where 0 <= it <= 5
type ScreenSize = tiny(FewColumns, FewRows) | low(u8, FewRows) | other(u8, u8)

fn ScreenSize.pair(self) -> (Int, Int) {
  match self {
    :tiny(columns, rows) => (columns, rows)
    :low(columns, rows) => (columns, rows)
    :other(columns, rows) => (columns, rows / 8)
  }
}

type Happening = typed(Typing) | resized(ScreenSize)
type Happenings = List<Happening> where it.size <= 12

test "no key stops with a bug, on a screen of any size" (first: ScreenSize, then: Happenings) {
  set_time_limit(120s)
  lines = "main;big;f;f;x 999,{"界".repeat(50)};x 20,main;big;s 1,main;big;f;s 1,z;a;z;b;c 1"
  openings: List<List<Happening>> = [[], [:typed(:small_row)]]
  for opening in openings {
    var user = User(lines, first.pair())
    for happening in opening + then {
      match happening {
        :typed(typing) => user.session.send_keys(typing.keys, uses_alt: false)
        :resized(size) => user.resize(size.pair())
      }

      _ = user.press("")
    }
  }
}

test "a move off a small row needs no line to draw on" {
  var user = User(small_chain, wide)
  user.resize((80, 1))
  _ = user.press("Gztpu")
  user.resize((0, 0))
  _ = user.press("g")
  user.resize((80, 1))
  expect user.is_on("") == "▾ main"
}

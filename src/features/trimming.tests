// Trimming the small rows away with `t`.
import ../fixtures { small_chain }
import ../reader
import ../user { User, down, end, home, wide }
import ./messages { all_small }

const uneven = "main;a 900,main;b 75,main;c 10,main;d 9,main;e 6"
const with_io = "main;big 950,main;io;read 44,main;io;seek 5,main;io 1"

fn equal_lines(count: Size) -> Text { List.filled_by(count, n => "f{n + 1} 1").join(",") }

// A stack of `f` 30 deep, with a small row at each level above its last.
fn small_at_each_level() -> Text {
  small = List.filled_by(30, depth => "main;{"f;".repeat(depth)}s 90").join(",")
  "main{";f".repeat(30)} 10000,{small}"
}

// The selected line and each one after it, by name alone, since their paths are out of sight.
fn from_selected(seen: reader.Screen) -> List<Text> {
  seen.rows[seen.position()..].map(row => reader.Row { ..row, path: [row.name()] }.describe())
}

test "t puts one dim line in place of the small rows, and t again brings them back" {
  var user = User(uneven, wide)
  untrimmed = user.sees("")
  expect user.title("t").starts_with("Top down, trimmed · 1,000 samples")
  expect user.rows("") == [
    "[main (1,000|0)]",
    "main;a (900|900)",
    "main;b (75|75)",
    "main;c (10|10)",
    "main;2 small rows (15|)",
  ]
  rows = user.reads("").rows
  expect rows[4].total.percent == "1.5%" and rows[4].own == reader.Gauge {}
  expect rows.map(row => row.is_dim) == [false, false, false, false, true]
  expect user.sees("t") == untrimmed
}

test "the line for small rows can't be selected, and trimming moves me off a small row" {
  var user = User(uneven, wide)
  expect user.is_on("t{end}") == "· c" and user.is_on(down) == "· c"
  expect user.rows("t")[3..] == ["[main;c (10|10)]", "main;d (9|9)", "main;e (6|6)"]
  expect user.is_on("G") == "· e" and user.is_on("t") == "· c"
}

test "a row that reads 1.0% may be small" {
  var user = User("main;a 9901,main;b 99", wide)
  expect user.reads("").rows[2].percents() == ("1.0%", "1.0%")
    and user.rows("")[2] == "main;b (99|99)"
  expect user.rows("t")[1..] == ["main;a (9,901|9,901)", "main;1 small row (99|)"]
}

test "the lines for small rows hang from their rows" {
  var user = User("m;a;x 900\nm;a;y 5\nm;b 80\nm;c 4\nm;d 3\nn 8", (70, 16))
  expect user.sees("t").lines().first_items(9).join("\n") == """
     Top down, trimmed · 1,000 samples · app.folded
      Total           Own         Function
      99.2% ██████   0.0%         ▾ m
      90.5% █████▍   0.0%         ├─▾ a
      90.0% █████▍  90.0% █████▍  │ ├─· x
       0.5% ▏                     │ └─… 1 small row
       8.0% ▌        8.0% ▌       ├─· b
       0.7% ▏                     └─… 2 small rows
       0.8% ▏                     … 1 small row
    """
}

test "in a deep stack, a line for small rows gives its depth as a row would" {
  var user = User("m;a;x 1,m;a;{"f;".repeat(39)}g 999")
  expect user.sees("tG").contains("‹2 … 1 small row")
}

test "inverted, a row is small by its Own, and the line for small rows has no Total" {
  var user = User("main;a;x 600,main;b;x 5,main;c;x 4,main;y 385,main;z 6", wide)
  expect user.lands("jj").0 == "main;a;x" and user.title("ti").starts_with("Inverted, trimmed")
  expect user.rows("")
    == ["[x (609|609)]", "x;a (|600)", "x;2 small rows (|9)", "y (385|385)", "1 small row (|6)"]
  expect user.lands(down).0 == "x;a" and user.lands(down).0 == "y"
}

test "trimming keeps the folds, and e and c reach the hidden rows" {
  var user = User("main;a 991,main;b;c 5,main;b;d 4", wide)
  expect user.sees("").contains("▸ b") and user.sees("tt").contains("▸ b")
  expect user.rows("te")[1..] == ["main;a (991|991)", "main;1 small row (9|)"]
  expect user.rows("t")[2..] == ["main;b (9|0)", "main;b;c (5|5)", "main;b;d (4|4)"]
  expect user.sees("tc t").contains("▸ b")
}

test "t changes nothing if every row is small, and hides nothing if none is" {
  var user = User(equal_lines(200), wide)
  before = user.rows("jj")
  expect user.lands("t") == ("f3", all_small) and user.rows("") == before
  expect not user.title("").contains("trimmed") and user.is_on("G") == "· f200"

  user = User(equal_lines(100), wide)
  expect user.title("t").starts_with("Top down, trimmed")
  for n in 2..=100 { expect user.is_on("j") == "· f{n}" }
  expect not user.sees("").contains("small")
}

test "t isn't a command in a search, the help or a whole name" {
  var user = User(uneven, wide)
  before = user.sees("")
  expect user.sees("{each("/", "?", "w")}t\x1b") == before
}

test "trimming is one setting, for the views that I come back to as well" {
  var user = User("main;big 940,main;io;read 44,main;io;seek 5,main;io 11", wide)
  (away, back) = each(("i", "i"), ("r", "r"), ("z", "u"), ("izr", "uri"))
  untrimmed = user.rows("jj")
  expect user.title("{away}t{back}").starts_with("Top down, trimmed")
  expect user.rows("").has("main;io;1 small row (5|)")
  expect user.title("{away}t{back}").starts_with("Top down · ") and user.rows("") == untrimmed
}

test "a zoom stays trimmed, to 1% of the zoom" {
  var user = User(with_io, wide)
  before = user.rows("tjj")
  expect before[2..] == ["[main;io (50|1)]", "main;io;read (44|44)", "main;io;1 small row (5|)"]
  expect user.title("z").starts_with("Top down, trimmed · 50 samples")
  expect user.rows("") == ["[io (50|1)]", "io;read (44|44)", "io;seek (5|5)"]
  expect user.reads("").rows[2].percents() == ("10.0%", "10.0%")
  expect user.rows("u") == before
}

test "inverting keeps me on my function even if its row is small, until I move off it" {
  var user = User("main;a 990,main;b 6,main 4", wide)
  expect user.rows("ti") == ["a (990|990)", "[main (1,000|4)]", "1 small row (|6)"]
  expect user.title("").starts_with("Inverted, trimmed")
  expect user.lands("ii").0 == "main"
  expect user.rows("k") == ["[a (990|990)]", "2 small rows (|10)"]
}

test "a trimmed view in which every row is small still has my row, and can be untrimmed" {
  var user = User(equal_lines(200).replace("f", "main;f"), wide)
  rows: List<Text> = ["f1 (1|1)", "[f1;main (|1)]", "199 small rows (|199)"]
  expect user.rows("ti") == rows and user.rows("j") == rows
  expect user.title("t").starts_with("Inverted · ") and user.lands("").0 == "f1;main"
  expect user.lands("t") == ("f1;main", all_small)
}

test "zooming out keeps me on a row that's small in the wider view" {
  var user = User(with_io, wide)
  expect user.rows("tjjzGu")[3..] == ["main;io;read (44|44)", "[main;io;seek (5|5)]"]
}

test "unmerging keeps me on my function even if all of its rows are small" {
  var user = User("main;g 900,main;f;x 6,main;f;f;x 6,main;f;f 88", wide)
  expect user.lands("rtG").0 == "main;f;x" and user.lands("r").0 == "main;f;f;x"
  expect user.title("").starts_with("Top down, trimmed")
}

test "the hot path lands where it would untrimmed, even on a small row" {
  var user = User("main;a 985,main;b;c 9,main;b;d 2,main;b;e 1,main;b 3", wide)
  untrimmed = user.lands("GP")
  expect untrimmed.0 == "main;b;c" and user.lands("tP") == untrimmed
  expect user.rows("")[3..] == ["[main;b;c (9|9)]", "main;b;2 small rows (3|)"]

  // The line that the row then gives way to doesn't take its mark.
  expect user.sees("").count("»") == 2 and user.sees("k").count("»") == 1
}

test "a trimmed view that lands on a small row stays trimmed, and shows it until I move off" {
  var user = User(small_chain, wide)
  expect user.title("Gztpu").starts_with("Top down, trimmed")
  expect user.rows("")[1..]
    == ["main;big (999|999)", "main;a (1|0)", "main;a;b (1|0)", "[main;a;b;c (1|1)]"]
  expect user.rows(home)[1..] == ["main;big (999|999)", "main;1 small row (1|)"]
}

test "a resize keeps my row of a trimmed view on the screen, even a small one" {
  var user = User(with_io, wide)
  (keys, row) = each(("tG", "· read"), ("tjjzGu", "· seek"))
  _ = user.press(keys)
  user.resize((each(16, 32, 200), each(1, 2, 3, 5, 12)))
  expect user.is_on("") == row
}

test "a move off a small row needs no line to draw on" {
  var user = User(small_chain, wide)
  user.resize((80, 1))
  _ = user.press("Gztpu")
  user.resize((0, 0))
  _ = user.press("g")
  user.resize((80, 1))
  expect user.is_on("") == "▾ main"
}

test "the last line for small rows that fits stands for all the rest" {
  var user = User(small_at_each_level())
  (deepest, single) = (Text("f (78.7%|78.7%)"), Text("1 small row (0.7%|)"))
  expect from_selected(user.reads("t{end}"))
    == [deepest] + List.filled(15, single) + ["15 more small rows (10.6%|)"]
  expect user.sees("").contains("… 15 more small rows") and user.reads("").position() == 0

  user.resize((80, 50))
  expect from_selected(user.reads("")) == [deepest] + List.filled(30, single)
}

test "one line under the selected row stands for them all, and with none the row stays" {
  var user = User(small_at_each_level())
  _ = user.press("tG")
  user.resize((80, 3))
  expect user.is_on("") == "· f" and user.sees("").contains("21.3% ")
  expect user.sees("").lines()[1].ends_with("… 30 more small rows")

  user.resize((80, each(1, 2)))
  expect user.is_on("") == "· f" and not user.sees("").contains("small")
}

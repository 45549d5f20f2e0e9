// Merging recursion with `r`.
import ../demo
import ../fixtures { interpreter, mutual }
import ../user { User }
import ./messages { all_alike, key_hints, merged_away }

test "r gathers a merge sort's time into one row, which the hot path then finds" {
  merges = "main;sort;merge 25,main;sort;sort;merge 25,main;sort;sort;sort;merge 25"
  var user = User("{merges},main;sort;sort;sort 5,main;load 20")
  expect user.title("r").starts_with("Top down, merged")
    and user.rows("") == [
      "[main (100.0%|0.0%)]",
      "main;sort ↻3 (80.0%|5.0%)",
      "main;sort;merge (75.0%|75.0%)",
      "main;load (20.0%|20.0%)",
    ]
  expect user.lands("p").0 == "main;sort;merge"
  expect user.lands("i").0 == "merge" and user.lands("p") == ("merge", all_alike)
  expect user.rows("e")[..3]
    == ["[merge (75.0%|75.0%)]", "merge;sort ↻3 (|75.0%)", "merge;sort;main (|75.0%)"]
}

test "a function's total comes from the real stacks, and may exceed that of its merged rows" {
  var user = User(mutual)
  expect user.rows("jjjr") == [
    "main (100.0%|0.0%)",
    "[main;f ↻2 (100.0%|30.0%)]",
    "main;f;g (70.0%|10.0%)",
    "main;f;g;x (60.0%|60.0%)",
  ]
  expect user.lands("r").0 == "main;f;g;f"
  expect user.reads("rj").details[1..] == [
    "This row    total 7 (70.0%), own 1 (10.0%)",
    "Everywhere  total 10 (100.0%), own 1 (10.0%)",
  ]
  expect user.rows("i").has("[g (100.0%|10.0%)]")
}

test "the mark comes before an inverted row's note" {
  var user = User("f;f;f 3,main;f;f 2")
  expect user.rows("ir") == ["[f ↻3  (3 with no caller) (100.0%|100.0%)]", "f;main (|40.0%)"]
  expect user.title("").starts_with("Inverted, merged")
  expect user.is_on("") == "▾ f ↻3  (3 with no caller)"
}

test "merged, the demo has one row for each recursion, and the same culprit" {
  var user = User.of(demo.open(), (120, 200))
  rows = user.reads("re").rows
  for (name, figures) in [
    ("parse_pattern", "↻3 1,189 818"),
    ("eval_node", "↻3 916 263"),
    ("call_partial", " 27 27"),
  ] {
    [row] = rows.filter(row => row.name() == name) else panic("{name} doesn't have one row")
    expect "{row.note} {row.total.count} {row.own.count}" == figures
  }

  user.resize((80, 24))
  expect user.sees("/call_partial\r").contains("Everywhere  total 371 ")
  expect user.is_on("p") == "▾ compile_regex" and user.is_on("rp") == "▾ compile_regex"
  expect not user.sees("\x1b").contains("»") and not user.sees("r").contains("»")
}

test "r says when it has to leave my function, and only then" {
  var user = User(interpreter)
  _ = user.press("jj")
  for _ in 0..2 {
    expect user.lands("r") == ("main;eval", merged_away)
    expect user.lands("r") == ("main;eval;apply", key_hints)
  }

  expect user.lands("jr") == ("main;eval", key_hints)
}

test "r isn't a command in a search, the help or a whole name" {
  var user = User(mutual)
  before = user.sees("")
  expect user.sees("{each("/", "?", "w")}r\x1b") == before
}

test "the merged and unmerged trees each keep their own folds" {
  var user = User(mutual)
  expect user.is_on("jjhr") == "▾ g" and user.is_on("r") == "▸ g"
  expect user.rows("gr").size == 4 and user.rows("jhgr").size == 3
  expect user.rows("jr").size == 2 and user.rows("gr").size == 3
}

test "a new inverted tree opens only the row that I had open" {
  var user = User("m;a 2,m;b 1")
  expect user.rows("jir").size == 3 and user.is_on("") == "▾ a"
  expect user.is_on("hjrgr") == "▸ a"

  user = User("m;a 2,m;b 1")
  expect user.rows("jijjr").size == 2 and user.is_on("") == "▸ b"
}

test "each of the four trees keeps its own hot path, until Esc clears them all" {
  var user = User(mutual)
  for key in ["", "r", "i", "r"] {
    expect not user.sees(key).contains("»") and user.sees("p").contains("»")
  }

  for key in ["i", "r", "i", "r"] { expect user.sees(key).contains("»") }
  _ = user.press(each("\x1b", "ijjz\x1bu"))
  for key in ["i", "r", "i", "r"] { expect not user.sees(key).contains("»") }
}

test "a zoom into a merged row keeps its samples, and zooming out unmerged finds them again" {
  var user = User(mutual)
  rows: List<Text> = ["[g (100.0%|14.3%)]", "g;x (85.7%|85.7%)"]
  expect user.rows("rjjz") == rows and user.title("").starts_with("Top down, merged · 7 samples")
  expect user.rows("r") == rows and user.title("").starts_with("Top down · 7 samples")
  expect user.rows("u").has("[main;f;g (100.0%|10.0%)]")
  expect user.title("") == "Top down · 10 samples · app.folded"
}

test "r in a merged zoom shows the recursion from there" {
  var user = User(mutual)
  expect user.rows("rjzr") == [
    "[f (100.0%|0.0%)]",
    "f;g (100.0%|10.0%)",
    "f;g;f (90.0%|30.0%)",
    "f;g;f;g (60.0%|0.0%)",
    "f;g;f;g;x (60.0%|60.0%)",
  ]
  expect user.lands("jju").0 == "main;f;g;f"
    and user.title("") == "Top down · 10 samples · app.folded"
}

test "callers that a zoom has cut off aren't merged with, and zooming out unmerges if it has to" {
  var user = User(interpreter)
  expect user.rows("jjzr") == ["[apply (100.0%|0.0%)]", "apply;eval (100.0%|100.0%)"]
  expect user.lands("u") == ("main;eval;apply", "Unmerged, to stay on this function.")
  expect user.title("") == "Top down · 100 samples · app.folded"
  expect user.rows("zrju").has("[main;eval ↻2 (100.0%|99.0%)]")
  expect user.title("") == "Top down, merged · 100 samples · app.folded"
}

test "zooming out merged goes to the heaviest row, if none has the samples that I was on" {
  var user = User("m;a;x;m 5,m;b;x 1,m;c;x 2")
  expect user.lands("jzrj").0 == "a;x"
  expect user.lands("u").0 == "m;c;x" and user.title("").starts_with("Top down, merged")
}

// Searching with `/`, `n` and `N`, in plain, zoomed, merged and trimmed views.
import ../fixtures { branching, example, interpreter, small_chain }
import ../user { User, backspace, home, right, wide }
import ./messages { merged_away, not_while_merged, only_small }

test "a search jumps as it's typed, and n and N go round its matches" {
  var user = User(example, (70, 20))
  expect user.is_on("c/ALL") == "· alloc" and user.sees("").contains("Match 1 of 3")
  expect user.sees("\r").contains("This row    total 45 ")
  for keys in [("n", 6), ("n", 5), ("n", 45), ("N", 5)] {
    expect user.sees(keys.0).contains("This row    total {keys.1} ")
  }
}

test "a search marks the names that match, and no others, until Esc" {
  var user = User("main;read 3,main;write 2,main;write;pread 1")
  for (keys, marked) in [("/read\r", ["", "read", "", "pread"]), ("\x1b", ["", "", "", ""])] {
    seen = user.reads(keys)
    expect seen.rows.map(row => row.name()) == ["main", "read", "write", "pread"]
    expect seen.rows.map(row => row.green) == marked.map(name => Text(name))
    expect seen.rows.map(row => row.underlined) == marked.map(name => Text(name))
  }
}

test "keys that are typed into a search aren't commands" {
  var user = User(example, (70, 20))
  expect user.sees("/qizp").contains("No match") and not user.session.has_quit()
  expect user.sees("\r").contains("Top down · 100 samples") and user.is_on("j") == "▾ eval"
}

test "Esc leaves everything as it was before the search" {
  var user = User(example, (70, 20))
  before = user.sees("j")
  expect user.is_on("/write") == "· write"
  expect user.sees("\x1b") == before
}

test "Esc brings back the search before it" {
  var user = User(example, (70, 20))
  expect user.is_on("/alloc\r/write") == "· write"
  _ = user.press("\x1b")
  expect user.sees("n").contains("Match 2 of 3")
}

test "the matches for half a word don't leave their branches open" {
  var user = User(example, (70, 20))
  expect user.sees("/w").contains("· write")
  expect user.sees("x").contains("▸ log") and user.is_on("\r") == "▾ main"
}

test "n and N need a search, which an empty one leaves in place and Esc clears" {
  var user = User(branching, wide)
  for key in ["n", "N"] { expect user.lands(key) == ("main", "Press / to search.") }

  expect user.lands("/c\rg/\r").0 == "main"
  expect user.lands("n") == ("main;a;c", "Match 1 of 1")
  _ = user.press("\x1b")
  expect user.lands("n").1 == "Press / to search."
}

test "Backspace in a search goes to the match for what's left, and then to where I began" {
  var user = User(branching, wide)
  (path, line) = user.lands("j/xq")
  expect path == "main;a" and line.starts_with("Search: xq ") and line.ends_with(" No match")

  (found, shorter) = user.lands(backspace)
  expect found == "main;a;b;x" and shorter.ends_with(" Match 1 of 1")
  expect user.lands(backspace) == ("main;a", "Search: part of a name")
}

test "a search stays inside a zoom" {
  var user = User(example, (70, 20))
  expect user.sees("jz/read\r").contains("No match in this zoom")
  expect user.is_on("un") == "· read"
}

test "a search says when its only matches have no merged row" {
  var user = User(interpreter)
  expect user.rows("jjr").has("[main;eval ↻2 (100.0%|99.0%)]") and user.lands("").1 == merged_away
  expect user.lands("r").0 == "main;eval;apply"
  expect user.sees("r/apply").contains(not_while_merged)
  for keys in ["\r", "n", "N"] { expect user.lands(keys).1 == not_while_merged }

  expect user.lands("rgn") == ("main;eval;apply", "Match 1 of 1")
  expect user.lands("r/zzz\r").1 == "No match"
  expect user.lands("/p\r") == ("main;eval;print", "Match 1 of 1")
}

test "a merged search in a zoom goes by the functions that are in the zoom" {
  var user = User(interpreter)
  expect user.lands("rjz/apply\r").1 == not_while_merged
  expect user.lands("/main\r").1 == "No match in this zoom"
  expect user.lands("jz/apply\r").1 == "No match in this zoom"
}

test "a search says when only small rows match, and finds them once merging has added them up" {
  var user = User("main;g 900,main;f;x 6,main;f;f;x 6,main;f;f 88", wide)
  expect user.rows("t")[2..] == [
    "main;f (100|0)",
    "main;f;f (94|88)",
    "main;f;f;1 small row (6|)",
    "main;f;1 small row (6|)",
  ]
  expect user.lands("G").0 == "main;f;f" and user.lands(right).0 == "main;f;f"
  expect user.sees("/x").contains(only_small)
  for keys in ["\r", "n", "N"] { expect user.lands(keys) == ("main;f;f", only_small) }

  expect user.lands("/zzz\r").1 == "No match"
  expect user.title("{home}r").starts_with("Top down, merged, trimmed")
  expect user.rows("")[2..] == ["main;f ↻2 (100|88)", "main;f;x (12|12)"]
  expect user.lands("/x\r") == ("main;f;x", "Match 1 of 1")
}

test "trimmed, a search counts and visits only the rows that aren't small" {
  var user = User("m;a;x 900,m;b;x 10,m;b;y 10,m;c;x 9,m;xx 71", wide)
  expect user.lands("t/x\r") == ("m;a;x", "Match 1 of 3. Press n for the next.")
  for path in ["m;b;x", "m;xx", "m;a;x"] { expect user.lands("n").0 == path }

  expect user.lands("tnn") == ("m;c;x", "Match 3 of 4. Press n for the next.")
}

test "a search that's merged and trimmed names the key that would help" {
  var user = User("main;eval;apply;eval 995,main;eval;print 5", wide)
  expect user.lands("rt/apply\r").1 == not_while_merged
  expect user.lands("/p\r").1 == only_small
}

test "a search from a small row can take the screen's only line" {
  var user = User(small_chain, (80, 1))
  expect user.is_on("Gztpu") == "· c"
  (typed, found) = each(("b", "Match 1 of 1"), ("i", "Match 1 of 2"))
  line = user.sees("/{typed}")
  expect line.contains("Search: {typed}") and line.contains(found)
  expect user.is_on("\r") == if typed == "b" { "· big" } else { "▾ main" }
}

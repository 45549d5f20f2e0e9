// Where `p` and `P` land, what they mark and what they say.
import ../fixtures { example }
import ../user { User, wide }
import ./messages { adds_up, all_alike, branched_off, nearly_alike, own_code, spreads_out }

const recursive = """
  main;walk 20
  main;walk;walk 20
  main;walk;walk;walk 25
  main;walk;walk;walk;log 35
  """

const demo_text: [u8] = embed "../demo.folded"

test "p marks the hot path from the top, and Esc clears it" {
  var user = User(example, (70, 20))
  expect user.is_on("cGp") == "· alloc" and user.app.view.outline.selected_node().samples == 45
  expect user.sees("").count("»") == 4 and user.sees("").contains("own code is its largest cost")
  expect not user.sees("\x1b").contains("»")
}

test "P starts from the selected row" {
  var user = User(example, (70, 20))
  expect user.is_on("jjjjP") == "· read"
}

test "p stops at the top if the time spreads out among the top rows, and P goes on" {
  var user = User(List.filled_by(50, n => "thread{n};run;step 2\n").join(""), (80, 20))
  expect user.is_on("Gp") == "▾ thread0"
  expect user.sees("").lines().last()
    == " Hot path: the time spreads out among the top rows. Pick one and press P."
  expect user.is_on("P") == "· step"
}

test "Esc clears a hot path that's in the other direction or in a wider view" {
  var user = User(example, (70, 20))
  expect not user.sees(each("pi\x1bi", "pz\x1bu", "piz\x1bui")).contains("»")
}

test "each reason for a hot path's end has its own words" {
  for (lines, keys, reason) in [
    ("m;a 6,m;a;b 4", "p", own_code),
    ("m;a 5,m;b 5", "p", spreads_out),
    ("f 40,f;g 24,f;g;h 36", "p", branched_off),
    ("x 6,m;x 4", "ip", "Hot path: no caller outweighs the samples that have none."),
    ("a;x 5,b;x 5", "ip", "Hot path: the callers spread out here. To go on, pick one and press P."),
    ("m;a;x 8,m;b;x 2", "ip", all_alike),
  ] {
    var user = User(lines, (90, 20))
    expect user.sees(keys).lines().last() == " {reason}"
  }
}

test "the hot path doesn't blame own code that's under a third of its row" {
  for (lines, reason) in [
    ("main 1,{List.filled_by(99, n => "main;f{n} 1").join(",")}", spreads_out),
    ("main 29,main;a 20,main;b 20,main;c 20", spreads_out),
    ("main 30,main;a 20,main;b 20,main;c 20", own_code),
  ] {
    var user = User(lines, wide)
    expect user.lands(each("p", "P")) == ("main", reason)
  }
}

test "p stops on a costly recursive function, and says why" {
  var user = User(recursive, (70, 20))
  expect user.is_on("p") == "▾ walk" and user.sees("").contains("This row    total 80 ")
  expect user.sees("").lines().last() == " {adds_up}"
}

test "p lands on the function whose recursion stops it, and marks nothing beyond" {
  var user = User("main;eval;apply;eval 99,main;eval;apply 1")
  expect user.lands("p") == ("main;eval", adds_up)
  expect user.reads("").rows.map(row => row.is_hot) == [true, true, false, false]
  expect user.lands("i").0 == "eval"
}

test "p and P land on the last row of a recursion that they reach" {
  var user = User("main;f 10,main;f;g;f 10,main;f;g;f;g;f 30,main;f;g;f;g;f;x 15,main;f;g;f;g;y 20")
  expect user.lands("p") == ("main;f;g;f", adds_up)
  expect user.lands("P") == ("main;f;g;f;g;f", adds_up)
}

test "P and a zoom leave out the levels of a recursion that are above them" {
  var user = User(recursive, (70, 20))
  expect user.is_on(each("jjjP", "jjjzp")) == "· log"
}

test "inverted, p stays on a row if 95% of its samples have the same callers" {
  whole = each(95, 99, 1)
  var user = User("start;main;a;x {whole},main;a;x {100 - whole}")
  expect user.lands("ip") == ("x", nearly_alike)

  user = User("start;main;a;x 94,main;a;x 6")
  expect user.lands("ip") == ("x;a;main;start", all_alike)
}

test "inverted, a stack that was cut short doesn't send p past the caller to blame" {
  var user = User("start;main;a;x 69,main;a;x 1,start;main;b;x 30")
  expect user.lands("ip") == ("x;a", nearly_alike)
  expect user.lands("P") == ("x;a", nearly_alike)
}

test "one stray sample doesn't move the demo's inverted hot path" {
  for (stray, reason) in [("", all_alike), ("compile_regex;merge_states 1", nearly_alike)] {
    var user = User(demo_text.utf8_lossy() + stray)
    expect user.is_on("ip") == "▾ merge_states" and user.sees("").contains(reason)
  }
}

test "one sample in a thousand with no caller isn't called many" {
  callers = List.filled_by(999, n => "f{n};x 1").join(",")
  var user = User("x 1,{callers}", (90, 20))
  expect user.sees("ip").lines().last()
    == " Hot path: no caller outweighs the samples that have none."
}

test "inverted, p stops where much of the time has branched off, and P goes on" {
  var user = User("x 40,g;x 24,h;g;x 36", wide)
  expect user.lands("ip") == ("x;g", branched_off) and user.reads("").selected().own.count == "60"
  expect user.lands("P") == ("x;g;h", all_alike) and user.selects("") == "x;g;h (|36)"
}

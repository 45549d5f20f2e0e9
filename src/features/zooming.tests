// Zooming in with `z`, and back out.
import ../fixtures { branching, example }
import ../user { User, backspace, wide }

test "a zoomed branch is measured against itself, in either direction" {
  var user = User(example, (70, 20))
  expect user.sees("jjjjz").lines().first_items(5).join("\n") == """
     Top down · 15 samples (15.0% of all) · app.folded › load
      Total           Own         Function
     100.0% ██████   0.0%         ▾ load
      66.7% ████    66.7% ████    ├─· read
      33.3% ██      33.3% ██      └─· alloc
    """
  expect user.sees("Gi").lines().first_items(5).join("\n") == """
     Inverted · 15 samples (15.0% of all) · app.folded › load
      Total           Own         Function, then its callers
      66.7% ████    66.7% ████    ▸ read
      33.3% ██      33.3% ██      ▾ alloc
                    33.3% ██      └─· load
    """
  expect user.is_on("u") == "▾ alloc  (6 with no caller)"
  expect user.sees("").contains("Inverted · 100 samples · app.folded")
}

test "zooming into an inverted row keeps the samples that landed that way" {
  var user = User(example, (70, 20))
  expect user.sees("Gijz").contains("45 samples (45.0% of all) · …")
  user.resize((100, 20))
  expect user.sees("").contains("app.folded › landed in alloc from eval")
  expect user.sees("ugz")
    .lines()[0]
    .ends_with("56 samples (56.0% of all) · app.folded › landed in alloc")
}

test "a zoom that would change nothing says so, until the next key" {
  var user = User(example, (70, 20))
  expect user.sees("u").contains("This is the whole profile.")
  expect user.sees("zz").contains("This branch already fills the view.")
  expect user.sees("j").contains("z zoom")
}

test "a zoom doesn't say that samples have no caller when it has only cut their callers off" {
  var user = User("main;walk 6\nmain;walk;walk 4", (80, 20))
  expect user.is_on("jzi") == "▾ walk  (6 from outside the zoom)"
  expect user.sees("p").lines().last()
    == " Hot path: no caller outweighs the calls from outside the zoom."
  expect user.is_on("u") == "▾ walk"

  user = User("walk 6\nwalk;walk 4\nother 1", (80, 20))
  expect user.is_on("zi") == "▾ walk  (6 with no caller)"
}

test "a zoom into an inverted row cuts no callers off" {
  var user = User("a;x 6\nm;a;x 4\nb;x 1", (80, 20))
  expect user.is_on("/x\rijz") == "▾ a  (6 with no caller)"
}

test "Backspace undoes one zoom at a time, and keeps me on my row" {
  var user = User(branching, wide)
  expect user.title("jzjz") == "Top down · 60 samples (60.0% of all) · app.folded › a › b"
  expect user.title(backspace) == "Top down · 80 samples (80.0% of all) · app.folded › a"
  expect user.selects("") == "a;b (60|0)" and user.reads("").selected().total.percent == "75.0%"
  expect user.selects(backspace) == "main;a;b (60|0)"
  expect user.title("") == "Top down · 100 samples · app.folded"
  expect user.lands(backspace) == ("main;a;b", "This is the whole profile.")
}

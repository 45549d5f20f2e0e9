// What `i` shows, and where it lands.
import ../fixtures { example }
import ../user { User, down, home, wide }

test "the inverted tree starts where samples landed, and its callers add up" {
  var user = User(example, (70, 20))
  expect user.sees("Gi").lines().first_items(9).join("\n") == """
     Inverted · 100 samples · app.folded
      Total           Own         Function, then its callers
      56.0% ███▍    56.0% ███▍    ▾ alloc  (6 with no caller)
                    45.0% ██▊     ├─▸ eval
                     5.0% ▎       └─▸ load
      75.0% ████▌   30.0% █▊      ▸ eval
      10.0% ▋       10.0% ▋       ▸ read
       4.0% ▎        4.0% ▎       ▸ write
    {""}
    """
  expect user.sees("j").contains("45 (45.0%) came this way and landed in alloc")
}

test "inverting counts the samples that a row shares at every level of a recursion" {
  var user = User("main;a;f 40,main;b;f;f 30,main;b;f;f;f 30", wide)
  expect user.selects("i{home}i") == "main;b;f (60|0)" and user.selects("i") == "f (100|100)"

  levels = List.filled_by(98, n => "main;b{";f".repeat(n + 1)} 1").join(",")
  user = User("main;a;f 2,{levels}", wide)
  expect user.selects("i{home}i") == "main;b;f (98|1)"
}

test "inverting from the top down counts every level of a recursion, and takes the higher of a tie" {
  var user = User("main;f;f;x 30,main;f;f;f;x 30,main;f;y 40", wide)
  expect user.selects("{down}i") == "x;f (|60)" and user.selects("i") == "main;f (100|0)"
}

test "inverting takes the lighter of two rows that share as many samples" {
  var user = User("main;f;f 10,main;f;x 5", wide)
  expect user.selects("i{home}i") == "main;f;f (10|10)"
}

test "a function with no name can be found, and inverting stays on it" {
  var user = User("main;;x 3,main;y 1", wide)
  expect user.lands("/unnamed\r") == ("main;(unnamed)", "Match 1 of 1")
  expect user.selects("") == "main;(unnamed) (3|0)"
  expect user.lands("i").0 == "x;(unnamed)"
}

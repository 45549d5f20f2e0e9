import ./fixtures { function_named, path_to, profile_of }
import ./generated
import ./model

// The path of f's row to land on, from a row that had these lines of the profile.
fn lands(lines: Str, left: [Size]) -> Text {
  parsed = profile_of(lines)
  shown = Tree.new(parsed.stacks, :top_down)
  id = row(shown, parsed.stacks, function_named("f", parsed.names), left) else panic("f has no row")
  path_to(id, shown, parsed.names).join(";")
}

test "I land on the row that shares the most samples, whatever it weighs" {
  expect lands("a;f 9,b;f 2,b;f;x 2,c;f 3", [1, 2, 3]) == "b;f"
  expect lands("f 1,f;f 9", [0, 1]) == "f"
}

test "of rows that share as many samples, I land on the lighter" {
  expect lands("f 1,f;f 9", [1]) == "f;f"
  expect lands("a;f 2,a;f;x 5,b;f 2", [0, 2]) == "b;f"
}

test "of rows that share as many samples and weigh the same, I land on the higher, even if it's deeper" {
  expect lands("f;g;f 3", [0]) == "f"
  expect lands("b;f 2,a;x;f 2,a 1", [0, 1]) == "a;x;f"
}

test "if no row shares any samples, I land on the heaviest, and then the higher" {
  expect lands("z 1,a 9,a;f 2,b;f 3", [0]) == "b;f"
  expect lands("z 1,b;f 2,a;x;f 2,a 1", [0]) == "a;x;f"
}

test "a function that has no row gives way to the nearest that has one" {
  parsed = profile.parse("a;b 1\nc;d 1")
  shown = Tree.new(parsed.stacks[..1], :top_down)
  [a, b, c, d] =
    ["a", "b", "c", "d"].map(name => function_named(name, parsed.names)) else panic("four")
  expect row(shown, parsed.stacks[..1], c, [0]) is none
  expect nearest_function(shown, [a, b, c, d], 4) == b
  expect nearest_function(shown, [b, c, a], 4) == a
}

type Calls = List<generated.Call> where 1 <= it.size <= 12

test "the highest of some rows is the first of them on the screen" (
  calls: Calls,
  direction: tree.Direction,
  choices: List<u8>,
) {
  stacks = generated.from_calls(calls)
  parsed = profile.parse(model.text_of(stacks))
  shown = Tree.new(parsed.stacks, direction)
  rows = Set.of(choices.map(choice => NodeId(choice % shown.nodes.size))).keys().sorted()
  paths = rows.map(id => path_to(id, shown, parsed.names))
  on_screen = model.rows_under(stacks, [], direction is :inverted, _ => true)
  expect highest(shown, rows).map(id => path_to(id, shown, parsed.names))
    == on_screen.first_where(path => paths.has(path))
}

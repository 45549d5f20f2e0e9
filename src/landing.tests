import ./model
import ./profile { Profile }

fn Profile.function_named(self, name: Str) -> FunctionId {
  FunctionId(@names.find_where(known => known == name) else panic("no {name}"))
}

// The path of f's row to land on, from a row that had these lines of the profile.
fn lands(lines: Str, left: [Size]) -> Text {
  parsed = profile.parse(lines.replace(",", "\n"))
  shown = Tree.new(parsed.stacks, :top_down)
  id = row(shown, parsed.stacks, parsed.function_named("f"), left) else panic("f has no row")
  shown.path(id).map(function => parsed.names[function]).join(";")
}

test "the row that shares the most samples wins, whatever it weighs" {
  expect lands("a;f 9,b;f 2,b;f;x 2,c;f 3", [1, 2, 3]) == "b;f"
  expect lands("f 1,f;f 9", [0, 1]) == "f"
}

test "of rows that share as many, the lighter wins" {
  expect lands("f 1,f;f 9", [1]) == "f;f"
  expect lands("a;f 2,a;f;x 5,b;f 2", [0, 2]) == "b;f"
}

test "of rows that weigh the same too, the higher wins, even if it's deeper" {
  expect lands("f;g;f 3", [0]) == "f"
  expect lands("b;f 2,a;x;f 2,a 1", [0, 1]) == "a;x;f"
}

test "if no row shares any, the heaviest wins, and then the higher" {
  expect lands("z 1,a 9,a;f 2,b;f 3", [0]) == "b;f"
  expect lands("z 1,b;f 2,a;x;f 2,a 1", [0]) == "a;x;f"
}

test "a function that has no row gives way to the nearest that has one" {
  parsed = profile.parse("a;b 1\nc;d 1")
  shown = Tree.new(parsed.stacks[..1], :top_down)
  [a, b, c, d] = ["a", "b", "c", "d"].map(name => parsed.function_named(name)) else panic("four")
  expect row(shown, parsed.stacks[..1], c, [0]) is none
  expect nearest_function(shown, [a, b, c, d], 4) == b
  expect nearest_function(shown, [b, c, a], 4) == a
}

type Calls = List<model.Call> where 1 <= it.size <= 12

test "the highest of some rows is the first of them on the screen" (
  calls: Calls,
  direction: tree.Direction,
  choices: List<u8>,
) {
  lines = model.lines_of(calls)
  parsed = profile.parse(model.text_of(lines))
  shown = Tree.new(parsed.stacks, direction)
  rows = Set.of(choices.map(choice => NodeId(choice % shown.nodes.size))).keys().sorted()
  paths = rows.map(id => shown.path(id).map(function => parsed.names[function]))
  on_screen = model.rows_under(model.stacks_of(lines), [], direction is :inverted, _ => true)
  expect highest(shown, rows).map(id => shown.path(id).map(function => parsed.names[function]))
    == on_screen.first_where(path => paths.has(path))
}

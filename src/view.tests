import ./fixtures { function_named, mutual, names_of, profile_of }
import ./generated { Line }
import ./model
import ./profile { Profile }

const example = "m;a;x 10\nm;b;x 30\nm;b;y 20\nm;a;y 1\nm;a;z 5"

// A view of the profile from the top down, with the node at this path selected.
fn view_at(parsed: Profile, path: Str) -> View {
  var view = View.new(parsed.stacks, parsed.names.size, Form { direction: :top_down })
  view.go_to(parsed, path)
  view
}

fn View.go_to(edit self, parsed: Profile, path: Str) {
  @outline.select_path(path.split(';').map(name => function_named(name, parsed.names)))
}

fn View.place(self, parsed: Profile) -> Text {
  names_of(@outline.selected_path(), parsed.names).join(";")
}

test "a function with time of its own inverts to its top row, and back to the same row" {
  parsed = profile_of(example)
  var view = view_at(parsed, "m;a;x")
  for expected in ["x", "m;a;x", "x"] {
    view.invert()
    expect view.place(parsed) == expected
  }
}

test "a function with no time of its own inverts to where most of its samples landed" {
  parsed = profile_of(example)
  var view = view_at(parsed, "m;a")
  view.invert()
  expect view.place(parsed) == "x;a"
}

test "after a move, inverting follows the function that's now selected" {
  parsed = profile_of(example)
  var view = view_at(parsed, "m;a;x")
  view.invert()
  view.go_to(parsed, "y")
  view.invert()
  expect view.place(parsed) == "m;b;y"
}

test "inverting stays on the function, from any row" (
  first: Line,
  rest: List<Line>,
  choices: List<u8?>,
) {
  parsed = profile_of(model.text_of(generated.from_lines([first] + rest)))
  var view = View.new(parsed.stacks, parsed.names.size, Form { direction: :top_down })
  for choice in choices {
    if choice is some(number) { view.outline.select(number % view.outline.tree.nodes.size) }
    (function, direction) = (view.selected_function(), view.direction())
    view.invert()
    expect view.selected_function() == function and view.direction() != direction
  }
}

test "merging stays on the function, and unmerging goes back to the same row" {
  parsed = profile_of(mutual)
  var view = view_at(parsed, "main;f;g;f")
  for expected in ["main;f", "main;f;g;f", "main;f"] {
    view.toggle_merged()
    expect view.place(parsed) == expected
  }
}

test "after a move, unmerging follows the function that's now selected" {
  parsed = profile_of(mutual)
  var view = view_at(parsed, "main;f;g;f")
  view.toggle_merged()
  view.go_to(parsed, "main;f;g")
  view.toggle_merged()
  expect view.place(parsed) == "main;f;g" and not view.is_merged()
}

test "a function with no merged row gives way to the nearest that it hangs from" {
  parsed = profile_of("main;f;g;h;f;x 1")
  (direction, path, nearest) =
    each((Direction.top_down, "main;f;g;h", "main;f"), (Direction.inverted, "x;f;h;g", "x;f"))
  var view = View.new(parsed.stacks, parsed.names.size, Form { direction })
  view.go_to(parsed, path)
  for expected in [nearest, path, nearest] {
    view.toggle_merged()
    expect view.place(parsed) == expected
  }
}

test "if merging drops my function, my own row's samples choose among its ancestor's rows" {
  parsed = profile_of("m;a;f;g;f;m;b;f 1\nm;a;f 9")
  var view = view_at(parsed, "m;a;f;g")
  view.toggle_merged()
  expect view.place(parsed) == "m;b;f"
}

test "the way back from a merge outlasts two inversions, and the reverse" {
  parsed = profile_of(mutual)
  var view = view_at(parsed, "main;f;g;f;g")
  for key in each("riir", "irri").chars {
    if key == 'r' { view.toggle_merged() } else { view.invert() }
  }

  expect view.place(parsed) == "main;f;g;f;g"
}

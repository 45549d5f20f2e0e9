import ./model { Line }
import ./profile { Profile }

const example = "m;a;x 10\nm;b;x 30\nm;b;y 20\nm;a;y 1\nm;a;z 5"

// A view of the profile from the top down, with the node at this path selected.
fn view_at(parsed: Profile, path: Str) -> View {
  var view = View.new(parsed.stacks, parsed.names.size, :top_down)
  view.go_to(parsed, path)
  view
}

fn View.go_to(edit self, parsed: Profile, path: Str) {
  ids = path.split(';').map(name => {
    FunctionId(parsed.names.find_where(known => known == name) else panic("no {name}"))
  })

  @select_path(ids)
}

fn View.place(self, parsed: Profile) -> Text {
  @outline.selected_path().map(function => parsed.names[function]).join(";")
}

test "a function with time of its own inverts to its top row, and back to the same row" {
  parsed = profile.parse(example)
  var view = view_at(parsed, "m;a;x")
  for expected in ["x", "m;a;x", "x"] {
    view.invert()
    expect view.place(parsed) == expected
  }
}

test "a function with none inverts to where most of its samples landed" {
  parsed = profile.parse(example)
  var view = view_at(parsed, "m;a")
  view.invert()
  expect view.place(parsed) == "x;a"
}

test "after a move, inverting follows the function that's now selected" {
  parsed = profile.parse(example)
  var view = view_at(parsed, "m;a;x")
  view.invert()
  view.go_to(parsed, "y")
  view.invert()
  expect view.place(parsed) == "m;b;y"
}

test "inverting stays on the function, from any row" (
  first: Line,
  rest: List<Line>,
  choices: List<u8?>,
) {
  parsed = profile.parse(model.text_of([first]) + model.text_of(rest))
  var view = View.new(parsed.stacks, parsed.names.size, :top_down)
  for choice in choices {
    if choice is some(number) { view.outline.select(number % view.outline.tree.nodes.size) }
    (function, direction) = (view.selected_function(), view.direction())
    view.invert()
    expect view.selected_function() == function and view.direction() != direction
  }
}

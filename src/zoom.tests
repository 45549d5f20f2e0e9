import ./fixtures { interpreter, mutual, names_of, profile_of }
import ./profile { Profile }

fn View.lines(self, parsed: Profile) -> List<Text> {
  @stacks.value.map(stack => names_of(stack.frames.value, parsed.names).join(";"))
}

test "a zoom into a merged row cuts each of its real stacks before the call that the row kept" {
  parsed = profile_of(mutual)
  var view =
    View.new(parsed.stacks, parsed.names.size, Form { direction: :top_down, is_merged: true })
  view.go_to(parsed, "main;f")
  expect view.zoomed().lines(parsed) == ["f;g;f;g;x", "f;g;f", "f;g"]

  view.go_to(parsed, "main;f;g")
  expect view.zoomed().lines(parsed) == ["g;x", "g"] and view.zoomed().is_merged()
}

test "a zoom into a merged, inverted row keeps its real stacks whole" {
  parsed = profile_of("a;f;b;f 1\nb;f 1\na;f 1")
  var view =
    View.new(parsed.stacks, parsed.names.size, Form { direction: :inverted, is_merged: true })
  view.go_to(parsed, "f;a")
  expect view.zoomed().lines(parsed) == ["a;f;b;f", "a;f"]
}

test "zooming out unmerged from a merged zoom goes to the row with the same samples" {
  parsed = profile_of("other 1\n{mutual}")
  var view = view_at(parsed, "main;f")
  view.toggle_merged()
  var inner = view.zoomed()
  inner.toggle_merged()
  inner.go_to(parsed, "f;g;f")
  view.return_from(inner)
  expect view.place(parsed) == "main;f;g;f" and not view.is_merged()
}

test "zooming out stays merged, unless my function would have no row" {
  parsed = profile_of(interpreter)
  (inside, outside, is_merged) =
    each(("apply", "main;eval;apply", false), ("apply;eval", "main;eval", true))
  var view = view_at(parsed, "main;eval;apply")
  var inner = view.zoomed()
  inner.toggle_merged()
  inner.go_to(parsed, inside)
  view.return_from(inner)
  expect view.place(parsed) == outside and view.is_merged() == is_merged
}

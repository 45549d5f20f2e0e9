import ./model { Line, Sampled, has_path, samples_of }

type Step = select(u8) | invert | zoom_in | zoom_out

fn App.path_names(self, id: Size) -> List<Text> {
  @view.outline.tree.path(id).map(function => @names[function])
}

test "any mix of zooms and inversions keeps my function, and shows the right numbers" (
  first: Line,
  rest: List<Line>,
  steps: List<Step>,
) {
  lines: List<Line> = [first] + rest
  var app = App.new("", profile.parse(model.text_of(lines))), is_inverted = false
  var zooms: List<List<Sampled>> = [model.stacks_of(lines)]

  // The callers that each zoom has cut off.
  var cut = List<List<Text>>()
  for step in steps {
    if step is :select(choice) {
      app.view.apply(:select(choice % app.view.outline.tree.nodes.size))
    }

    path = app.path_names(app.view.outline.selected())
    match step {
      :select(_) => {}
      :invert => {
        app.view.invert()
        is_inverted = not is_inverted
      }
      :zoom_in => {
        app.zoom_in()
        inner = model.zoomed(zooms[zooms.size - 1], path, is_inverted)
        if inner != zooms[zooms.size - 1] {
          zooms.push(inner)
          cut.push(if is_inverted { [] } else { copy path[..path.size - 1] })
        }
      }
      :zoom_out => {
        app.zoom_out()
        if zooms.size > 1 { _ = zooms.pop() }
        callers = cut.pop() else []
        expect app.path_names(app.view.outline.selected())
          == if is_inverted { path } else { callers + path }
      }
    }

    expect app.selected_name() == path[path.size - 1]
    expect_numbers(app, zooms[zooms.size - 1], is_inverted)
  }
}

// Checks both columns of every row that's showing.
fn expect_numbers(app: App, stacks: [Sampled], is_inverted: Bool) {
  expect app.view.samples == samples_of(stacks, _ => true)
  for id in app.view.outline.rows.value {
    path = app.path_names(id)
    through = samples_of(stacks, stack => has_path(stack, path, is_inverted))
    (total, own) = app.view.row_times(id)
    if not is_inverted {
      expect total == through and own == samples_of(stacks, stack => stack.names == path)
    } else if path.size == 1 {
      expect total == samples_of(stacks, stack => stack.names.has(path[0])) and own == through
    } else {
      expect total is none and own == through
    }
  }
}

test "zooming out comes back to the row that I've moved to" {
  var app = App.new("", profile.parse("m;a;x 5\nm;b;x 2\nm;b;y 1"))
  app.view.apply(:move_by(3))
  app.zoom_in()
  app.view.apply(:move_by(1))
  app.zoom_out()
  expect app.path_names(app.view.outline.selected()) == ["m", "b", "x"]
}

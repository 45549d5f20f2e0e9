// Inverts, merges and zooms the program and the model side by side.
import ./fixtures { names_of, path_to, profile_of }
import ./generated { Line, TyingLines }
import ./line { unpacked }
import ./model { Model, Sampled }
import ./tree { Direction }

// Each of its steps is taken by both, and checks where the program lands.
data Pair { app: App, model: Model }

fn Pair.new(stacks: [Sampled], form: Form = Form { direction: :top_down }) -> Pair {
  var app = App.new("", profile_of(model.text_of(stacks)))
  app.view = View.new(app.view.stacks.value, app.names.size, form)
  Pair {
    app,
    model: Model {
      stacks: copy stacks,
      is_inverted: form.direction is :inverted,
      is_merged: form.is_merged,
    },
  }
}

fn App.path_names(self, id: Size) -> List<Text> {
  path_to(id, @view.outline.tree.value, @names.value)
}

fn Pair.selected(self) -> List<Text> { @app.path_names(@app.view.outline.selected()) }

fn Pair.row_count(self) -> Size { @app.view.outline.tree.nodes.size }

fn Pair.select(edit self, choice: Size) { @app.view.apply(:select(choice % @row_count())) }

// Where this lands depends on the way back, so `check_inverting` checks that.
fn Pair.invert(edit self) {
  @app.view.invert()
  @model.invert()
}

fn Pair.zoom_in(edit self) {
  @model.zoom_in(@selected())
  @app.zoom_in()
}

fn Pair.zoom_out(edit self) {
  was_merged = @model.is_merged
  expected = @model.zoom_out(@selected())
  is_whole_profile = @app.wider.is_empty()

  @app.notice.clear()
  @app.zoom_out()
  expect @selected() == expected
  expect @app.notice
    == if is_whole_profile {
      "This is the whole profile."
    } else if was_merged and not @model.is_merged {
      "Unmerged, to stay on this function."
    } else {
      ""
    }
}

// `way_back` is the row that was left, if an earlier r landed here.
fn Pair.toggle_merged(edit self, way_back: List<Text>? = none) {
  name = Text(@app.selected_name())
  expected = way_back else @model.landing_of_merge(@selected())
  @model.toggle_merged()

  @app.notice.clear()
  @app.toggle_merged()
  expect @selected() == expected
  expect @app.notice
    == if @model.has_row(name) {
      ""
    } else {
      "That function is merged into a recursion. Press r to go back."
    }
}

// Inverts a copy from this row, and then back.
fn Pair.check_inverting(self, choice: Size) {
  var tried = copy self
  tried.select(choice)
  path = tried.selected()
  for expected in [@model.landing_of_invert(path), path] {
    tried.invert()
    expect tried.selected() == expected
  }
}

// Checks both columns of every row that's showing.
fn Pair.check_numbers(self) {
  expect @app.view.samples == @model.whole()
  for line in unpacked(@app.view.outline.lines.value) {
    :row(id) = line else panic("it isn't trimmed")
    (total, own) = @app.view.row_times(id)
    expected = @model.columns(@app.path_names(id))
    expect total == expected.0 and own == expected.1
  }
}

// Which tree is shown: how far it's zoomed in, and whether it's inverted and merged.
fn Pair.tree(self) -> (Int, Bool, Bool) {
  (@model.wider.size, @model.is_inverted, @model.is_merged)
}

type Step = select(u8) | invert | zoom_in | zoom_out

// Each round selects a row, may press r once or twice, and then may invert or zoom.
data Round { row: u8, presses: Presses, then: Turn }
type Presses = Int where 0 <= it <= 2
type Turn = stay | invert | zoom_in | zoom_out
type Rounds = List<Round> where it.size <= 10

test "zooming out comes back to the row that I've moved to" {
  var app = App.new("", profile_of("m;a;x 5,m;b;x 2,m;b;y 1"))
  app.view.apply(:move_by(3))
  app.zoom_in()
  app.view.apply(:move_by(1))
  app.zoom_out()
  expect app.path_names(app.view.outline.selected()) == ["m", "b", "x"]
}

test "any mix of zooms and inversions keeps my function, and shows the right numbers" (
  first: Line,
  rest: List<Line>,
  steps: List<Step>,
) {
  set_time_limit(120s)
  var pair = Pair(generated.from_lines([first] + rest))
  for step in steps {
    if step is :select(choice) { pair.select(choice) }

    name = Text(pair.app.selected_name())
    match step {
      :select(_) => {}
      :invert => pair.invert()
      :zoom_in => pair.zoom_in()
      :zoom_out => pair.zoom_out()
    }

    expect pair.app.selected_name() == name
    pair.check_numbers()
  }
}

test "r and zooming out land on the row that the rules pick, after any zooms and inversions" (
  lines: TyingLines,
  rounds: Rounds,
) {
  set_time_limit(120s)
  var pair = Pair(generated.from_tying_lines(lines))

  // For each tree that r was the last to leave, the row that it left and the one where it landed.
  var trips = Map<(Int, Bool, Bool), (List<Text>, List<Text>)>()
  for round in rounds + [Round { row: 3, presses: 1, then: :zoom_out }] {
    pair.select(round.row)
    for _ in 0..round.presses {
      (from, path) = (pair.tree(), pair.selected())
      trip = trips.get((from.0, from.1, not from.2))
      pair.toggle_merged(if trip?.1 == path { trip?.0 } else { none })
      trips[from] = (path, pair.selected())
      trips.swap_remove(pair.tree())
    }

    match round.then {
      :stay => {}
      :invert => pair.invert()
      :zoom_in => pair.zoom_in()
      :zoom_out => pair.zoom_out()
    }

    trips.retain((tree, _) => tree.0 <= pair.model.wider.size and tree != pair.tree())
    app = pair.app
    expect app.view.is_merged() == pair.model.is_merged
    expect app.view.stacks.value.map(stack => names_of(stack.frames.value, app.names.value))
      == pair.model.stacks.map(stack => stack.names)
  }
}

// Few rows lead to a tie, so this tries them all.
test "from every row of a zoom, r and then u land where the rules say" (
  lines: TyingLines,
  zoomed_into: u8,
  is_inverted: Bool,
) {
  set_time_limit(120s)
  for is_merged in [false, true] {
    var pair = Pair(generated.from_tying_lines(lines), Form { direction: :top_down, is_merged })
    pair.select(zoomed_into)
    pair.zoom_in()
    if is_inverted { pair.invert() }
    for id in 0..pair.row_count() {
      var tried = copy pair
      tried.select(id)
      tried.toggle_merged()
      tried.zoom_out()
    }
  }
}

test "from every row of any tree, i lands where the rules say, and i again comes back" (
  lines: TyingLines,
  zoomed_into: u8?,
  form: Form,
) {
  set_time_limit(120s)
  var pair = Pair(generated.from_tying_lines(lines), form)
  if zoomed_into is some(choice) {
    pair.select(choice)
    pair.zoom_in()
  }

  for id in 0..pair.row_count() { pair.check_inverting(id) }
}

test "with more lines and uneven counts too, i lands where the rules say" (
  first: Line,
  rest: List<Line>,
  direction: Direction,
  choice: u8,
) {
  set_time_limit(120s)
  Pair(generated.from_lines([first] + rest), Form { direction }).check_inverting(choice)
}

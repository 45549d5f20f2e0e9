import ./fixtures { names_of, path_to }
import ./generated { Line, TyingLines }
import ./model { Sampled, has_path, samples_of }
import ./tree { Direction }

type Step = select(u8) | invert | zoom_in | zoom_out

fn App.path_names(self, id: Size) -> List<Text> {
  path_to(id, @view.outline.tree.value, @names.value)
}

test "any mix of zooms and inversions keeps my function, and shows the right numbers" (
  first: Line,
  rest: List<Line>,
  steps: List<Step>,
) {
  stacks = generated.from_lines([first] + rest)
  var app = app_of(stacks), is_inverted = false
  var zooms: List<List<Sampled>> = [stacks]

  // The callers that each zoom has cut off.
  var cut = List<List<Text>>()
  for step in steps {
    if step is :select(choice) {
      app.view.apply(:select(choice % app.view.outline.tree.nodes.size))
    }

    path = app.path_names(app.view.outline.selected())
    match step {
      :select(_) => {}
      :invert => {
        app.view.invert()
        is_inverted = not is_inverted
      }
      :zoom_in => {
        app.zoom_in()
        inner = model.zoomed(zooms[zooms.size - 1], path, is_inverted)
        if inner != zooms[zooms.size - 1] {
          zooms.push(inner)
          cut.push(if is_inverted { [] } else { copy path[..path.size - 1] })
        }
      }
      :zoom_out => {
        app.zoom_out()
        if zooms.size > 1 { _ = zooms.pop() }
        callers = cut.pop() else []
        expect app.path_names(app.view.outline.selected())
          == if is_inverted { path } else { callers + path }
      }
    }

    expect app.selected_name() == path[path.size - 1]
    expect_numbers(app, zooms[zooms.size - 1], is_inverted)
  }
}

// Checks both columns of every row that's showing.
fn expect_numbers(app: App, stacks: [Sampled], is_inverted: Bool) {
  expect app.view.samples == samples_of(stacks, _ => true)
  for id in app.view.outline.rows.value {
    path = app.path_names(id)
    through = samples_of(stacks, stack => has_path(stack, path, is_inverted))
    (total, own) = app.view.row_times(id)
    if not is_inverted {
      expect total == through and own == samples_of(stacks, stack => stack.names == path)
    } else if path.size == 1 {
      expect total == samples_of(stacks, stack => stack.names.has(path[0])) and own == through
    } else {
      expect total is none and own == through
    }
  }
}

test "zooming out comes back to the row that I've moved to" {
  var app = App.new("", profile.parse("m;a;x 5\nm;b;x 2\nm;b;y 1"))
  app.view.apply(:move_by(3))
  app.zoom_in()
  app.view.apply(:move_by(1))
  app.zoom_out()
  expect app.path_names(app.view.outline.selected()) == ["m", "b", "x"]
}

// A view of the model: its real stacks, and which of their trees is shown.
data Shown { stacks: List<Sampled>, is_inverted: Bool = false, is_merged: Bool = false }

// The lines of the file that are in this row.
fn Shown.lines_in(self, path: [Text]) -> List<Int> {
  inside = @stacks.filter(stack => has_path(stack.as_shown(@is_merged), path, @is_inverted))
  inside.map(stack => stack.line)
}

fn Shown.rows_of(self, name: Str) -> List<List<Text>> {
  stacks = @stacks.map(stack => stack.as_shown(@is_merged))
  model.rows_under(stacks, [], @is_inverted, _ => true).filter(path => path.last() == name)
}

// The function's row to land on, from a row that had these lines. The rows are in the order of the
// screen, and the sorts are stable.
fn Shown.landing(self, name: Str, left: [Int]) -> List<Text> {
  rows = @rows_of(name).map(path => {
    lines = @lines_in(path)
    weight = samples_of(@stacks, stack => lines.has(stack.line))
    shared = samples_of(@stacks, stack => lines.has(stack.line) and left.has(stack.line))
    Rival { path, weight, shared }
  })

  if rows.all(row => row.shared == 0) { return rows.sorted_by(row => -row.weight)[0].path }
  rows.sorted_by(row => (-row.shared, row.weight))[0].path
}

data Rival { path: List<Text>, weight: Int, shared: Int }

fn App.selected_names(self) -> List<Text> { @path_names(@view.outline.selected()) }

// The model of a view that may be zoomed into, and of the row that each zoom was made from.
data Zooms { shown: Shown, wider: List<(Shown, List<Text>)> = [] }

fn Zooms.invert(edit self, edit app: App) {
  app.view.invert()
  @shown.is_inverted = not @shown.is_inverted
}

fn Zooms.zoom_in(edit self, edit app: App) {
  path = app.selected_names()
  app.zoom_in()
  stacks = model.zoomed(@shown.stacks, path, @shown.is_inverted, @shown.is_merged)
  if stacks == @shown.stacks { return }
  @wider.push((@shown, path))
  @shown.stacks = stacks
}

fn Zooms.zoom_out(edit self, edit app: App) {
  (path, name) = (app.selected_names(), Text(app.selected_name()))
  (outer, zoomed_into) = @wider.pop() else return
  left = @shown.lines_in(path)
  keeps_path = outer.is_merged == @shown.is_merged
  @shown.stacks = outer.stacks
  has_row = not @shown.rows_of(name).is_empty()
  if not has_row { @shown.is_merged = false }

  app.zoom_out()
  expect app.notice == if has_row { "" } else { "Unmerged, to stay on this function." }
  expect app.selected_names()
    == if not keeps_path {
      @shown.landing(name, left)
    } else if outer.is_inverted or @shown.is_inverted {
      path
    } else {
      zoomed_into[..zoomed_into.size - 1] + path
    }
}

// `way_back` is the row that was left, if an earlier r landed here.
fn Zooms.toggle_merged(edit self, edit app: App, way_back: List<Text>?) {
  (path, name) = (app.selected_names(), Text(app.selected_name()))
  left = @shown.lines_in(path)
  @shown.is_merged = not @shown.is_merged
  nearest = path.last_where(above => not @shown.rows_of(above).is_empty()) else panic("no row")

  app.toggle_merged()
  expect app.selected_names() == (way_back else @shown.landing(nearest, left))
  expect app.notice
    == if nearest == name {
      ""
    } else {
      "That function is merged into a recursion. Press r to go back."
    }
}

// Each round selects a row, may press r once or twice, and then may invert or zoom.
data Round { row: u8, presses: Presses, then: Turn }
type Presses = Int where 0 <= it <= 2
type Turn = stay | invert | zoom_in | zoom_out
type Rounds = List<Round> where it.size <= 10

fn app_of(stacks: [Sampled]) -> App { App.new("", profile.parse(model.text_of(stacks))) }

fn Zooms.new(stacks: [Sampled]) -> Zooms { Zooms { shown: Shown { stacks: copy stacks } } }

test "r and zooming out land on the row that the rules pick, after any zooms and inversions" (
  lines: TyingLines,
  rounds: Rounds,
) {
  set_time_limit(120s)
  stacks = generated.from_tying_lines(lines)
  var app = app_of(stacks), zooms = Zooms.new(stacks)

  // For each tree that r was the last to leave, the row that it left and the one where it landed.
  var trips = Map<(Int, Bool, Bool), (List<Text>, List<Text>)>()
  for round in rounds + [Round { row: 3, presses: 1, then: :zoom_out }] {
    app.view.apply(:select(round.row % app.view.outline.tree.nodes.size))
    for _ in 0..round.presses {
      (from, path) = (zooms.tree(), app.selected_names())
      trip = trips.get((from.0, from.1, not from.2))
      zooms.toggle_merged(edit app, if trip?.1 == path { trip?.0 } else { none })
      trips[from] = (path, app.selected_names())
      trips.swap_remove(zooms.tree())
      app.notice.clear()
    }

    match round.then {
      :stay => {}
      :invert => zooms.invert(edit app)
      :zoom_in => zooms.zoom_in(edit app)
      :zoom_out => zooms.zoom_out(edit app)
    }

    trips.retain((tree, _) => tree.0 <= zooms.wider.size and tree != zooms.tree())
    app.notice.clear()
    expect app.view.is_merged() == zooms.shown.is_merged
    expect app.view.stacks.value.map(stack => names_of(stack.frames.value, app.names.value))
      == zooms.shown.stacks.map(stack => stack.names)
  }
}

// Which tree is shown: how far it's zoomed in, and whether it's inverted and merged.
fn Zooms.tree(self) -> (Int, Bool, Bool) { (@wider.size, @shown.is_inverted, @shown.is_merged) }

// Few rows lead to a tie, so this tries them all.
test "from every row of a zoom, r and then u land where the rules say" (
  lines: TyingLines,
  zoomed_into: u8,
  is_inverted: Bool,
) {
  set_time_limit(120s)
  for is_merged in [false, true] {
    stacks = generated.from_tying_lines(lines)
    var app = app_of(stacks), zooms = Zooms.new(stacks)
    app.view = View.new(app.view.stacks.value, app.names.size, :top_down, is_merged)
    zooms.shown.is_merged = is_merged
    app.view.apply(:select(zoomed_into % app.view.outline.tree.nodes.size))
    zooms.zoom_in(edit app)
    if is_inverted { zooms.invert(edit app) }
    for id in 0..app.view.outline.tree.nodes.size {
      var tried = copy app, expected = copy zooms
      tried.view.apply(:select(id))
      tried.notice.clear()
      expected.toggle_merged(edit tried, none)
      tried.notice.clear()
      expected.zoom_out(edit tried)
    }
  }
}

test "from every row of any tree, i lands where the rules say, and i again comes back" (
  lines: TyingLines,
  zoomed_into: u8?,
  is_merged: Bool,
  direction: Direction,
) {
  set_time_limit(120s)
  stacks = generated.from_tying_lines(lines)
  var app = app_of(stacks), zooms = Zooms.new(stacks)
  app.view = View.new(app.view.stacks.value, app.names.size, direction, is_merged)
  zooms.shown = Shown { ..zooms.shown, is_inverted: direction is :inverted, is_merged }
  if zoomed_into is some(choice) {
    app.view.apply(:select(choice % app.view.outline.tree.nodes.size))
    zooms.zoom_in(edit app)
  }

  other = Shown { ..zooms.shown, is_inverted: not zooms.shown.is_inverted }
  for id in 0..app.view.outline.tree.nodes.size {
    var tried = copy app
    tried.view.apply(:select(id))
    (path, name) = (tried.selected_names(), Text(tried.selected_name()))
    has_own_time = other.stacks.any(stack => stack.names.last() == name)

    tried.view.invert()
    if other.is_inverted and has_own_time {
      expect tried.selected_names() == [name]
    } else {
      expect tried.selected_names() == other.landing(name, zooms.shown.lines_in(path))
    }

    tried.view.invert()
    expect tried.selected_names() == path
  }
}

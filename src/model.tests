// A plain model of a profile and its views, which answers questions from the file's lines alone. It
// calls none of the program's code.

// One line of the file. The model zooms by filtering these, and cutting their lists of names.
pub data Sampled { line: Int, names: List<Text>, count: Int, has_lost_callers: Bool = false }

pub fn text_of(stacks: [Sampled]) -> Text {
  stacks.map(stack => "{stack.names.join(";")} {stack.count}\n").join("")
}

// Its names, from the end where the tree starts.
pub fn Sampled.in_order(self, is_inverted: Bool) -> List<Text> {
  if is_inverted { @names.reversed() } else { @names }
}

pub fn has_path(stack: Sampled, path: [Text], is_inverted: Bool) -> Bool {
  if is_inverted { stack.names.ends_with(path.reversed()) } else { stack.names.starts_with(path) }
}

pub fn samples_of(stacks: [Sampled], is_counted: fn(Sampled) -> Bool) -> Int {
  stacks.sum(stack => if is_counted(stack) { stack.count } else { 0 })
}

// A call that merging keeps: where it is in the real stack, and how many calls it stands for.
pub data Kept { name: Text, at: Int, calls: Int = 1 }

pub fn Sampled.kept(self) -> List<Kept> {
  var kept = List<Kept>()
  for at, name in @names {
    if kept.any(call => call.name == name) {
      while kept[kept.size - 1].name != name { _ = kept.pop() }
      kept[kept.size - 1].calls += 1
    } else {
      kept.push(Kept { name, at })
    }
  }

  kept
}

pub fn Sampled.merged(self) -> Sampled { Sampled { ..self, names: @kept().map(call => call.name) } }

// The paths of the rows under this one, in the order of the screen. The heaviest comes first, and
// of equal ones, the first in the file.
pub fn rows_under(
  stacks: [Sampled],
  above: [Text],
  is_inverted: Bool,
  is_open: fn([Text]) -> Bool,
) -> List<List<Text>> {
  var paths = List<List<Text>>(), rows = List<List<Text>>()
  for stack in stacks {
    names = stack.in_order(is_inverted)
    if names.size > above.size and names.starts_with(above) {
      paths.push_unique(copy names[..=above.size])
    }
  }

  for path in paths.sorted_by(
    path => -samples_of(stacks, stack => has_path(stack, path, is_inverted))
  ) {
    rows.push(path)
    if is_open(path) { rows.append(rows_under(stacks, path, is_inverted, is_open)) }
  }

  rows
}

// The view that's shown: its real stacks, which of their trees it has, and the zooms that led to
// it. It has no cursor, so each question is given the path of a row.
pub data Model {
  stacks: List<Sampled>,
  is_inverted: Bool = false,
  is_merged: Bool = false,
  wider: List<Zoom> = [],
}

// A view that has been zoomed from, and the row that was zoomed into.
pub data Zoom { stacks: List<Sampled>, was_inverted: Bool, was_merged: Bool, row: List<Text> }

// The stacks that the rows are made from. A function's times come from the real ones.
pub fn Model.shown(self) -> List<Sampled> {
  if @is_merged { @stacks.map(stack => stack.merged()) } else { @stacks }
}

// Whether this real stack is in the row.
fn Model.is_in(self, stack: Sampled, path: [Text]) -> Bool {
  if @is_merged {
    has_path(stack.merged(), path, @is_inverted)
  } else {
    has_path(stack, path, @is_inverted)
  }
}

pub fn Model.stacks_in(self, path: [Text]) -> List<Sampled> {
  @stacks.filter(stack => @is_in(stack, path))
}

pub fn Model.whole(self) -> Int { samples_of(@stacks, _ => true) }

pub fn Model.through(self, path: [Text]) -> Int {
  samples_of(@stacks, stack => @is_in(stack, path))
}

pub fn Model.ending(self, path: [Text]) -> Int {
  samples_of(@stacks, stack => {
    @is_in(stack, path)
      and (if @is_merged { stack.kept().size } else { stack.names.size }) == path.size
  })
}

pub fn Model.total(self, name: Str) -> Int { samples_of(@stacks, stack => stack.names.has(name)) }

pub fn Model.own(self, name: Str) -> Int {
  samples_of(@stacks, stack => stack.names.last() == name)
}

// A row's Total, if it has one, and its Own.
pub fn Model.columns(self, path: [Text]) -> (Int?, Int) {
  if not @is_inverted { return (@through(path), @ending(path)) }
  if path is [top] { (@total(top), @through(path)) } else { (none, @through(path)) }
}

pub fn Model.has_row(self, name: Str) -> Bool { @shown().any(stack => stack.names.has(name)) }

// The function's rows, in the order of the screen with everything open.
pub fn Model.rows_of(self, name: Str) -> List<List<Text>> {
  rows_under(@shown(), [], @is_inverted, _ => true).filter(path => path.last() == name)
}

pub fn Model.invert(edit self) { @is_inverted = not @is_inverted }

pub fn Model.toggle_merged(edit self) { @is_merged = not @is_merged }

// Where `i` lands from this row, unless it's going back.
pub fn Model.landing_of_invert(self, path: [Text]) -> List<Text> {
  name = path[path.size - 1]
  if not @is_inverted and @own(name) > 0 { return [name] }
  Model { ..self, is_inverted: not @is_inverted }.landing(name, @stacks_in(path))
}

// Where `r` lands from this row, unless it's going back.
pub fn Model.landing_of_merge(self, path: [Text]) -> List<Text> {
  other = Model { ..self, is_merged: not @is_merged }
  nearest = path.last_where(name => other.has_row(name)) else panic("none of them has a row")
  other.landing(nearest, @stacks_in(path))
}

data Rival { path: List<Text>, weight: Int, shared: Int }

// The function's row to land on, from a row that had these stacks. The rows are in the order of the
// screen, and the sorts are stable.
fn Model.landing(self, name: Str, left: [Sampled]) -> List<Text> {
  rows = @rows_of(name).map(path => {
    shared = samples_of(@stacks_in(path), stack => left.any(was => was.line == stack.line))
    Rival { path, weight: @through(path), shared }
  })

  if rows.all(row => row.shared == 0) { return rows.sorted_by(row => -row.weight)[0].path }
  rows.sorted_by(row => (-row.shared, row.weight))[0].path
}

// A zoom that would keep the same stacks doesn't count.
pub fn Model.zoom_in(edit self, path: [Text]) {
  depth = if @is_inverted { 0 } else { path.size - 1 }
  inner = @stacks_in(path).map(stack => {
    cut = if @is_merged { stack.kept()[depth].at } else { depth }
    Sampled {
      ..stack,
      names: copy stack.names[cut..],
      has_lost_callers: stack.has_lost_callers or cut > 0,
    }
  })

  if inner == @stacks { return }
  @wider.push(Zoom {
    stacks: @stacks,
    was_inverted: @is_inverted,
    was_merged: @is_merged,
    row: copy path,
  })

  @stacks = inner
}

// Zooms out from this row, and returns the row to land on.
pub fn Model.zoom_out(edit self, path: [Text]) -> List<Text> {
  outer = @wider.pop() else return copy path
  (name, left) = (path[path.size - 1], @stacks_in(path))
  keeps_path = outer.was_merged == @is_merged
  @stacks = outer.stacks
  if not @has_row(name) { @is_merged = false }

  if not keeps_path { return @landing(name, left) }
  if outer.was_inverted or @is_inverted {
    copy path
  } else {
    outer.row[..outer.row.size - 1] + path
  }
}

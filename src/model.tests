// Generated profiles, and a plain model that answers questions about them from their lines alone.

// With only four names, stacks often share a prefix and often recurse.
pub type Name = a | b | c | d
pub type Count = Int where 1 <= it <= 1000
pub data Line { outermost: Name, rest: List<Name>, count: Count }

pub fn Line.names(self) -> List<Text> {
  var names: List<Text> = [@outermost.name]
  for name in @rest { names.push(name.name) }
  names
}

pub fn Line.reversed(self) -> Line {
  names: List<Name> = @rest.reversed() + [@outermost]
  Line { outermost: names[0], rest: copy names[1..], count: @count }
}

pub fn text_of(lines: [Line]) -> Text {
  lines.map(line => "{line.names().join(";")} {line.count}\n").join("")
}

// The samples of the lines whose names pass the test.
pub fn samples_where(lines: [Line], is_counted: fn([Text]) -> Bool) -> Int {
  var samples = 0
  for line in lines {
    if is_counted(line.names()) { samples += line.count }
  }

  samples
}

// A line that calls one more function than the line before it, after returning from some.
pub data Call { returns: Returns, name: Name, count: Count }
pub type Returns = Int where 0 <= it <= 2

// Lines that are drawn one by one seldom share a deep branch, and these do.
pub fn lines_of(calls: [Call]) -> List<Line> {
  var lines = List<Line>(), stack = List<Name>()
  for call in calls {
    stack.truncate(max(stack.size - call.returns, 0))
    stack.push(call.name)
    lines.push(Line { outermost: stack[0], rest: copy stack[1..], count: call.count })
  }

  lines
}

// A stack of the model, which zooms by filtering and cutting lists of names.
pub data Sampled { line: Int, names: List<Text>, count: Int, has_lost_callers: Bool = false }

pub fn stacks_of(lines: [Line]) -> List<Sampled> {
  List.filled_by(lines.size, line => Sampled {
    line,
    names: lines[line].names(),
    count: lines[line].count,
  })
}

pub fn has_path(stack: Sampled, path: [Text], is_inverted: Bool) -> Bool {
  in_order = if is_inverted { stack.names.reversed() } else { stack.names }
  in_order.first_items(path.size) == path
}

pub fn samples_of(stacks: [Sampled], is_counted: fn(Sampled) -> Bool) -> Int {
  stacks.filter(is_counted).sum(stack => stack.count)
}

pub fn zoomed(
  stacks: [Sampled],
  path: [Text],
  is_inverted: Bool,
  is_merged: Bool = false,
) -> List<Sampled> {
  depth = if is_inverted { 0 } else { path.size - 1 }
  kept = stacks.filter(stack => has_path(stack.as_shown(is_merged), path, is_inverted))
  kept.map(stack => {
    cut = if is_merged { stack.kept()[depth].at } else { depth }
    Sampled {
      ..stack,
      names: copy stack.names[cut..],
      has_lost_callers: stack.has_lost_callers or cut > 0,
    }
  })
}

// A call that merging keeps: where it is in the real stack, and how many calls it stands for.
pub data Kept { name: Text, at: Int, calls: Int = 1 }

pub fn Sampled.kept(self) -> List<Kept> {
  var kept = List<Kept>()
  for at, name in @names {
    if kept.any(call => call.name == name) {
      while kept[kept.size - 1].name != name { _ = kept.pop() }
      kept[kept.size - 1].calls += 1
    } else {
      kept.push(Kept { name, at })
    }
  }

  kept
}

pub fn Sampled.merged(self) -> Sampled { Sampled { ..self, names: @kept().map(call => call.name) } }

pub fn Sampled.as_shown(self, is_merged: Bool) -> Sampled {
  if is_merged { @merged() } else { self }
}

// The paths of the rows under this one, in the order of the screen. The heaviest comes first, and
// of equal ones, the first in the file.
pub fn rows_under(
  stacks: [Sampled],
  above: [Text],
  is_inverted: Bool,
  is_open: fn([Text]) -> Bool,
) -> List<List<Text>> {
  var paths = List<List<Text>>(), rows = List<List<Text>>()
  for stack in stacks {
    names = if is_inverted { stack.names.reversed() } else { stack.names }
    if names.size > above.size and names.starts_with(above) {
      paths.push_unique(copy names[..=above.size])
    }
  }

  for path in paths.sorted_by(
    path => -samples_of(stacks, stack => has_path(stack, path, is_inverted))
  ) {
    rows.push(path)
    if is_open(path) { rows.append(rows_under(stacks, path, is_inverted, is_open)) }
  }

  rows
}

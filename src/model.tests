// A plain model of a profile, which answers questions from the file's lines alone.

// One line of the file. The model zooms by filtering these, and cutting their lists of names.
pub data Sampled { line: Int, names: List<Text>, count: Int, has_lost_callers: Bool = false }

pub fn text_of(stacks: [Sampled]) -> Text {
  stacks.map(stack => "{stack.names.join(";")} {stack.count}\n").join("")
}

// Its names, from the end where the tree starts.
pub fn Sampled.in_order(self, is_inverted: Bool) -> List<Text> {
  if is_inverted { @names.reversed() } else { @names }
}

pub fn has_path(stack: Sampled, path: [Text], is_inverted: Bool) -> Bool {
  stack.in_order(is_inverted).starts_with(path)
}

pub fn samples_of(stacks: [Sampled], is_counted: fn(Sampled) -> Bool) -> Int {
  stacks.filter(is_counted).sum(stack => stack.count)
}

pub fn zoomed(
  stacks: [Sampled],
  path: [Text],
  is_inverted: Bool,
  is_merged: Bool = false,
) -> List<Sampled> {
  depth = if is_inverted { 0 } else { path.size - 1 }
  kept = stacks.filter(stack => has_path(stack.as_shown(is_merged), path, is_inverted))
  kept.map(stack => {
    cut = if is_merged { stack.kept()[depth].at } else { depth }
    Sampled {
      ..stack,
      names: copy stack.names[cut..],
      has_lost_callers: stack.has_lost_callers or cut > 0,
    }
  })
}

// A call that merging keeps: where it is in the real stack, and how many calls it stands for.
pub data Kept { name: Text, at: Int, calls: Int = 1 }

pub fn Sampled.kept(self) -> List<Kept> {
  var kept = List<Kept>()
  for at, name in @names {
    if kept.any(call => call.name == name) {
      while kept[kept.size - 1].name != name { _ = kept.pop() }
      kept[kept.size - 1].calls += 1
    } else {
      kept.push(Kept { name, at })
    }
  }

  kept
}

pub fn Sampled.merged(self) -> Sampled { Sampled { ..self, names: @kept().map(call => call.name) } }

pub fn Sampled.as_shown(self, is_merged: Bool) -> Sampled {
  if is_merged { @merged() } else { self }
}

// The paths of the rows under this one, in the order of the screen. The heaviest comes first, and
// of equal ones, the first in the file.
pub fn rows_under(
  stacks: [Sampled],
  above: [Text],
  is_inverted: Bool,
  is_open: fn([Text]) -> Bool,
) -> List<List<Text>> {
  var paths = List<List<Text>>(), rows = List<List<Text>>()
  for stack in stacks {
    names = stack.in_order(is_inverted)
    if names.size > above.size and names.starts_with(above) {
      paths.push_unique(copy names[..=above.size])
    }
  }

  for path in paths.sorted_by(
    path => -samples_of(stacks, stack => has_path(stack, path, is_inverted))
  ) {
    rows.push(path)
    if is_open(path) { rows.append(rows_under(stacks, path, is_inverted, is_open)) }
  }

  rows
}

// Trims away the small rows, which have less than 1% of a view's samples.
part proofs/trim

import ./profile { Samples }
import ./tree { NodeId, Span, Tree }

pub spec fn is_small(shown: Tree, id: Int) -> Bool {
  100 * shown.nodes[id].samples < shown.stacks.sum(stack => stack.samples)
}

// The fewest samples that a row of this tree can have without being small.
pub fn least_samples(shown: Tree) -> Samples {
  claim every id, node in shown.nodes { (node.samples < result) == is_small(shown, id) }

  shown.samples().ceil_div(100)
}

// The siblings that have given way to one line. Among the rows, `first` stands for them all.
pub data SmallRows { first: NodeId, count: Size, samples: Samples }

// What has been trimmed from a tree, by the row that it was under.
pub type Trimmed { pub readonly least: Samples, small: Map<NodeId?, SmallRows> = Map() }

pub fn Trimmed.under(self, parent: NodeId?) -> SmallRows? { @small.get(parent) }

// The small rows that this node stands for, unless it has a row of its own.
pub fn Trimmed.at(self, shown: Tree, id: NodeId) -> SmallRows? {
  small = try @under(shown.nodes[id].parent)
  if small.first == id { small } else { none }
}

// Returns the rows in the order of the screen, with one for each line of small rows. The selected
// row and those that it hangs from are never trimmed away, since it has to be on the screen.
pub fn rows(shown: Tree, is_open: [Bool], selected: NodeId) -> (List<NodeId>, Trimmed) {
  require is_open.size == shown.nodes.size and selected < shown.nodes.size

  claim every id in result.0 { id < shown.nodes.size }
  claim result.1.at(shown, selected) is none
  claim loses_nothing(shown, is_open, result.0, result.1)

  var trimmed = Trimmed { least: least_samples(shown) }
  kept = small_ancestry(shown, selected, trimmed.least)
  spec least = trimmed.least
  var lines = List<NodeId>(), pending = trimmed.cut(shown, none, kept).reversed()
  while pending.pop() is some(id) {
    invariant trimmed.least == least and trimmed.is_right(shown, kept)
    invariant every line in lines { trimmed.is_line(shown, line, kept) }
    invariant every line in pending { trimmed.is_line(shown, line, kept) }
    invariant trimmed.has_cut(shown, none, kept, lines, pending)
    invariant every line in lines {
      if is_open[line] and stays(shown, line, least, kept) {
        trimmed.has_cut(shown, line, kept, lines, pending)
      }
    }

    spec before = trimmed
    spec done = lines
    spec waiting = pending + [id]
    lines.push(id)
    if is_open[id] and trimmed.at(shown, id) is none {
      pending.append(trimmed.cut(shown, id, kept).reversed())
    }

    prove every line in done {
      if before.has_cut(shown, line, kept, done, waiting) {
        trimmed.has_cut(shown, line, kept, lines, pending)
      }
    }
  }

  prove every line in lines {
    if is_open[line] and trimmed.at(shown, line) is none {
      accounts_for(shown, lines, trimmed, line)
    }
  } by {
    if is_open[line] and trimmed.at(shown, line) is none {
      finished(shown, lines, trimmed, line, kept)
    }
  }

  proof finished(shown, lines, trimmed, none, kept)
  (lines, trimmed)
}

// **No row that has 1% is hidden, and what's shown adds up,** at the top and under each open row.
pub spec fn loses_nothing(shown: Tree, is_open: [Bool], lines: [NodeId], trimmed: Trimmed) -> Bool {
  accounts_for(shown, lines, trimmed, none) and every id in lines {
    if is_open[id] and trimmed.at(shown, id) is none { accounts_for(shown, lines, trimmed, id) }
  }
}

// Each row directly under the parent is shown unless it's small. One line has the count and the
// samples of those that aren't shown, and with it they add up to the parent or the whole view.
spec fn accounts_for(shown: Tree, lines: [NodeId], trimmed: Trimmed, parent: NodeId?) -> Bool {
  under = siblings(shown, parent)
  ids = range_list(under.start, under.end)
  rest = trimmed.under(parent)
  whole = match parent {
    some(id) => shown.nodes[id].samples - shown.nodes[id].ending
    none => shown.stacks.sum(stack => stack.samples)
  }

  (every id in under.start..under.end { has_row(shown, lines, trimmed, id) or is_small(shown, id) })
    and (if rest is some(small) {
      lines.has(small.first) and trimmed.at(shown, small.first) == small
    })
    and ids.count(id => not has_row(shown, lines, trimmed, id)) == (rest?.count else 0)
    and ids.sum(id => if has_row(shown, lines, trimmed, id) { shown.nodes[id].samples } else { 0 })
        + (rest?.samples else 0)
      == whole
}

spec fn has_row(shown: Tree, lines: [NodeId], trimmed: Trimmed, id: Int) -> Bool {
  0 <= id < shown.nodes.size and lines.has(id) and trimmed.at(shown, id) is none
}

// Those that are small, of this row and the rows that it hangs from.
fn small_ancestry(shown: Tree, id: NodeId, least: Samples) -> Set<NodeId> {
  claim stays(shown, id, least, result)

  var found = Set<NodeId>(), next: NodeId? = id
  while next is some(at) and shown.nodes[at].samples < least {
    invariant next == id or stays(shown, id, least, found)

    found.add(at)
    next = shown.nodes[at].parent
  }

  found
}

// The rows directly under a parent, or else the top rows.
fn siblings(shown: Tree, parent: NodeId?) -> Span {
  if parent is some(id) { shown.children(id) } else { shown.tops() }
}

// Trims the rows directly under a parent, or else the top rows, and returns their lines.
fn Trimmed.cut(edit self, shown: Tree, parent: NodeId?, kept: Set<NodeId>) -> List<NodeId> {
  proved require @is_right(shown, kept) and if parent is some(id) { id < shown.nodes.size }

  claim @least == old @least and @is_right(shown, kept)
  claim @has_cut(shown, parent, kept, result, [])
  claim every id in result { @is_line(shown, id, kept) }
  claim every other: NodeId? {
    if other != parent or (old self).is_cut(shown, other, kept) {
      @under(other) == (old self).under(other)
    }
  }

  under = siblings(shown, parent)
  var lines = List<NodeId>(), small: SmallRows? = none
  for id in under.start..under.end {
    invariant sums_up(small, shown, under.start, id, @least, kept)
    invariant every done in under.start..id {
      if stays(shown, done, @least, kept) { lines.has(done) }
    }

    invariant every line in lines { stays(shown, line, @least, kept) }

    samples = shown.nodes[id].samples
    if samples >= @least or kept.has(id) {
      lines.push(id)
    } else if edit small is some(others) {
      others.count += 1
      others.samples += samples
    } else {
      small = SmallRows { first: id, count: 1, samples }
    }
  }

  if small is some(hidden) {
    @small[parent] = hidden
    lines.push(hidden.first)
  }

  lines
}

// Trims away the small rows, which have less than 1% of a view's samples.
part proofs/trim

import ./line { Line, Lines, SmallRows }
import ./profile { Samples }
import ./tree { NodeId, Span, Tree }

pub spec fn is_small(shown: Tree, id: Int) -> Bool {
  100 * shown.nodes[id].samples < shown.stacks.sum(stack => stack.samples)
}

pub spec fn is_least(shown: Tree, least: Int) -> Bool {
  every id, node in shown.nodes { (node.samples < least) == is_small(shown, id) }
}

// The fewest samples that a row of this tree can have without being small.
pub fn least_samples(shown: Tree) -> Samples {
  claim is_least(shown, result)

  shown.samples().ceil_div(100)
}

// Returns the lines in the order of the screen. The selected row and those that it hangs from are
// never trimmed away, since it has to be on the screen.
pub fn lines(shown: Tree, is_open: [Bool], selected: NodeId, least: Samples) -> Lines {
  require is_open.size == shown.nodes.size and selected < shown.nodes.size
  proved require is_least(shown, least)

  claim every line in result.list {
    if line is :row(id) { id < shown.nodes.size }
  }

  claim loses_nothing(shown, is_open, result.list)

  kept = small_ancestry(shown, selected, least)
  var listed = Lines.new(), pending = lines_under(shown, none, least, kept).reversed()
  while pending.pop() is some(next) {
    invariant every line in listed.list { is_right(line, shown, least, kept) }
    invariant every line in pending { is_right(line, shown, least, kept) }
    invariant has_lines_under(shown, none, least, kept, listed.list, pending)
    invariant every line in listed.list {
      if line is :row(id) and is_open[id] {
        has_lines_under(shown, id, least, kept, listed.list, pending)
      }
    }

    spec done = listed.list
    spec waiting = pending + [next]
    listed.push(next)
    if next is :row(id) and is_open[id] {
      var under = lines_under(shown, id, least, kept)
      under.reverse()
      pending.append(under)
    }

    proof none_is_lost(shown, least, kept, done, waiting, listed.list, pending)
  }

  prove every line in listed.list {
    if line is :row(id) and is_open[id] { accounts_for(shown, listed.list, id) }
  } by {
    if line is :row(id) and is_open[id] { finished(shown, listed.list, id, least, kept) }
  }

  proof finished(shown, listed.list, none, least, kept)
  listed
}

// **No row that has 1% is hidden, and what's shown adds up,** at the top and under each open row.
pub spec fn loses_nothing(shown: Tree, is_open: [Bool], lines: [Line]) -> Bool {
  accounts_for(shown, lines, none) and every line in lines {
    if line is :row(id) and is_open[id] { accounts_for(shown, lines, id) }
  }
}

// Each row directly under the parent is shown unless it's small. A line for small rows has the
// count and the samples of those that aren't shown, and with it they add up to the parent or the
// whole view.
spec fn accounts_for(shown: Tree, lines: [Line], parent: NodeId?) -> Bool {
  under = siblings(shown, parent)
  ids = range_list(under.start, under.end)
  hidden_count = ids.count(id => not has_row(lines, id))
  shown_samples = ids.sum(id => if has_row(lines, id) { samples_at(shown, id) } else { 0 })
  whole = match parent {
    some(id) => shown.nodes[id].samples - shown.nodes[id].ending
    none => shown.stacks.sum(stack => stack.samples)
  }

  (every id in under.start..under.end { has_row(lines, id) or is_small(shown, id) })
    and (has_small_rows(lines, parent) or (hidden_count == 0 and shown_samples == whole))
    and every line in lines {
      if line is :small_rows(small) and small.parent == parent {
        small.count == hidden_count and shown_samples + small.samples == whole
      }
    }
}

spec fn has_row(lines: [Line], id: Int) -> Bool {
  any line in lines { line is :row(row) and row == id }
}

spec fn has_small_rows(lines: [Line], parent: NodeId?) -> Bool {
  any line in lines { line is :small_rows(small) and small.parent == parent }
}

spec fn samples_at(shown: Tree, id: Int) -> Int { shown.nodes.get(id)?.samples else 0 }

// Those that are small, of this row and the rows that it hangs from.
fn small_ancestry(shown: Tree, id: NodeId, least: Samples) -> Set<NodeId> {
  claim stays(shown, id, least, result)

  var found = Set<NodeId>(), next: NodeId? = id
  while next is some(at) and shown.nodes[at].samples < least {
    invariant next == id or stays(shown, id, least, found)

    found.add(at)
    next = shown.nodes[at].parent
  }

  found
}

// The rows directly under a parent, or else the top rows.
fn siblings(shown: Tree, parent: NodeId?) -> Span {
  if parent is some(id) { shown.children(id) } else { shown.tops() }
}

// The lines directly under a parent, or else the top lines. Any for small rows comes last.
fn lines_under(shown: Tree, parent: NodeId?, least: Samples, kept: Set<NodeId>) -> List<Line> {
  proved require if parent is some(id) { id < shown.nodes.size }

  claim every line in result { is_right(line, shown, least, kept) }
  claim has_lines_under(shown, parent, least, kept, result, [])

  under = siblings(shown, parent)
  var listed = List<Line>(), small = SmallRows { parent, count: 0, samples: 0 }
  for id in under.start..under.end {
    invariant small.parent == parent and sums_up(small, shown, under.start, id, least, kept)
    invariant every done in under.start..id {
      if stays(shown, done, least, kept) { has_row(listed, done) } else { small.count > 0 }
    }

    samples = shown.nodes[id].samples
    if samples >= least or kept.has(id) {
      listed.push(:row(id))
    } else {
      small.count += 1
      small.samples += samples
    }
  }

  if small.count > 0 { listed.push(:small_rows(small)) }
  listed
}

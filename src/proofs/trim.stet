// What holds while a tree is being trimmed, and why the lines then add up.
part of trim

// Whether trimming leaves this row alone.
spec fn stays(shown: Tree, id: Int, least: Int, kept: Set<NodeId>) -> Bool {
  0 <= id < shown.nodes.size and (shown.nodes[id].samples >= least or kept.has(id))
}

spec fn samples_at(shown: Tree, id: Int) -> Int { shown.nodes.get(id)?.samples else 0 }

// Whether this is the line for the siblings from `start` up to `end` that don't stay.
spec fn sums_up(
  small: SmallRows?,
  shown: Tree,
  start: Int,
  end: Int,
  least: Int,
  kept: Set<NodeId>,
) -> Bool {
  ids = range_list(start, end)
  ids.count(id => not stays(shown, id, least, kept)) == (small?.count else 0)
    and ids.sum(id => if stays(shown, id, least, kept) { 0 } else { samples_at(shown, id) })
      == (small?.samples else 0)
    and match small {
      none => every id in start..end { stays(shown, id, least, kept) }
      some(hidden) => start <= hidden.first < end
        and not stays(shown, hidden.first, least, kept)
        and every id in start..hidden.first { stays(shown, id, least, kept) }
    }
}

// Whether it has the right line, or rightly has none, for the rows under this parent.
spec fn Trimmed.is_cut(self, shown: Tree, parent: NodeId?, kept: Set<NodeId>) -> Bool {
  (if parent is some(id) { id < shown.nodes.size })
    and sums_up(
      @under(parent),
      shown,
      siblings(shown, parent).start,
      siblings(shown, parent).end,
      @least,
      kept,
    )
}

spec fn Trimmed.is_right(self, shown: Tree, kept: Set<NodeId>) -> Bool {
  every parent, _ in @small { @is_cut(shown, parent, kept) }
}

spec fn Trimmed.is_line(self, shown: Tree, id: NodeId, kept: Set<NodeId>) -> Bool {
  id < shown.nodes.size and (stays(shown, id, @least, kept) or @at(shown, id) is not none)
}

// Each line directly under the parent has been listed, or is waiting to be.
spec fn Trimmed.has_cut(
  self,
  shown: Tree,
  parent: NodeId?,
  kept: Set<NodeId>,
  lines: [NodeId],
  pending: [NodeId],
) -> Bool {
  @is_cut(shown, parent, kept)
    and every id in siblings(shown, parent).start..siblings(shown, parent).end {
      if @is_line(shown, id, kept) { lines.has(id) or pending.has(id) }
    }
}

proof fn finished(
  shown: Tree,
  lines: [NodeId],
  trimmed: Trimmed,
  parent: NodeId?,
  kept: Set<NodeId>,
) {
  require every id, node in shown.nodes { (node.samples < trimmed.least) == is_small(shown, id) }
  require every line in lines { trimmed.is_line(shown, line, kept) }
  require trimmed.has_cut(shown, parent, kept, lines, [])

  claim accounts_for(shown, lines, trimmed, parent)

  spec under = siblings(shown, parent)
  prove every id in under.start..under.end { shown.nodes[id].parent == parent }
  shown_and_hidden(shown, lines, trimmed, kept, under.start, under.end)
}

// If just those that stay have rows, then those and the others make up all of these nodes.
proof fn shown_and_hidden(
  shown: Tree,
  lines: [NodeId],
  trimmed: Trimmed,
  kept: Set<NodeId>,
  start: Int,
  end: Int,
) {
  require 0 <= start <= end <= shown.nodes.size
  require every id in start..end {
    has_row(shown, lines, trimmed, id) == stays(shown, id, trimmed.least, kept)
  }

  decreases end - start

  spec ids = range_list(start, end)
  claim ids.count(id => not has_row(shown, lines, trimmed, id))
    == ids.count(id => not stays(shown, id, trimmed.least, kept))
  claim ids.sum(id => if has_row(shown, lines, trimmed, id) { shown.nodes[id].samples } else { 0 })
      + ids.sum(id => if stays(shown, id, trimmed.least, kept) { 0 } else { samples_at(shown, id) })
    == shown.nodes[start..end].sum(node => node.samples)

  if start < end {
    shown_and_hidden(shown, lines, trimmed, kept, start, end - 1)
  }
}

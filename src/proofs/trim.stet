// What holds while a tree is being trimmed, and why the lines then add up.
part of trim

// Whether trimming leaves this row alone.
spec fn stays(shown: Tree, id: Int, least: Int, kept: Set<NodeId>) -> Bool {
  0 <= id < shown.nodes.size and (shown.nodes[id].samples >= least or kept.has(id))
}

// Whether these are the figures of the siblings from `start` up to `end` that don't stay.
spec fn sums_up(
  small: SmallRows,
  shown: Tree,
  start: Int,
  end: Int,
  least: Int,
  kept: Set<NodeId>,
) -> Bool {
  ids = range_list(start, end)
  ids.count(id => not stays(shown, id, least, kept)) == small.count
    and ids.sum(id => if stays(shown, id, least, kept) { 0 } else { samples_at(shown, id) })
      == small.samples
}

// Whether it's a row that stays, or has the figures of all that don't under its parent.
spec fn is_right(line: Line, shown: Tree, least: Int, kept: Set<NodeId>) -> Bool {
  match line {
    :row(id) => stays(shown, id, least, kept)
    :small_rows(small) => (if small.parent is some(id) { id < shown.nodes.size })
      and sums_up(
        small,
        shown,
        siblings(shown, small.parent).start,
        siblings(shown, small.parent).end,
        least,
        kept,
      )
  }
}

// Each line directly under the parent has been listed, or is waiting to be.
spec fn has_lines_under(
  shown: Tree,
  parent: NodeId?,
  least: Int,
  kept: Set<NodeId>,
  listed: [Line],
  pending: [Line],
) -> Bool {
  (if parent is some(id) { id < shown.nodes.size })
    and every id in siblings(shown, parent).start..siblings(shown, parent).end {
      if stays(shown, id, least, kept) {
        has_row(listed, id) or has_row(pending, id)
      } else {
        has_small_rows(listed, parent) or has_small_rows(pending, parent)
      }
    }
}

// Listing a line that was waiting, or adding more to wait, loses none.
proof fn none_is_lost(
  shown: Tree,
  least: Int,
  kept: Set<NodeId>,
  done: [Line],
  waiting: [Line],
  listed: [Line],
  pending: [Line],
) {
  require every line in done { listed.has(line) }
  require every line in waiting { listed.has(line) or pending.has(line) }

  claim every parent: NodeId? {
    if has_lines_under(shown, parent, least, kept, done, waiting) {
      has_lines_under(shown, parent, least, kept, listed, pending)
    }
  }
}

proof fn finished(shown: Tree, listed: [Line], parent: NodeId?, least: Int, kept: Set<NodeId>) {
  require is_least(shown, least)
  require every line in listed { is_right(line, shown, least, kept) }
  require has_lines_under(shown, parent, least, kept, listed, [])

  claim accounts_for(shown, listed, parent)

  spec under = siblings(shown, parent)
  shown_and_hidden(shown, listed, least, kept, under.start, under.end)
}

// If just those that stay have rows, then those and the others make up all of these nodes.
proof fn shown_and_hidden(
  shown: Tree,
  listed: [Line],
  least: Int,
  kept: Set<NodeId>,
  start: Int,
  end: Int,
) {
  require 0 <= start <= end <= shown.nodes.size
  require every id in start..end { has_row(listed, id) == stays(shown, id, least, kept) }
  decreases end - start

  spec ids = range_list(start, end)
  claim ids.count(id => not has_row(listed, id))
    == ids.count(id => not stays(shown, id, least, kept))
  claim ids.sum(id => if has_row(listed, id) { samples_at(shown, id) } else { 0 })
      + ids.sum(id => if stays(shown, id, least, kept) { 0 } else { samples_at(shown, id) })
    == shown.nodes[start..end].sum(node => node.samples)

  if start < end { shown_and_hidden(shown, listed, least, kept, start, end - 1) }
}

// Lemmas about a zoom's samples.
part of view

proof fn zoom_has_same_samples(outer: View, inner: View) {
  require outer.has_in_branch(inner.stacks.value)

  claim inner.samples == outer.outline.selected_node().samples

  spec shown = outer.outline.tree.stacks
  picked_add_up(shown, outer.direction(), outer.outline.selected_node().path, inner.stacks.value)
}

// These have the counts of the row's stacks, in order.
proof fn picked_add_up(stacks: [Stack], direction: Direction, path: [FunctionId], picked: [Stack]) {
  spec positions = tree.positions_in(stacks, direction, path)

  require picked.size == positions.size
    and every i, at in positions { picked[i].samples == stacks[at].samples }
  decreases stacks.size

  claim picked.sum(stack => stack.samples) == tree.samples_in(stacks, direction, path)

  if stacks.last() is some(last) {
    before = if direction.is_in(last, path) { picked[..picked.size - 1] } else { picked }
    picked_add_up(stacks[..stacks.size - 1], direction, path, before)
  }
}

// All of a zoom's samples are in the row that was zoomed into, which now has this path.
proof fn zoom_is_one_row(outer: View, inner: View, path: [FunctionId]) {
  spec node = outer.outline.selected_node()

  require outer.has_in_branch(inner.stacks.value) and inner.outline.form() == outer.outline.form()
  require path == if outer.direction() is :top_down { [node.function] } else { node.path }

  spec shown = inner.outline.tree.stacks
  claim every stack in shown { inner.direction().is_in(stack, path) }
  claim tree.samples_in(shown, inner.direction(), path) == inner.samples

  spec kept = outer.positions_in_branch()
  prove every i, stack in shown { inner.direction().is_in(stack, path) } by {
    prove outer.is_cut_at_branch(inner.stacks[i], outer.stacks[kept[i]])
    prove outer.direction().is_in(outer.outline.tree.stacks[kept[i]], node.path)
    merge.kept_calls_follow_callers(outer.stacks[kept[i]].frames.value)
    if outer.direction() is :inverted {
      prove inner.stacks[i].frames.value == outer.stacks[kept[i]].frames.value
    }
  }
}

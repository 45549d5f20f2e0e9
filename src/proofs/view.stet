// What holds of a view's rows, merged or not, and lemmas about zooming.
part of view

// **In a merged tree, no function is under itself, and every call shown really happened,** in each
// sample of its row.
pub proof fn merged_rows_are_sound(view: View, id: NodeId) {
  require view.is_merged() and id < view.outline.tree.nodes.size

  spec path = view.outline.tree.nodes[id].path
  claim every j in 0..path.size {
    every i in 0..j { path[i] != path[j] }
  }

  claim every at, stack in view.outline.tree.stacks {
    if view.direction().is_in(stack, path) {
      every i in 1..path.size {
        match view.direction() {
          :top_down => merge.has_call(view.stacks[at].frames.value, path[i - 1], path[i])
          :inverted => merge.has_call(view.stacks[at].frames.value, path[i], path[i - 1])
        }
      }
    }
  } by {
    merge.is_sound(view.stacks[at].frames.value)
  }

  tree.rows_have_stacks(view.outline.tree.value)
}

// **Merged or not, a tree has all of the view's samples.** Its own claims say that its rows add up.
pub proof fn rows_have_all_samples(view: View) {
  claim view.outline.tree.stacks.sum(stack => stack.samples) == view.samples
}

proof fn zoom_has_same_samples(outer: View, inner: View) {
  require outer.has_in_branch(inner.stacks.value)

  claim inner.samples == outer.outline.selected_node().samples

  spec shown = outer.outline.tree.stacks
  picked_add_up(shown, outer.direction(), outer.outline.selected_node().path, inner.stacks.value)
}

// These have the counts of the row's stacks, in order.
proof fn picked_add_up(stacks: [Stack], direction: Direction, path: [FunctionId], picked: [Stack]) {
  spec positions = tree.positions_in(stacks, direction, path)

  require picked.size == positions.size
    and every i, at in positions { picked[i].samples == stacks[at].samples }
  decreases stacks.size

  claim picked.sum(stack => stack.samples) == tree.samples_in(stacks, direction, path)

  if stacks.last() is some(last) {
    before = if direction.is_in(last, path) { picked[..picked.size - 1] } else { picked }
    picked_add_up(stacks[..stacks.size - 1], direction, path, before)
  }
}

// All of a zoom's samples are in the row that was zoomed into, which now has this path.
proof fn zoom_is_one_row(outer: View, inner: View, path: [FunctionId]) {
  spec node = outer.outline.selected_node()

  require outer.has_in_branch(inner.stacks.value) and inner.outline.form() == outer.outline.form()
  require path == if outer.direction() is :top_down { [node.function] } else { node.path }

  spec shown = inner.outline.tree.stacks
  claim every stack in shown { inner.direction().is_in(stack, path) }
  claim tree.samples_in(shown, inner.direction(), path) == inner.samples

  spec kept = outer.positions_in_branch()
  prove every i, stack in shown { inner.direction().is_in(stack, path) } by {
    prove outer.is_cut_at_branch(inner.stacks[i], outer.stacks[kept[i]])
    prove outer.direction().is_in(outer.outline.tree.stacks[kept[i]], node.path)
    merge.kept_calls_follow_callers(outer.stacks[kept[i]].frames.value)
    if outer.direction() is :inverted {
      prove inner.stacks[i].frames.value == outer.stacks[kept[i]].frames.value
    }
  }
}

// What holds of a view's rows, merged or not.
part of view

// **In a merged tree, no function is under itself, and every call shown really happened,** in each
// sample of its row.
pub proof fn merged_rows_are_sound(view: View, id: NodeId) {
  require view.is_merged() and id < view.outline.tree.nodes.size

  spec path = view.outline.tree.nodes[id].path
  claim every j in 0..path.size {
    every i in 0..j { path[i] != path[j] }
  }

  claim every at, stack in view.outline.tree.stacks {
    if view.direction().is_in(stack, path) {
      every i in 1..path.size {
        match view.direction() {
          :top_down => merge.has_call(view.stacks[at].frames.value, path[i - 1], path[i])
          :inverted => merge.has_call(view.stacks[at].frames.value, path[i], path[i - 1])
        }
      }
    }
  } by {
    merge.is_sound(view.stacks[at].frames.value)
  }

  tree.rows_have_stacks(view.outline.tree.value)
}

// **Merged or not, a tree has all of the view's samples.** Its own claims say that its rows add up.
pub proof fn rows_have_all_samples(view: View) {
  claim view.outline.tree.stacks.sum(stack => stack.samples) == view.samples
}

// The selected function is on one of its tree's stacks, and the other direction has the same
// stacks.
proof fn both_directions_have_function(view: View, other: Outline) {
  require is_outline_of(other, view.stacks.value) and other.form().is_merged == view.is_merged()

  claim other.tree.has_function(view.selected_function())

  spec node = view.outline.selected_node()
  tree.rows_have_stacks(view.outline.tree.value)
  prove any stack in view.outline.tree.stacks { stack.frames.value.has(node.function) }
  prove every at, stack in view.outline.tree.stacks {
    other.tree.stacks[at].frames.value == stack.frames.value
  }

  tree.has_every_function(other.tree.value, node.function)
}

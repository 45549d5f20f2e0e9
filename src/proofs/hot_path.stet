// Lemmas about the rows along a hot path.
part of hot_path

// If a function costs more in its branch than its row shows, some stack has it again further down.
proof fn is_called_again(shown: Tree, steps: [NodeId], stop: Stop) {
  require shown.is_heaviest_chain(steps) and is_reason(shown, steps, stop)

  claim if stop is :recursion(function) {
    any stack in shown.stacks { is_twice_on(stack, function) }
  }

  if stop is :recursion(function)
      and steps.find_where(row => shown.nodes[row].function == function) is some(first) {
    prove recurses(shown, steps, function)
    spec path = shown.nodes[steps[first]].path
    own_time.agrees_with_stacks(shown, steps[first])

    // A stack that goes past the row and still lands in its function has that function twice.
    prove every stack in shown.stacks {
      if path.is_prefix_of(stack.frames.value)
          and stack.frames.value.last() == path.last()
          and stack.frames.value != path {
        is_twice_on(stack, function)
      }
    }

    prove own_time.in_branch(shown.stacks, path)
      > tree.samples_ending_in(shown.stacks, :top_down, path)
    if every stack in shown.stacks { not is_twice_on(stack, function) } {
      sum_le(
        shown.stacks,
        stack => if path.is_prefix_of(stack.frames.value)
            and stack.frames.value.last() == path.last() {
          stack.samples
        } else {
          0
        },
        stack => if Direction.top_down.in_order(stack) == path { stack.samples } else { 0 },
      )
    }
  }
}

// Ending a path sooner can only make it land on more samples.
proof fn last_is_lightest(shown: Tree, steps: [NodeId]) {
  require shown.is_heaviest_chain(steps)
  decreases steps.size

  claim every row in steps {
    shown.nodes[row].samples >= shown.nodes[steps[steps.size - 1]].samples
  }

  if steps.size > 1 { last_is_lightest(shown, steps[..steps.size - 1]) }
}

// There's only one heaviest chain from a row.
proof fn same_start_same_rows(shown: Tree, steps: [NodeId], chain: [NodeId]) {
  require shown.is_heaviest_chain(steps) and shown.is_heaviest_chain(chain)
  require steps[0] == chain[0] and not shown.has_children(chain[chain.size - 1])
  decreases steps.size

  claim steps.is_prefix_of(chain)

  if steps.size > 1 { same_start_same_rows(shown, steps[..steps.size - 1], chain) }
}

// A row has all the samples that are like one of its stacks, and more if it has a different stack.
proof fn has_all_alike(
  stacks: [Stack],
  direction: Direction,
  path: [FunctionId],
  whole: [FunctionId],
) {
  require path.is_prefix_of(whole)

  spec alike = tree.samples_ending_in(stacks, direction, whole)
  claim alike <= tree.samples_in(stacks, direction, path)
  claim (alike == tree.samples_in(stacks, direction, path)) == every stack in stacks {
    if direction.is_in(stack, path) { direction.in_order(stack) == whole }
  }
}

// A stack that has most of a row's samples ends there, or goes on to the first row under it.
proof fn majority_goes_first(shown: Tree, row: NodeId, under: Int) {
  require row < shown.nodes.size
  require if shown.has_children(row) {
    counts_any_majority(shown, shown.children(row).start, under)
  } else {
    under == 0
  }

  spec node = shown.nodes[row]
  spec calls = shown.children(row)
  claim counts_any_majority(shown, row, max(under, node.ending))

  tree.ends_or_goes_on(shown, row)
  prove if node.ending > 0 {
    any stack in shown.stacks { shown.direction.in_order(stack) == node.path }
  }

  prove every call in calls.start + 1..calls.end {
    2 * shown.nodes[call].samples <= node.samples
  } by {
    tree.later_child_has_half_at_most(shown, row, call)
  }

  prove every call in calls.start + 1..calls.end {
    every stack in shown.stacks {
      if shown.direction.is_in(stack, shown.nodes[call].path) {
        samples_like(shown, stack) <= shown.nodes[call].samples
      }
    }
  } by {
    has_all_alike(
      shown.stacks,
      shown.direction,
      shown.nodes[call].path,
      shown.direction.in_order(stack),
    )
  }
}

proof fn majority_decides(shown: Tree, row: NodeId, alike: Int) {
  require row < shown.nodes.size and counts_any_majority(shown, row, alike)

  spec node = shown.nodes[row]
  claim has_usual_chain(shown, row) == (100 * alike >= 95 * node.samples)
  claim has_one_chain(shown, row) == (alike == node.samples)

  prove every stack in shown.stacks {
    if shown.direction.is_in(stack, node.path) {
      samples_like(shown, stack) <= node.samples
        and has_one_chain(shown, row) == (samples_like(shown, stack) == node.samples)
    }
  } by {
    has_all_alike(shown.stacks, shown.direction, node.path, shown.direction.in_order(stack))
  }
}

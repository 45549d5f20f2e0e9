// Lemmas about the rows along a hot path.
part of hot_path

// A function costs no more in a branch than it does in a branch around that one.
proof fn first_row_costs_most(shown: Tree, chain: [NodeId], first: Int, later: Int) {
  require shown.is_heaviest_chain(chain) and 0 <= first <= later < chain.size
  require shown.direction is :top_down
  require shown.nodes[chain[first]].function == shown.nodes[chain[later]].function

  claim cost_of(shown, chain[first]) >= cost_of(shown, chain[later])

  tree.chain_descends(shown, chain)
  own_time.agrees_with_stacks(shown, chain[first])
  own_time.agrees_with_stacks(shown, chain[later])
  spec outer = shown.nodes[chain[first]].path
  spec inner = shown.nodes[chain[later]].path
  prove every stack in shown.stacks {
    if inner.is_prefix_of(stack.frames.value) { outer.is_prefix_of(stack.frames.value) }
  }
}

// If a function costs more in its branch than its row shows, some stack has it again further down.
proof fn is_called_again(shown: Tree, steps: [NodeId], stop: Stop) {
  require shown.is_heaviest_chain(steps) and is_reason(shown, steps, stop)

  claim if stop is :recursion(function) {
    any stack in shown.stacks { is_twice_on(stack, function) }
  }

  if stop is :recursion(function)
      and steps.find_where(row => shown.nodes[row].function == function) is some(first) {
    prove recurses(shown, steps, function)
    spec path = shown.nodes[steps[first]].path
    own_time.agrees_with_stacks(shown, steps[first])
    prove path.size > 0 and path[path.size - 1] == function

    // A stack that goes past the row and still lands in its function has that function twice.
    prove every stack in shown.stacks {
      if path.is_prefix_of(stack.frames.value)
          and stack.frames.value.last() == path.last()
          and stack.frames.value != path {
        is_twice_on(stack, function)
      }
    } by {
      prove stack.frames[path.size - 1] == function
        and stack.frames[stack.frames.size - 1] == function
    }

    prove own_time.in_branch(shown.stacks, path)
      > tree.samples_ending_in(shown.stacks, :top_down, path)
    if every stack in shown.stacks { not is_twice_on(stack, function) } {
      sum_le(
        shown.stacks,
        stack => if path.is_prefix_of(stack.frames.value)
            and stack.frames.value.last() == path.last() {
          stack.samples
        } else {
          0
        },
        stack => if Direction.top_down.in_order(stack) == path { stack.samples } else { 0 },
      )
    }
  }
}

// A row has one chain of callers just when it has one further down that has all of its samples.
proof fn one_chain_above(shown: Tree, steps: [NodeId], above: Int, below: Int) {
  require shown.is_heaviest_chain(steps) and 0 <= above <= below < steps.size

  spec outer = shown.nodes[steps[above]]
  spec inner = shown.nodes[steps[below]]
  claim inner.samples <= outer.samples
  claim has_one_chain(shown, steps[above])
    == (has_one_chain(shown, steps[below]) and inner.samples == outer.samples)

  tree.chain_descends(shown, steps)
  tree.narrows(shown.stacks, shown.direction, outer.path, inner.path)
}

// An inverted path only runs out at a row whose samples have one chain of callers.
proof fn one_chain_at_end(shown: Tree, start: NodeId, steps: [NodeId]) {
  require shown.direction is :inverted
    and shown.is_heaviest_chain(steps)
    and start < shown.nodes.size
  require is_worth_it(shown, start, steps[..steps.size - 1], steps[steps.size - 1])
  require every call in 0..shown.nodes.size {
    not (is_clear_winner(shown, steps[steps.size - 1], call)
      and is_worth_it(shown, start, steps, call))
  }

  spec landing = steps[steps.size - 1]
  claim has_one_chain(shown, landing) == not shown.has_children(landing)

  if shown.has_children(landing) and has_one_chain(shown, landing) {
    spec call = shown.children(landing).start
    one_chain_above(shown, [landing, call], 0, 1)
    prove shown.nodes[landing].ending == 0
  }
}

// The rows only get lighter, so counting the heavier ones finds where they end.
proof fn heavier_come_first(shown: Tree, steps: [NodeId], samples: Int) {
  require shown.is_heaviest_chain(steps)
  decreases steps.size

  spec heavier = steps.count(step => shown.nodes[step].samples > samples)
  claim every i, row in steps { (shown.nodes[row].samples > samples) == (i < heavier) }

  if steps.size > 1 {
    heavier_come_first(shown, steps[..steps.size - 1], samples)
    one_chain_above(shown, steps, steps.size - 2, steps.size - 1)
  }
}

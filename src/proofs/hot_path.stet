// Lemmas about the rows along a hot path.
part of hot_path

// A function costs no more in a branch than it does in a branch around that one.
// cost.
proof fn first_row_costs_most(shown: Tree, chain: [NodeId], first: Int, later: Int) {
  require shown.is_heaviest_chain(chain) and 0 <= first <= later < chain.size
  require shown.direction is :top_down
  require shown.nodes[chain[first]].function == shown.nodes[chain[later]].function

  claim cost_of(shown, chain[first]) >= cost_of(shown, chain[later])

  tree.chain_descends(shown, chain)
  own_time.agrees_with_stacks(shown, chain[first])
  own_time.agrees_with_stacks(shown, chain[later])
  spec outer = shown.nodes[chain[first]].path
  spec inner = shown.nodes[chain[later]].path
  prove outer.is_prefix_of(inner) and outer.last() == inner.last()
  prove every stack in shown.stacks {
    if inner.is_prefix_of(stack.frames.value) { outer.is_prefix_of(stack.frames.value) }
  }
}

// If a function costs more in its branch than its row shows, some stack has it again further down.
proof fn is_called_again(shown: Tree, steps: [NodeId], stop: Stop) {
  require shown.is_heaviest_chain(steps) and is_reason(shown, steps, stop)

  claim if stop is :recursion(function) {
    any stack in shown.stacks { is_twice_on(stack, function) }
  }

  if stop is :recursion(function)
      and steps.find_where(row => shown.nodes[row].function == function) is some(first) {
    prove recurses(shown, steps, function)
    spec path = shown.nodes[steps[first]].path
    own_time.agrees_with_stacks(shown, steps[first])
    prove path.size > 0 and path[path.size - 1] == function
    prove every stack in shown.stacks {
      if path.is_prefix_of(stack.frames.value)
          and stack.frames.value.last() == path.last()
          and stack.frames.value != path {
        is_twice_on(stack, function)
      }
    } by {
      prove stack.frames[path.size - 1] == function
        and stack.frames[stack.frames.size - 1] == function
    }

    prove own_time.in_branch(shown.stacks, path)
      > tree.samples_ending_in(shown.stacks, :top_down, path)
    if every stack in shown.stacks { not is_twice_on(stack, function) } {
      sum_le(
        shown.stacks,
        stack => if path.is_prefix_of(stack.frames.value)
            and stack.frames.value.last() == path.last() {
          stack.samples
        } else {
          0
        },
        stack => if Direction.top_down.in_order(stack) == path { stack.samples } else { 0 },
      )
    }
  }
}

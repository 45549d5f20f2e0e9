// Lemmas about what a function costs in a branch, and the terms that the loops' invariants use.
part of own_time

// What the rows say that a function costs in a branch is what the stacks say.
pub proof fn agrees_with_stacks(shown: Tree, row: NodeId) {
  require shown.direction is :top_down and row < shown.nodes.size

  spec node = shown.nodes[row]
  claim landed_in(shown, node.function, row, row + 1) == in_branch(shown.stacks, node.path)

  by_stacks(shown, node.function, row, row + 1)
  sum_same(
    shown.stacks,
    stack => share_of(shown, stack, node.function, row, row + 1),
    stack => if node.path.is_prefix_of(stack.frames.value)
        and stack.frames.value.last() == node.path.last() {
      stack.samples
    } else {
      0
    },
  )
}

spec fn samples_of(landed: Map<FunctionId, Samples>, function: FunctionId) -> Int {
  landed.get(function) else 0
}

spec fn ending_in(rows: [Node], function: Int) -> Int {
  rows.sum(node => if node.function == function { node.ending } else { 0 })
}

// What landed in some branches is what landed in their first rows, and in the level under those.
proof fn by_level(shown: Tree, level: Span) {
  require level.start <= level.end <= shown.nodes.size
  decreases level.end - level.start

  spec under = shown.level_under(level)
  claim under.start <= under.end <= shown.nodes.size
  claim every function: Int {
    landed_in(shown, function, level.start, level.end)
      == ending_in(shown.nodes[level.start..level.end], function)
        + landed_in(shown, function, under.start, under.end)
  }

  if level.start < level.end {
    by_level(shown, Span { ..level, start: level.start + 1 })
    side_by_side(shown, under.start, shown.children(level.start).end, under.end)
  }
}

proof fn side_by_side(shown: Tree, start: Int, middle: Int, end: Int) {
  require 0 <= start <= middle <= end <= shown.nodes.size
  decreases middle - start

  claim every function: Int {
    landed_in(shown, function, start, end)
      == landed_in(shown, function, start, middle) + landed_in(shown, function, middle, end)
  }

  if start < middle { side_by_side(shown, start + 1, middle, end) }
}

// What one stack adds to `landed_in`.
spec fn share_of(shown: Tree, stack: Stack, function: Int, start: Int, end: Int) -> Int {
  has_landed = stack.frames[stack.frames.size - 1] == function
  if has_landed and shown.is_in_any(stack, start, end) { stack.samples } else { 0 }
}

proof fn by_stacks(shown: Tree, function: Int, start: Int, end: Int) {
  require shown.direction is :top_down and 0 <= start <= end <= shown.nodes.size
  require shown.are_apart(start, end)
  decreases shown.nodes.size - start

  claim landed_in(shown, function, start, end)
    == shown.stacks.sum(stack => share_of(shown, stack, function, start, end))

  if start < end {
    node = shown.nodes[start]
    calls = shown.children(start)
    tree.ends_or_goes_on(shown, start)
    by_stacks(shown, function, calls.start, calls.end)
    by_stacks(shown, function, start + 1, end)
    sum_of_three(
      shown.stacks,
      stack => share_of(shown, stack, function, start, end),
      stack => if node.function == function and stack.frames.value == node.path {
        stack.samples
      } else {
        0
      },
      stack => share_of(shown, stack, function, calls.start, calls.end),
      stack => share_of(shown, stack, function, start + 1, end),
    )
    prove node.ending == tree.samples_ending_in(shown.stacks, :top_down, node.path)
    prove shown.stacks.sum(
      stack => if node.function == function and stack.frames.value == node.path {
        stack.samples
      } else {
        0
      }
    ) == if node.function == function { node.ending } else { 0 }
  }
}

proof fn sum_of_three(
  stacks: [Stack],
  whole: fn(Stack) -> Int,
  first: fn(Stack) -> Int,
  second: fn(Stack) -> Int,
  third: fn(Stack) -> Int,
) {
  require every stack in stacks { whole(stack) == first(stack) + second(stack) + third(stack) }

  claim stacks.sum(whole) == stacks.sum(first) + stacks.sum(second) + stacks.sum(third)
}

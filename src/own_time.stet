// What a function costs by itself in a branch of a top-down tree. A row's `ending` isn't that,
// since a recursion spreads the function's own time over many rows.
import ./profile { FunctionId, Samples, Stack }
import ./tree { Node, NodeId, Span, Tree }

// The samples that landed in the function, in the rows from `start` up to `end` or anywhere under
// them.
pub spec fn landed_in(shown: Tree, function: Int, start: Int, end: Int) -> Int {
  claim result >= 0
  decreases shown.nodes.size - start

  if not 0 <= start < end <= shown.nodes.size { return 0 }
  node = shown.nodes[start]
  calls = shown.children(start)
  here = if node.function == function { node.ending } else { 0 }
  under = landed_in(shown, function, calls.start, calls.end)
  here + under + landed_in(shown, function, start + 1, end)
}

// The samples whose stacks begin with this path, and that landed in the path's last function.
pub spec fn in_branch(stacks: [Stack], path: [FunctionId]) -> Int {
  stacks.sum(
    stack => if path.is_prefix_of(stack.frames.value) and stack.frames.value.last() == path.last() {
      stack.samples
    } else {
      0
    }
  )
}

// What the rows say that a function costs in a branch is what the stacks say.
pub proof fn agrees_with_stacks(shown: Tree, row: NodeId) {
  require shown.direction is :top_down and row < shown.nodes.size

  spec node = shown.nodes[row]
  claim landed_in(shown, node.function, row, row + 1) == in_branch(shown.stacks, node.path)

  by_stacks(shown, node.function, row, row + 1)
  sum_same(
    shown.stacks,
    stack => share_of(shown, stack, node.function, row, row + 1),
    stack => if node.path.is_prefix_of(stack.frames.value)
        and stack.frames.value.last() == node.path.last() {
      stack.samples
    } else {
      0
    },
  )
}

// Returns what each row's function costs by itself in that row's branch. It works from the leaf up,
// so that each branch adds to the one inside it and no row is visited twice.
pub fn along(shown: Tree, chain: [NodeId]) -> List<Samples> {
  proved require shown.is_heaviest_chain(chain) and not shown.has_children(chain[chain.size - 1])

  claim result.size == chain.size
  claim every i, row in chain {
    result[i] == landed_in(shown, shown.nodes[row].function, row, row + 1)
  }

  var costs: List<Samples> = List.filled(chain.size, 0), landed = Map<FunctionId, Samples>()
  for step, row in reverse chain {
    invariant costs.size == chain.size
    invariant every done in step..chain.size {
      costs[done]
        == landed_in(shown, shown.nodes[chain[done]].function, chain[done], chain[done] + 1)
    }

    invariant every function: FunctionId {
      samples_of(landed, function)
        == if step == chain.size {
          0
        } else {
          landed_in(shown, function, chain[step], chain[step] + 1)
        }
    }

    node = shown.nodes[row]
    calls = shown.children(row)
    if shown.has_children(row) {
      add_branches(edit landed, shown, Span { ..calls, start: calls.start + 1 })
    }

    add_row(edit landed, node)
    costs[step] = landed.get(node.function) else 0
  }

  costs
}

// Adds the samples of these rows and of all that's under them, a level at a time.
fn add_branches(edit landed: Map<FunctionId, Samples>, shown: Tree, rows: Span) {
  require rows.start <= rows.end <= shown.nodes.size

  claim every function: FunctionId {
    samples_of(landed, function)
      == samples_of(old landed, function) + landed_in(shown, function, rows.start, rows.end)
  }

  var level = rows
  while level.start < level.end {
    invariant every function: FunctionId {
      samples_of(landed, function) + landed_in(shown, function, level.start, level.end)
        == samples_of(old landed, function) + landed_in(shown, function, rows.start, rows.end)
    }

    spec before = landed
    for row in level.start..level.end {
      invariant every function: FunctionId {
        samples_of(landed, function)
          == samples_of(before, function) + ending_in(shown.nodes[level.start..row], function)
      }

      add_row(edit landed, shown.nodes[row])
    }

    proof by_level(shown, level)
    level = shown.level_under(level)
  }
}

fn add_row(edit landed: Map<FunctionId, Samples>, node: Node) {
  claim every function: FunctionId {
    samples_of(landed, function)
      == samples_of(old landed, function) + if node.function == function { node.ending } else { 0 }
  }

  // Most rows only pass their time on, and aren't worth a lookup.
  if node.ending > 0 { landed.get_or_insert(node.function, 0) += node.ending }
}

spec fn samples_of(landed: Map<FunctionId, Samples>, function: FunctionId) -> Int {
  landed.get(function) else 0
}

spec fn ending_in(rows: [Node], function: Int) -> Int {
  rows.sum(node => if node.function == function { node.ending } else { 0 })
}

// What landed in some branches is what landed in their first rows, and in the level under those.
proof fn by_level(shown: Tree, level: Span) {
  require level.start <= level.end <= shown.nodes.size
  decreases level.end - level.start

  spec under = shown.level_under(level)
  claim under.start <= under.end <= shown.nodes.size
  claim every function: Int {
    landed_in(shown, function, level.start, level.end)
      == ending_in(shown.nodes[level.start..level.end], function)
        + landed_in(shown, function, under.start, under.end)
  }

  if level.start < level.end {
    by_level(shown, Span { ..level, start: level.start + 1 })
    side_by_side(shown, under.start, shown.children(level.start).end, under.end)
  }
}

proof fn side_by_side(shown: Tree, start: Int, middle: Int, end: Int) {
  require 0 <= start <= middle <= end <= shown.nodes.size
  decreases middle - start

  claim every function: Int {
    landed_in(shown, function, start, end)
      == landed_in(shown, function, start, middle) + landed_in(shown, function, middle, end)
  }

  if start < middle { side_by_side(shown, start + 1, middle, end) }
}

// What one stack adds to `landed_in`.
spec fn share_of(shown: Tree, stack: Stack, function: Int, start: Int, end: Int) -> Int {
  has_landed = stack.frames[stack.frames.size - 1] == function
  if has_landed and shown.is_in_any(stack, start, end) { stack.samples } else { 0 }
}

proof fn by_stacks(shown: Tree, function: Int, start: Int, end: Int) {
  require shown.direction is :top_down and 0 <= start <= end <= shown.nodes.size
  require shown.are_apart(start, end)
  decreases shown.nodes.size - start

  claim landed_in(shown, function, start, end)
    == shown.stacks.sum(stack => share_of(shown, stack, function, start, end))

  if start < end {
    node = shown.nodes[start]
    calls = shown.children(start)
    tree.ends_or_goes_on(shown, start)
    by_stacks(shown, function, calls.start, calls.end)
    by_stacks(shown, function, start + 1, end)
    sum_of_three(
      shown.stacks,
      stack => share_of(shown, stack, function, start, end),
      stack => if node.function == function and stack.frames.value == node.path {
        stack.samples
      } else {
        0
      },
      stack => share_of(shown, stack, function, calls.start, calls.end),
      stack => share_of(shown, stack, function, start + 1, end),
    )
    prove node.ending == tree.samples_ending_in(shown.stacks, :top_down, node.path)
    prove shown.stacks.sum(
      stack => if node.function == function and stack.frames.value == node.path {
        stack.samples
      } else {
        0
      }
    ) == if node.function == function { node.ending } else { 0 }
  }
}

proof fn sum_of_three(
  stacks: [Stack],
  whole: fn(Stack) -> Int,
  first: fn(Stack) -> Int,
  second: fn(Stack) -> Int,
  third: fn(Stack) -> Int,
) {
  require every stack in stacks { whole(stack) == first(stack) + second(stack) + third(stack) }

  claim stacks.sum(whole) == stacks.sum(first) + stacks.sum(second) + stacks.sum(third)
}

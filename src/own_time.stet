// What a function costs by itself in a branch of a top-down tree. A row's `ending` isn't that,
// since a recursion spreads the function's own time over many rows.
part proofs/own_time

import ./profile { FunctionId, Samples, Stack }
import ./tree { Node, NodeId, Span, Tree }

// The samples that landed in the function, in the rows from `start` up to `end` or anywhere under
// them.
pub spec fn landed_in(shown: Tree, function: Int, start: Int, end: Int) -> Int {
  claim result >= 0
  decreases shown.nodes.size - start

  if not 0 <= start < end <= shown.nodes.size { return 0 }
  node = shown.nodes[start]
  calls = shown.children(start)
  here = if node.function == function { node.ending } else { 0 }
  under = landed_in(shown, function, calls.start, calls.end)
  here + under + landed_in(shown, function, start + 1, end)
}

// The samples whose stacks begin with this path, and that landed in the path's last function.
pub spec fn in_branch(stacks: [Stack], path: [FunctionId]) -> Int {
  stacks.sum(
    stack => if path.is_prefix_of(stack.frames.value) and stack.frames.value.last() == path.last() {
      stack.samples
    } else {
      0
    }
  )
}

// Returns what each row's function costs by itself in that row's branch. It works from the leaf up,
// so that each branch adds to the one inside it and no row is visited twice.
pub fn along(shown: Tree, chain: [NodeId]) -> List<Samples> {
  proved require shown.is_heaviest_chain(chain) and not shown.has_children(chain[chain.size - 1])

  claim result.size == chain.size
  claim every i, row in chain {
    result[i] == landed_in(shown, shown.nodes[row].function, row, row + 1)
  }

  var costs: List<Samples> = List.filled(chain.size, 0), landed = Map<FunctionId, Samples>()
  for step, row in reverse chain {
    invariant costs.size == chain.size
    invariant every done in step..chain.size {
      costs[done]
        == landed_in(shown, shown.nodes[chain[done]].function, chain[done], chain[done] + 1)
    }

    invariant every function: FunctionId {
      samples_of(landed, function)
        == if step == chain.size {
          0
        } else {
          landed_in(shown, function, chain[step], chain[step] + 1)
        }
    }

    node = shown.nodes[row]
    calls = shown.children(row)
    if shown.has_children(row) {
      add_branches(edit landed, shown, Span { ..calls, start: calls.start + 1 })
    }

    add_row(edit landed, node)
    costs[step] = landed.get(node.function) else 0
  }

  costs
}

// Adds the samples of these rows and of all that's under them, a level at a time.
fn add_branches(edit landed: Map<FunctionId, Samples>, shown: Tree, rows: Span) {
  require rows.start <= rows.end <= shown.nodes.size

  claim every function: FunctionId {
    samples_of(landed, function)
      == samples_of(old landed, function) + landed_in(shown, function, rows.start, rows.end)
  }

  var level = rows
  while level.start < level.end {
    invariant every function: FunctionId {
      samples_of(landed, function) + landed_in(shown, function, level.start, level.end)
        == samples_of(old landed, function) + landed_in(shown, function, rows.start, rows.end)
    }

    spec before = landed
    for row in level.start..level.end {
      invariant every function: FunctionId {
        samples_of(landed, function)
          == samples_of(before, function) + ending_in(shown.nodes[level.start..row], function)
      }

      add_row(edit landed, shown.nodes[row])
    }

    proof by_level(shown, level)
    level = shown.level_under(level)
  }
}

fn add_row(edit landed: Map<FunctionId, Samples>, node: Node) {
  claim every function: FunctionId {
    samples_of(landed, function)
      == samples_of(old landed, function) + if node.function == function { node.ending } else { 0 }
  }

  // Most rows only pass their time on, and aren't worth a lookup.
  if node.ending > 0 { landed.get_or_insert(node.function, 0) += node.ending }
}

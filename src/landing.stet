// Chooses the row to land on, when I go from one tree of some samples to another.
import ./profile { FunctionId, Samples, Stack }
import ./route { Router }
import ./tree { NodeId, Tree }

// Returns the last function of the path that has a row in the tree.
pub fn nearest_function(shown: Tree, path: [FunctionId], function_count: Size) -> FunctionId? {
  claim match result {
    none => every function in path { not shown.has_function(function) }
    some(nearest) => is_nearest(shown, path, nearest)
  }

  var has_row = List.filled(function_count, false)
  for id, node in shown.nodes {
    invariant has_row.size == function_count and every function, is_seen in has_row {
      is_seen == any seen in shown.nodes[..id] { seen.function == function }
    }

    has_row[node.function] = true
  }

  path[try path.find_last_where(function => has_row[function])]
}

pub spec fn is_nearest(shown: Tree, path: [FunctionId], nearest: FunctionId) -> Bool {
  shown.has_function(nearest) and any depth in 0..path.size {
    path[depth] == nearest
      and every below in depth + 1..path.size { not shown.has_function(path[below]) }
  }
}

// Returns the function's row that shares the most samples with the row that I left, if it has any
// row. `stacks` are the tree's, and `left` has the positions of those that were in my row.
pub fn row(shown: Tree, stacks: [Stack], function: FunctionId, left: [Size]) -> NodeId? {
  claim if result is some(id) {
    id < shown.nodes.size and shown.nodes[id].function == function
  }

  claim (result is not none) == shown.has_function(function)

  var rows = List<NodeId>()
  for id, node in shown.nodes {
    invariant every found in rows { found < id and shown.nodes[found].function == function }

    if node.function == function { rows.push(id) }
  }

  if rows.size <= 1 { return rows.first() }

  shared = samples_by_row(shown, stacks, function, left)
  ranks = rows.map(id => {
    samples = shown.nodes[id].samples
    (shared[id], if shared[id] > 0 { -samples } else { samples })
  })

  best = ranks.max()
  var tied = List<NodeId>()
  for at, id in rows {
    invariant tied.is_empty() == every rank in ranks[..at] { rank != best }

    if ranks[at] == best { tied.push(id) }
  }

  // So whichever of them is highest is one of the function's.
  prove every id in tied {
    id < shown.nodes.size and shown.nodes[id].function == function
  }

  highest(shown, tied)
}

// Returns the one of these rows that's highest with everything open. They're in the tree's order,
// which goes a level at a time, and within a level is that of the screen.
fn highest(shown: Tree, rows: [NodeId]) -> NodeId? {
  claim if result is some(id) { rows.has(id) } else { rows.is_empty() }

  // `above` is the best row so far, or the one that it hangs from at the level that's been reached.
  var best = try rows.last(), above = best
  for id in reverse rows {
    while shown.nodes[above].depth > shown.nodes[id].depth
        and shown.nodes[above].parent is some(parent) {
      above = parent
    }

    if id <= above { (best, above) = (id, id) }
  }

  best
}

// For each of the function's rows, returns its samples that are in the chosen stacks.
fn samples_by_row(
  shown: Tree,
  stacks: [Stack],
  function: FunctionId,
  chosen: [Size],
) -> List<Samples> {
  router = Router.new(shown)
  var samples: List<Samples> = List.filled(shown.nodes.size, 0)
  for at in chosen {
    stack = stacks[at]
    router.follow(shown, stack, (id, _) => {
      if shown.nodes[id].function == function { samples[id] += stack.samples }
    })
  }

  samples
}

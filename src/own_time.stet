// What a function costs by itself in a branch of a top-down tree. A row's `ending` isn't that,
// since a recursion spreads the function's own time over many rows.
import ./tree { Tree }

// The samples that landed in the function, in the rows from `start` up to `end` or anywhere under
// them.
pub spec fn landed_in(shown: Tree, function: Int, start: Int, end: Int) -> Int {
  decreases shown.nodes.size - start

  if not 0 <= start < end <= shown.nodes.size { return 0 }
  node = shown.nodes[start]
  calls = shown.children(start)
  here = if node.function == function { node.ending } else { 0 }
  under = landed_in(shown, function, calls.start, calls.end)
  here + under + landed_in(shown, function, start + 1, end)
}

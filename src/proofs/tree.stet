// Lemmas about which stacks belong in which rows.
part of tree

// Of the rows under one that a stack goes past, it's in the one that has its next function.
proof fn one_deeper(stack: Stack, direction: Direction, above: [FunctionId]) {
  claim every function: FunctionId {
    direction.is_in(stack, above + [function])
      == (goes_past(stack, direction, above) and direction.in_order(stack)[above.size] == function)
  }
}

proof fn one_more_stack(stacks: [Stack], at: Int, direction: Direction) {
  require 0 <= at < stacks.size
  claim stacks[..at + 1] == stacks[..at] + [stacks[at]]
}

proof fn none_in(stacks: [Stack], direction: Direction, above: [FunctionId], function: FunctionId) {
  require every stack in stacks {
    goes_past(stack, direction, above) and direction.in_order(stack)[above.size] != function
  }

  spec path = above + [function]
  claim samples_in(stacks, direction, path) == 0
  claim samples_ending_in(stacks, direction, path) == 0
  claim stacks_past(stacks, direction, path).size == 0
}

// A row's stacks are all among those that go past its parent.
proof fn only_those_past_matter(
  stacks: [Stack],
  direction: Direction,
  above: [FunctionId],
  function: FunctionId,
) {
  spec path = above + [function]
  spec past = stacks_past(stacks, direction, above)
  claim samples_in(past, direction, path) == samples_in(stacks, direction, path)
  claim samples_ending_in(past, direction, path) == samples_ending_in(stacks, direction, path)
  claim identical(stacks_past(past, direction, path), stacks_past(stacks, direction, path))
}

pub proof fn rows_have_stacks(tree: Tree) {
  claim every node in tree.nodes { tree.has_row(node.path) }
}

// Every stack has some samples, so a row that lacks one of them is lighter than the whole.
pub proof fn only_all_stacks_have_all_samples(
  stacks: [Stack],
  direction: Direction,
  path: [FunctionId],
) {
  claim samples_in(stacks, direction, path) <= stacks.sum(stack => stack.samples)
  claim if samples_in(stacks, direction, path) == stacks.sum(stack => stack.samples) {
    every stack in stacks { direction.is_in(stack, path) }
  }
}

// Whether the stack is in one of the rows from `start` up to `end`.
pub spec fn Tree.is_in_any(self, stack: Stack, start: Int, end: Int) -> Bool {
  any id in start..end {
    0 <= id < @nodes.size and @direction.is_in(stack, @nodes[id].path)
  }
}

// Whether no stack is in two of these rows.
pub spec fn Tree.are_apart(self, start: Int, end: Int) -> Bool {
  every stack in @stacks {
    every id in start..end {
      not (@is_in_any(stack, id, id + 1) and @is_in_any(stack, id + 1, end))
    }
  }
}

// Each of a row's stacks either ends there, or is in just one of the rows under it.
pub proof fn ends_or_goes_on(tree: Tree, id: NodeId) {
  require id < tree.nodes.size

  spec path = tree.nodes[id].path
  spec calls = tree.children(id)
  claim tree.are_apart(calls.start, calls.end)
  claim every stack in tree.stacks {
    tree.is_in_any(stack, calls.start, calls.end)
      == (tree.direction.is_in(stack, path) and tree.direction.in_order(stack) != path)
  }

  prove every call in calls.start..calls.end {
    tree.nodes[call].path == path + [tree.nodes[call].function]
  }
}

// Only the first row under another can have most of its samples.
pub proof fn later_child_has_half_at_most(tree: Tree, id: NodeId, child: Int) {
  require id < tree.nodes.size and tree.children(id).start < child < tree.children(id).end

  claim 2 * tree.nodes[child].samples <= tree.nodes[id].samples

  spec calls = tree.children(id)
  prove tree.nodes[calls.start].samples <= weight(tree.nodes[calls.start..child])
}

// Any function that's on a stack has a row.
pub proof fn has_every_function(tree: Tree, function: FunctionId) {
  claim every stack in tree.stacks {
    every depth, called in stack.frames.value {
      if called == function { tree.has_function(function) }
    }
  } by {
    has_row_at(
      tree,
      stack,
      if tree.direction is :top_down { depth } else { stack.frames.size - 1 - depth },
    )
  }
}

proof fn has_row_at(tree: Tree, stack: Stack, depth: Int) {
  require (any known in tree.stacks { identical(known, stack) }) and 0 <= depth < stack.frames.size
  decreases depth

  spec frames = tree.direction.in_order(stack)
  claim any node in tree.nodes {
    node.path == frames[..=depth] and node.function == frames[depth]
  }

  if depth > 0 { has_row_at(tree, stack, depth - 1) }
}

// None of the first `count` rows has more samples than the very first.
pub proof fn first_is_heaviest(tree: Tree, count: Int) {
  require 0 <= count <= tree.nodes.size
  decreases count

  claim every id in 0..count { tree.nodes[id].samples <= tree.nodes[0].samples }

  if count == 0 { return }
  first_is_heaviest(tree, count - 1)
  if count - 1 >= tree.bounds[0] { is_a_child(tree, count - 1, count - 1) }
}

// A row that comes before the children of `before` is under an earlier row, and is no heavier.
proof fn is_a_child(tree: Tree, id: Int, before: Int) {
  require 0 <= before <= tree.nodes.size and tree.bounds[0] <= id < tree.bounds[before]
  decreases before

  claim any parent in 0..before { tree.nodes[id].samples <= tree.nodes[parent].samples }

  if id < tree.bounds[before - 1] { is_a_child(tree, id, before - 1) }
}

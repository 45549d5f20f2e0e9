// The stacks merged into a tree, either from the outermost callers down or from the functions where
// samples landed up. Nothing here recurses, so a stack can be of any depth.
part proofs/tree

import ./profile { FunctionId, Samples, Stack }

pub type Direction = top_down | inverted

// A position in `Tree.nodes`.
pub type NodeId = Size

// A node stands for the stacks that begin with the path to it, when read in the tree's direction.
pub data Node {
  function: FunctionId,
  parent: NodeId?,
  depth: Size,
  samples: Samples,
  // The samples whose stacks end here. From the top down, that's the function's own time. Inverted,
  // it's the samples in which the function has no caller.
  ending: Samples,
  // The functions from a top node to this one. It takes no memory, since only proofs read it.
  path: ProofOnly<List<FunctionId>>,
}

// The nodes are in breadth-first order. So the top nodes come first, up to `bounds[0]`, and the
// children of node n run from `bounds[n]` up to `bounds[n + 1]`.
pub type Tree {
  pub readonly direction: Direction,
  pub readonly nodes: List<Node>,
  bounds: List<NodeId>,
  // The stacks that it was made from.
  pub readonly stacks: ProofOnly<List<Stack>>,
}
  claim @bounds.size == @nodes.size + 1
  claim @bounds[0] <= @nodes.size
  claim every id in 0..@nodes.size { id < @bounds[id] <= @bounds[id + 1] <= @nodes.size }

  // A node's path is its parent's and then its own function.
  claim every id in 0..@nodes.size { is_linked(@nodes, id) }
  claim are_siblings(@nodes[..@bounds[0]], none, [])
  claim every id, node in @nodes {
    are_siblings(@nodes[@bounds[id]..@bounds[id + 1]], id, node.path)
  }

  // **Each sample is in the right row.**
  claim every node in @nodes { has_right_samples(node, @stacks, @direction) }

  // No row is missing.
  claim has_rows_for(@nodes[..@bounds[0]], @stacks, @direction, [])
  claim every id, node in @nodes {
    has_rows_for(@nodes[@bounds[id]..@bounds[id + 1]], @stacks, @direction, node.path)
  }

  // **The numbers add up.**
  claim weight(@nodes[..@bounds[0]]) == @stacks.sum(stack => stack.samples)
  claim every id in 0..@nodes.size { adds_up(@nodes, @bounds, id) }

  // **The heaviest branch comes first.**
  claim is_heaviest_first(@nodes, 0, @bounds[0])
  claim every id in 0..@nodes.size { is_heaviest_first(@nodes, @bounds[id], @bounds[id + 1]) }

// A stack's functions, from the end where the tree starts.
pub spec fn Direction.in_order(self, stack: Stack) -> [FunctionId] {
  claim result.size == stack.frames.size

  match self {
    :top_down => stack.frames.value
    :inverted => stack.frames.value.reversed()
  }
}

// Whether the stack belongs in the row that has this path.
pub spec fn Direction.is_in(self, stack: Stack, path: [FunctionId]) -> Bool {
  path.is_prefix_of(@in_order(stack))
}

pub spec fn samples_in(stacks: [Stack], direction: Direction, path: [FunctionId]) -> Int {
  stacks.sum(stack => if direction.is_in(stack, path) { stack.samples } else { 0 })
}

// Where the stacks are that belong in the row that has this path.
pub spec fn positions_in(stacks: [Stack], direction: Direction, path: [FunctionId]) -> [Int] {
  claim every at in result { 0 <= at < stacks.size and direction.is_in(stacks[at], path) }
  claim if every stack in stacks { direction.is_in(stack, path) } {
    result.size == stacks.size and every i, at in result { at == i }
  }

  last = stacks.last() else return []
  before = positions_in(stacks[..stacks.size - 1], direction, path)
  if direction.is_in(last, path) { before + [stacks.size - 1] } else { before }
}

pub spec fn samples_ending_in(stacks: [Stack], direction: Direction, path: [FunctionId]) -> Int {
  stacks.sum(stack => if direction.in_order(stack) == path { stack.samples } else { 0 })
}

spec fn has_right_samples(node: Node, stacks: [Stack], direction: Direction) -> Bool {
  node.samples > 0
    and node.samples == samples_in(stacks, direction, node.path)
    and node.ending == samples_ending_in(stacks, direction, node.path)
}

// Each stack that goes past the path above these siblings goes on to one of them.
spec fn has_rows_for(
  siblings: [Node],
  stacks: [Stack],
  direction: Direction,
  above: [FunctionId],
) -> Bool {
  every stack in stacks {
    if goes_past(stack, direction, above) {
      any node in siblings { node.function == direction.in_order(stack)[above.size] }
    }
  }
}

spec fn is_linked(nodes: [Node], id: Int) -> Bool {
  match nodes[id].parent {
    none => is_under(nodes[id], none, [])
    some(parent) => parent < id and is_under(nodes[id], parent, nodes[parent].path)
  }
}

spec fn is_under(node: Node, parent: NodeId?, above: [FunctionId]) -> Bool {
  node.parent == parent and node.depth == above.size and node.path == above + [node.function]
}

// They have this parent, and no function has two of them.
spec fn are_siblings(nodes: [Node], parent: NodeId?, above: [FunctionId]) -> Bool {
  (every node in nodes { is_under(node, parent, above) }) and every j in 0..nodes.size {
    every i in 0..j { nodes[i].function != nodes[j].function }
  }
}

spec fn adds_up(nodes: [Node], bounds: [NodeId], id: Int) -> Bool {
  nodes[id].samples == nodes[id].ending + weight(nodes[bounds[id]..bounds[id + 1]])
}

spec fn weight(nodes: [Node]) -> Int { nodes.sum(node => node.samples) }

spec fn is_heaviest_first(nodes: [Node], start: Int, end: Int) -> Bool {
  every i in start..end {
    every j in i..end { nodes[i].samples >= nodes[j].samples }
  }
}

// No sample is lost, or shown under two top rows.
pub proof fn each_stack_is_in_one_top_row(tree: Tree, at: Int) {
  require 0 <= at < tree.stacks.size

  spec stack = tree.stacks[at]
  claim any id in 0..tree.bounds[0] { tree.direction.is_in(stack, tree.nodes[id].path) }
  claim every id in 0..tree.bounds[0] {
    every other in 0..id {
      not (tree.direction.is_in(stack, tree.nodes[id].path)
        and tree.direction.is_in(stack, tree.nodes[other].path))
    }
  }
}

// A node that has no children yet, and the stacks that go on past it.
type Branch { node: Node, onward: List<Stack> }

spec fn is_accounted_for(node: Node, onward: [Stack]) -> Bool {
  node.samples == node.ending + onward.sum(stack => stack.samples)
}

spec fn goes_past(stack: Stack, direction: Direction, path: [FunctionId]) -> Bool {
  direction.is_in(stack, path) and stack.frames.size > path.size
}

spec fn stacks_past(stacks: [Stack], direction: Direction, path: [FunctionId]) -> [Stack] {
  stacks.filter(stack => goes_past(stack, direction, path))
}

// The node has all of these stacks that belong in it, and no others.
spec fn has_its_stacks(node: Node, onward: [Stack], stacks: [Stack], direction: Direction) -> Bool {
  has_right_samples(node, stacks, direction)
    and identical(onward, stacks_past(stacks, direction, node.path))
}

pub fn Tree.new(stacks: [Stack], direction: Direction) -> Tree {
  claim identical(result.stacks, stacks) and result.direction == direction

  var nodes = List<Node>(), waiting = List<List<Stack>>()
  add_branches(edit nodes, edit waiting, split(stacks, direction, none, 0, proof_only([])))
  var bounds: List<NodeId> = [nodes.size], id: NodeId = 0
  while id < nodes.size {
    invariant id <= nodes.size == waiting.size
      and bounds.size == id + 1
      and bounds[id] == nodes.size
    invariant weight(nodes[..bounds[0]]) == stacks.sum(stack => stack.samples)
    invariant every done in 0..id { done < bounds[done] <= bounds[done + 1] <= nodes.size }
    invariant every done in 0..id { adds_up(nodes, bounds, done) }
    invariant every done in 0..id { is_heaviest_first(nodes, bounds[done], bounds[done + 1]) }
    invariant every later in id..nodes.size { is_accounted_for(nodes[later], waiting[later]) }
    invariant every at in 0..nodes.size { is_linked(nodes, at) }
    invariant are_siblings(nodes[..bounds[0]], none, [])
    invariant every done in 0..id {
      are_siblings(nodes[bounds[done]..bounds[done + 1]], done, nodes[done].path)
    }

    invariant has_rows_for(nodes[..bounds[0]], stacks, direction, [])
    invariant every done in 0..id {
      has_rows_for(nodes[bounds[done]..bounds[done + 1]], stacks, direction, nodes[done].path)
    }

    invariant every node in nodes { has_right_samples(node, stacks, direction) }
    invariant every later in id..nodes.size {
      identical(waiting[later], stacks_past(stacks, direction, nodes[later].path))
    }

    onward = replace(edit waiting[id], [])
    branches = split(onward, direction, id, nodes[id].depth + 1, nodes[id].path)
    prove every branch in branches {
      has_its_stacks(branch.node, branch.onward, stacks, direction)
    } by {
      only_those_past_matter(stacks, direction, nodes[id].path, branch.node.function)
    }

    spec before = nodes
    spec added = branches.map(branch => branch.node)
    prove has_rows_for(added, stacks, direction, nodes[id].path)
    add_branches(edit nodes, edit waiting, branches)

    // The new nodes go on the end, so the children of the earlier ones stay as they were.
    prove every done in 0..id {
      identical(nodes[bounds[done]..bounds[done + 1]], before[bounds[done]..bounds[done + 1]])
    }

    prove identical(nodes[before.size..], added)
    bounds.push(nodes.size)
    id += 1
  }

  Tree { direction, nodes, bounds, stacks: proof_only(stacks) }
}

fn add_branches(
  edit nodes: List<Node>,
  edit waiting: List<List<Stack>>,
  take branches: List<Branch>,
) {
  claim nodes == old nodes + (old branches).map(branch => branch.node)
  claim waiting == old waiting + (old branches).map(branch => branch.onward)

  for branch in take branches {
    nodes.push(branch.node)
    waiting.push(take branch.onward)
  }
}

// Groups the stacks by their function at this depth, the heaviest group first.
fn split(
  stacks: [Stack],
  direction: Direction,
  parent: NodeId?,
  depth: Size,
  above: ProofOnly<List<FunctionId>>,
) -> List<Branch> {
  proved require depth == above.size
    and every stack in stacks { goes_past(stack, direction, above) }

  claim every branch in result { is_under(branch.node, parent, above) }
  claim every branch in result {
    has_its_stacks(branch.node, branch.onward, stacks, direction)
  }

  claim result.all_distinct(branch => branch.node.function)
  claim has_rows_for(result.map(branch => branch.node), stacks, direction, above)
  claim result.sum(branch => branch.node.samples) == stacks.sum(stack => stack.samples)
  claim every branch in result { is_accounted_for(branch.node, branch.onward) }
  claim every i in 0..result.size {
    every j in i..result.size { result[i].node.samples >= result[j].node.samples }
  }

  // Most nodes of a large tree have one stack, which isn't worth a map.
  if stacks is [only] {
    var branch = Branch.new(direction.frame(only, depth), parent, depth, above)
    branch.add(only)
    return [branch]
  }

  var branches = List<Branch>(), positions = Map<FunctionId, Size>()
  for at, stack in stacks {
    invariant branches.sum(branch => branch.node.samples) == stacks[..at].sum(done => done.samples)
    invariant every branch in branches {
      is_under(branch.node, parent, above)
        and has_its_stacks(branch.node, branch.onward, stacks[..at], direction)
    }

    invariant every i, branch in branches { positions.get(branch.node.function) == i }
    invariant every known, i in positions {
      i < branches.size and branches[i].node.function == known
    }

    invariant every done in stacks[..at] { positions.has(direction.in_order(done)[depth]) }

    function = direction.frame(stack, depth)
    proof one_deeper(stack, direction, above)
    proof one_more_stack(stacks, at, direction)
    prove if not positions.has(function) {
      samples_in(stacks[..at], direction, above + [function]) == 0
        and samples_ending_in(stacks[..at], direction, above + [function]) == 0
        and stacks_past(stacks[..at], direction, above + [function]).size == 0
    } by {
      none_in(stacks[..at], direction, above, function)
    }

    position = positions.get_or_insert(function, branches.size)
    if position == branches.size { branches.push(Branch.new(function, parent, depth, above)) }
    branches[position].add(stack)
  }

  prove every stack in stacks {
    any branch in branches { branch.node.function == direction.in_order(stack)[depth] }
  }

  branches.sort_by(branch => -branch.node.samples)
  branches
}

fn Branch.new(
  function: FunctionId,
  parent: NodeId?,
  depth: Size,
  above: ProofOnly<List<FunctionId>>,
) -> Branch {
  spec path = above + [function]
  Branch {
    node: Node { function, parent, depth, samples: 0, ending: 0, path: proof_only(path) },
    onward: [],
  }
}

fn Branch.add(edit self, stack: Stack) {
  claim @node.samples == old @node.samples + stack.samples
  claim if is_accounted_for(old @node, old @onward) { is_accounted_for(@node, @onward) }

  @node.samples += stack.samples
  if stack.frames.size > @node.depth + 1 {
    @onward.push(stack)
  } else {
    @node.ending += stack.samples
  }
}

// The function at this depth of a stack, counting from the end where the tree starts.
pub fn Direction.frame(self, stack: Stack, depth: Size) -> FunctionId {
  claim depth < stack.frames.size and result == @in_order(stack)[depth]

  match self {
    :top_down => stack.frames[depth]
    :inverted => stack.frames[stack.frames.size - 1 - depth]
  }
}

pub fn Direction.opposite(self) -> Direction {
  match self {
    :top_down => :inverted
    :inverted => :top_down
  }
}

// Whether the stack is one of those that the node with this path stands for.
pub fn Direction.begins_with(self, stack: Stack, path: [FunctionId]) -> Bool {
  claim result == @is_in(stack, path)

  path.size <= stack.frames.size
    and every depth in 0..path.size { @frame(stack, depth) == path[depth] }
}

// Siblings, from `start` up to but not including `end`.
pub data Span { start: NodeId, end: NodeId }

pub fn Tree.tops(self) -> Span { Span { start: 0, end: @bounds[0] } }

pub fn Tree.samples(self) -> Samples {
  claim result == @stacks.sum(stack => stack.samples)

  @nodes[..@bounds[0]].sum(node => node.samples)
}

pub fn Tree.children(self, id: NodeId) -> Span { Span { start: @bounds[id], end: @bounds[id + 1] } }

pub fn Tree.has_children(self, id: NodeId) -> Bool { @bounds[id] < @bounds[id + 1] }

pub fn Tree.has_function(self, function: FunctionId) -> Bool {
  @nodes.any(node => node.function == function)
}

// The children of all these nodes, which are next to each other too.
pub fn Tree.level_under(self, level: Span) -> Span {
  Span { start: @bounds[level.start], end: @bounds[level.end] }
}

// This node, its heaviest child, that one's heaviest child, and so on down to a leaf.
pub fn Tree.heaviest_chain(self, start: NodeId) -> List<NodeId> {
  require start < @nodes.size

  claim result[0] == start and @is_heaviest_chain(result)
  claim not @has_children(result[result.size - 1])

  var chain: List<NodeId> = [start], at = start
  while @has_children(at) {
    invariant @is_heaviest_chain(chain) and chain[0] == start and chain[chain.size - 1] == at

    at = @bounds[at]
    chain.push(at)
  }

  chain
}

// Each node after the first is the heaviest child of the one before.
pub spec fn Tree.is_heaviest_chain(self, chain: [NodeId]) -> Bool {
  chain.size > 0
    and (every id in chain { id < @nodes.size })
    and (every i in 1..chain.size {
      @has_children(chain[i - 1]) and chain[i] == @children(chain[i - 1]).start
    })
}

// The functions from a top node to this one.
pub fn Tree.path(self, id: NodeId) -> List<FunctionId> {
  claim id < @nodes.size and result == @nodes[id].path

  var path: List<FunctionId> = [@nodes[id].function], at = id
  while @nodes[at].parent is some(parent) {
    invariant at < @nodes.size
      and @nodes[at].path[..@nodes[at].depth] + path.reversed() == @nodes[id].path

    path.push(@nodes[parent].function)
    at = parent
  }

  path.reverse()
  path
}

// Whether any of the stacks begins with this path.
pub spec fn Tree.has_row(self, path: [FunctionId]) -> Bool {
  path.size > 0 and any stack in @stacks { @direction.is_in(stack, path) }
}

// Returns the node that has this path.
pub fn Tree.find(self, path: [FunctionId]) -> NodeId? {
  claim if result is some(id) { id < @nodes.size and @nodes[id].path == path }
  claim (result is not none) == @has_row(path)

  var found: NodeId? = none, siblings = @tops()
  for depth, function in path {
    invariant match found {
      none => depth == 0 and siblings == @tops()
      some(id) =>
        id < @nodes.size and @nodes[id].path == path[..depth] and siblings == @children(id)
    }

    prove are_siblings(@nodes[siblings.start..siblings.end], found, path[..depth])
    offset = try @nodes[siblings.start..siblings.end].find_where(node => node.function == function)
    found = siblings.start + offset
    siblings = @children(siblings.start + offset)
  }

  found
}

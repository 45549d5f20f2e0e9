// The stacks merged into a tree, either from the outermost callers down or from the functions where
// samples landed up. Nothing here recurses, so a stack can be of any depth.
import ./profile { FunctionId, Samples, Stack }

pub type Direction = top_down | inverted

// A position in `Tree.nodes`.
pub type NodeId = Size

// A node stands for the stacks that begin with the path to it, when read in the tree's direction.
pub data Node {
  function: FunctionId,
  parent: NodeId?,
  depth: Size,
  samples: Samples,
  // The samples whose stacks end here. From the top down, that's the function's own time. Inverted,
  // it's the samples in which the function has no caller.
  ending: Samples,
}

// The nodes are in breadth-first order. So the top nodes come first, up to `bounds[0]`, and the
// children of node n run from `bounds[n]` up to `bounds[n + 1]`.
pub type Tree {
  pub readonly direction: Direction,
  pub readonly nodes: List<Node>,
  bounds: List<NodeId>,
}
  claim @bounds.size == @nodes.size + 1
  claim @bounds[0] <= @nodes.size
  claim every id in 0..@nodes.size { id < @bounds[id] <= @bounds[id + 1] <= @nodes.size }

  // **The numbers add up.**
  claim every id in 0..@nodes.size { adds_up(@nodes, @bounds, id) }

  // **The heaviest branch comes first.**
  claim is_heaviest_first(@nodes, 0, @bounds[0])
  claim every id in 0..@nodes.size { is_heaviest_first(@nodes, @bounds[id], @bounds[id + 1]) }

spec fn adds_up(nodes: [Node], bounds: [NodeId], id: Int) -> Bool {
  nodes[id].samples == nodes[id].ending + weight(nodes[bounds[id]..bounds[id + 1]])
}

spec fn weight(nodes: [Node]) -> Int { nodes.sum(node => node.samples) }

spec fn is_heaviest_first(nodes: [Node], start: Int, end: Int) -> Bool {
  every i in start..end {
    every j in i..end { nodes[i].samples >= nodes[j].samples }
  }
}

// A node that has no children yet, and the stacks that go on past it.
type Branch { node: Node, onward: List<Stack> }

spec fn is_accounted_for(node: Node, onward: [Stack]) -> Bool {
  node.samples == node.ending + onward.sum(stack => stack.samples)
}

pub fn Tree.new(stacks: [Stack], direction: Direction) -> Tree {
  // The top nodes have all of the samples between them.
  claim weight(result.nodes[..result.bounds[0]]) == stacks.sum(stack => stack.samples)

  var nodes = List<Node>(), waiting = List<List<Stack>>()
  add_branches(edit nodes, edit waiting, split(stacks, direction, none, 0))
  var bounds: List<NodeId> = [nodes.size], id: NodeId = 0
  while id < nodes.size {
    invariant id <= nodes.size == waiting.size
      and bounds.size == id + 1
      and bounds[id] == nodes.size
    invariant weight(nodes[..bounds[0]]) == stacks.sum(stack => stack.samples)
    invariant every done in 0..id { done < bounds[done] <= bounds[done + 1] <= nodes.size }
    invariant every done in 0..id { adds_up(nodes, bounds, done) }
    invariant every done in 0..id { is_heaviest_first(nodes, bounds[done], bounds[done + 1]) }
    invariant every later in id..nodes.size { is_accounted_for(nodes[later], waiting[later]) }

    onward = replace(edit waiting[id], [])
    add_branches(edit nodes, edit waiting, split(onward, direction, id, nodes[id].depth + 1))
    bounds.push(nodes.size)
    id += 1
  }

  Tree { direction, nodes, bounds }
}

fn add_branches(
  edit nodes: List<Node>,
  edit waiting: List<List<Stack>>,
  take branches: List<Branch>,
) {
  claim nodes == old nodes + (old branches).map(branch => branch.node)
  claim waiting == old waiting + (old branches).map(branch => branch.onward)

  for branch in take branches {
    nodes.push(branch.node)
    waiting.push(take branch.onward)
  }
}

// Groups the stacks by their function at this depth, the heaviest group first.
fn split(stacks: [Stack], direction: Direction, parent: NodeId?, depth: Size) -> List<Branch> {
  claim result.sum(branch => branch.node.samples) == stacks.sum(stack => stack.samples)
  claim every branch in result { is_accounted_for(branch.node, branch.onward) }
  claim every i in 0..result.size {
    every j in i..result.size { result[i].node.samples >= result[j].node.samples }
  }

  // Most nodes of a large tree have one stack, which isn't worth a map.
  if stacks is [only] {
    var branch = Branch.new(direction.frame(only, depth), parent, depth)
    branch.add(only)
    return [branch]
  }

  var branches = List<Branch>(), positions = Map<FunctionId, Size>()
  for at, stack in stacks {
    invariant branches.sum(branch => branch.node.samples) == stacks[..at].sum(done => done.samples)

    function = direction.frame(stack, depth)
    position = positions.get_or_insert(function, branches.size)
    if position == branches.size { branches.push(Branch.new(function, parent, depth)) }
    branches[position].add(stack)
  }

  branches.sort_by(branch => -branch.node.samples)
  branches
}

fn Branch.new(function: FunctionId, parent: NodeId?, depth: Size) -> Branch {
  Branch { node: Node { function, parent, depth, samples: 0, ending: 0 }, onward: [] }
}

fn Branch.add(edit self, stack: Stack) {
  claim @node.samples == old @node.samples + stack.samples
  claim if is_accounted_for(old @node, old @onward) { is_accounted_for(@node, @onward) }

  @node.samples += stack.samples
  if stack.frames.size > @node.depth + 1 {
    @onward.push(stack)
  } else {
    @node.ending += stack.samples
  }
}

// The function at this depth of a stack, counting from the end where the tree starts.
pub fn Direction.frame(self, stack: Stack, depth: Size) -> FunctionId {
  match self {
    :top_down => stack.frames[depth]
    :inverted => stack.frames[stack.frames.size - 1 - depth]
  }
}

pub fn Direction.opposite(self) -> Direction {
  match self {
    :top_down => :inverted
    :inverted => :top_down
  }
}

// Whether the stack is one of those that the node with this path stands for.
pub fn Direction.begins_with(self, stack: Stack, path: [FunctionId]) -> Bool {
  path.size <= stack.frames.size
    and every depth in 0..path.size { @frame(stack, depth) == path[depth] }
}

// Siblings, from `start` up to but not including `end`.
pub data Span { start: NodeId, end: NodeId }

pub fn Tree.tops(self) -> Span { Span { start: 0, end: @bounds[0] } }

pub fn Tree.children(self, id: NodeId) -> Span { Span { start: @bounds[id], end: @bounds[id + 1] } }

pub fn Tree.has_children(self, id: NodeId) -> Bool { @bounds[id] < @bounds[id + 1] }

// The children of all these nodes, which are next to each other too.
pub fn Tree.level_under(self, level: Span) -> Span {
  Span { start: @bounds[level.start], end: @bounds[level.end] }
}

// This node, its heaviest child, that one's heaviest child, and so on down to a leaf.
pub fn Tree.heaviest_chain(self, start: NodeId) -> List<NodeId> {
  require start < @nodes.size

  claim result[0] == start and @is_heaviest_chain(result)
  claim not @has_children(result[result.size - 1])

  var chain: List<NodeId> = [start], at = start
  while @has_children(at) {
    invariant @is_heaviest_chain(chain) and chain[0] == start and chain[chain.size - 1] == at

    at = @bounds[at]
    chain.push(at)
  }

  chain
}

// Each node after the first is the heaviest child of the one before.
pub spec fn Tree.is_heaviest_chain(self, chain: [NodeId]) -> Bool {
  chain.size > 0
    and (every id in chain { id < @nodes.size })
    and (every i in 1..chain.size {
      @has_children(chain[i - 1]) and chain[i] == @children(chain[i - 1]).start
    })
}

// The functions from a top node to this one.
pub fn Tree.path(self, id: NodeId) -> List<FunctionId> {
  var path: List<FunctionId> = [@nodes[id].function], at = id
  while @nodes[at].parent is some(parent) {
    path.push(@nodes[parent].function)
    at = parent
  }

  path.reverse()
  path
}

// Returns the node that has this path.
pub fn Tree.find(self, path: [FunctionId]) -> NodeId? {
  var found: NodeId? = none, siblings = @tops()
  for function in path {
    offset = try @nodes[siblings.start..siblings.end].find_where(node => node.function == function)
    found = siblings.start + offset
    siblings = @children(siblings.start + offset)
  }

  found
}

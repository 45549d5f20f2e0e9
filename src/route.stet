// Follows stacks through the tree that was made from them, to find the rows that each is in.
import ./profile { FunctionId, Stack }
import ./tree { NodeId, Span, Tree }

// Most stacks are in one of the heaviest few siblings, so those are searched in order.
const searched = 8

// A row may have any number of children, so the others are indexed, by their first sibling and
// their function.
pub type Router { lighter: Map<(NodeId, FunctionId), NodeId> }

pub fn Router.new(shown: Tree) -> Router {
  var router = Router { lighter: Map() }
  router.add(shown, shown.tops())
  for id in 0..shown.nodes.size { router.add(shown, shown.children(id)) }

  router
}

fn Router.add(edit self, shown: Tree, siblings: Span) {
  for id in siblings.start + searched..siblings.end {
    @lighter[(siblings.start, shown.nodes[id].function)] = id
  }
}

// Visits each row that the stack is in, with its depth, starting from its top row.
pub fn Router.follow(self, shown: Tree, stack: Stack, visit: fn(NodeId, Size)) {
  var siblings = shown.tops()
  for depth in 0..stack.frames.size {
    row = @find(shown, siblings, shown.direction.frame(stack, depth))
    visit(row, depth)
    siblings = shown.children(row)
  }
}

fn Router.find(self, shown: Tree, siblings: Span, function: FunctionId) -> NodeId {
  for id in siblings.start..min(siblings.start + searched, siblings.end) {
    if shown.nodes[id].function == function { return id }
  }

  @lighter.get((siblings.start, function)) else panic("the stack is one of the tree's")
}

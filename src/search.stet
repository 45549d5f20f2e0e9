// Finds rows by part of their function's name, including rows inside folded branches.
import unicode
import ./profile { FunctionId, Samples }
import ./times { Time }
import ./tree { NodeId, Tree }

// A whole name ranks first, so that `read` can be found beside a heavier `read_file`.
type Match = whole | part

pub type Search { pub readonly query: Text, matches: Frozen<Map<FunctionId, Match>> }

// Case doesn't matter, and an empty query matches nothing.
pub fn Search.new(query: Str, names: [Text]) -> Search {
  var matches = Map<FunctionId, Match>()
  wanted = unicode.fold_simple(query)
  if not query.is_empty() {
    for function, name in names {
      folded = unicode.fold_simple(name)
      if folded.contains(wanted) {
        matches[FunctionId(function)] = if folded == wanted { :whole } else { :part }
      }
    }
  }

  Search { query, matches: Frozen.of(matches) }
}

pub fn Search.has(self, function: FunctionId) -> Bool { @matches.value.has(function) }

// Whether a function that matches has any time in a view, whether or not it has a row.
pub fn Search.has_any_of(self, times: [Time]) -> Bool {
  @matches.value.any((function, _) => times[function].total > 0)
}

// `number` counts from 1.
pub data Found { node: NodeId, number: Size, count: Size }

pub type Move = first | next(NodeId) | previous(NodeId)

// Goes through the matching nodes from the heaviest to the lightest, and then round again. From a
// node that doesn't match, it starts at an end. Only nodes with at least `least` samples match.
pub fn Search.find(self, shown: Tree, move: Move, least: Samples = 0) -> Found? {
  ranked = @ranked(shown, least)
  if ranked.is_empty() { return none }

  position = match move {
    :first => 0
    :next(from) => ranked.find(from).map(at => at + 1) else 0
    :previous(from) => (ranked.find(from) else 0) - 1
  }

  at = position.floor_mod(ranked.size)
  Found { node: ranked[at], number: at + 1, count: ranked.size }
}

fn Search.ranked(self, shown: Tree, least: Samples) -> List<NodeId> {
  var whole = List<NodeId>(), part = List<NodeId>()
  for id, node in shown.nodes {
    if node.samples < least { continue }
    match @matches.value.get(node.function) {
      some(:whole) => whole.push(id)
      some(:part) => part.push(id)
      none => {}
    }
  }

  whole.sort_by_int(id => -shown.nodes[id].samples)
  part.sort_by_int(id => -shown.nodes[id].samples)
  whole + part
}

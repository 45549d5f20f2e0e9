import ./fixtures { path_to }
import ./generated { Call }
import ./model
import ./tree { Direction }

const example = "m;read_file;read 2\nm;read_file;check 9\nm;Ärger;READ_ALL 5\nm;read 3"

// The paths that repeated moves visit, until they come round.
fn visits(query: Str, goes_back: Bool = false) -> List<Text> {
  parsed = profile.parse(example)
  shown = Tree.new(parsed.stacks, :top_down)
  search = Search.new(query, parsed.names)
  var seen = List<NodeId>(), at: NodeId = 0
  while search.find(shown, if goes_back { :previous(at) } else { :next(at) }) is some(found) {
    if seen.has(found.node) { break }
    at = found.node
    seen.push(at)
  }

  seen.map(id => path_to(id, shown, parsed.names).join(";"))
}

test "in a search, whole names come first, and then the heaviest rows" {
  expect visits("read") == ["m;read", "m;read_file;read", "m;read_file", "m;Ärger;READ_ALL"]
  expect visits("read", goes_back: true) == visits("read").reversed()
}

test "a search ignores case, in any alphabet" { expect visits("äR") == ["m;Ärger"] }

test "a search for nothing, or for a name that isn't there, has no match" {
  expect visits(each("", "write")).is_empty()
}

test "n visits every matching row once and in order, and N goes back the same way" (
  calls: List<Call>,
  direction: Direction,
) {
  // A search for b finds two whole names and part of a third.
  text = model.text_of(generated.from_calls(calls)).replace("c", "B").replace("d", "abd")
  parsed = profile.parse(text)
  shown = Tree.new(parsed.stacks, direction)
  search = Search.new("b", parsed.names)
  names = shown.nodes.map(node => parsed.names[node.function])
  expected = List
    .filled_by(names.size, id => id)
    .filter(id => names[id] != "a")
    .sorted_by(id => (names[id] == "abd", -shown.nodes[id].samples))

  expect search.find(shown, :first)?.node == expected.first()
  for at, id in expected {
    next = (at + 1) % expected.size
    expect search.find(shown, :next(id))
      == Found { node: expected[next], number: next + 1, count: expected.size }
    expect search.find(shown, :previous(expected[next]))?.node == id
  }
}

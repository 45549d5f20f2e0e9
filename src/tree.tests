import ./fixtures { path_to }
import ./generated { Line }
import ./model { has_path, samples_of }

// Each node as its path, its samples and those that end there.
fn describe(text: Str, direction: Direction) -> List<Text> {
  parsed = profile.parse(text)
  tree = Tree.new(parsed.stacks, direction)
  List.filled_by(tree.nodes.size, id => {
    path = path_to(id, tree, parsed.names).join(";")
    "{path} {tree.nodes[id].samples} {tree.nodes[id].ending}"
  })
}

test "stacks are merged from the top down, the heaviest first" {
  expect describe("m;a 1\nm;b;a 2\nm 4\nm;b 1\nm;a 1", :top_down)
    == ["m 9 4", "m;b 3 1", "m;a 2 2", "m;b;a 2 2"]
}

test "an inverted tree starts where the samples landed" {
  expect describe("m;a 1\nm;b;a 2\na 4\nm;b 1", :inverted)
    == ["a 7 4", "b 1 0", "a;b 2 0", "a;m 1 1", "b;m 1 1", "a;b;m 2 2"]
}

test "ties keep the order of the file" {
  expect describe("z 1\na 1\nk 1", :top_down) == ["z 1 1", "a 1 1", "k 1 1"]
}

test "no stacks make an empty tree" { expect describe("", each(Direction.all)).is_empty() }

test "a stack can be very deep" {
  tree = Tree.new(profile.parse("{"f;".repeat(100_000)}g 3").stacks, each(Direction.all))
  expect tree.nodes.size == 100_001 and tree.find(tree.path(100_000)) == 100_000
}

test "every node has the samples of the lines that begin with its path" (
  lines: List<Line>,
  direction: Direction,
) {
  (stacks, is_inverted) = (generated.from_lines(lines), direction is :inverted)
  parsed = profile.parse(model.text_of(stacks))
  tree = Tree.new(parsed.stacks, direction)
  expect tree.nodes.sum(node => node.ending) == samples_of(stacks, _ => true)

  for id, node in tree.nodes {
    path = path_to(id, tree, parsed.names)
    expect node.samples == samples_of(stacks, stack => has_path(stack, path, is_inverted))
    expect node.ending == samples_of(stacks, stack => stack.in_order(is_inverted) == path)
    expect node.samples > 0 and node.depth == path.size - 1 and tree.find(tree.path(id)) == id
  }
}

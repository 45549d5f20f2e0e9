import ./fixtures { profile_of }
import ./line { unpacked }

// The lines of a profile's tree with every branch open, where a line for small rows is given by
// their count and their samples.
fn describe(text: Str, selected: Str = "m") -> Text {
  parsed = profile_of(text)
  shown = Tree.new(parsed.stacks, :top_down)
  names = shown.nodes.map(node => parsed.names[node.function])
  id = names.find_where(name => name == selected) else panic("there's no {selected}")
  unpacked(lines(shown, List.filled(names.size, true), id, least_samples(shown)))
    .map(line => match line {
      :row(row) => names[row]
      :small_rows(small) => "{small.count}:{small.samples}"
    })
    .join(" ")
}

test "small rows give way to one line, after their siblings and all that's under those" {
  expect describe("m;a;x 900,m;a;y 1,m;b;z 9,m;c 6,m;d 80,n 3,o 1") == "m a x 1:1 d 2:15 2:4"
}

test "a row is small if it has less than 1%, by exact counts" {
  expect describe("m;a 9900,m;b 100") == "m a b"
  expect describe("m;a 9901,m;b 100") == "m a 1:100"
  expect describe("m;a 98,m;b 1") == "m a b"
}

test "trimming doesn't overflow with the largest counts" {
  whole = Int.max_value()
  expect describe("m;a {whole - whole / 100},m;b {whole / 100}") == "m a 1:{whole / 100}"
  expect describe("m;a {whole - whole / 100 - 1},m;b {whole / 100 + 1}") == "m a b"
}

test "the selected row and those that it hangs from are kept, and aren't counted as trimmed" {
  text = "m;a 985,m;b 8,m;c;x 4,m;c;y 2,m;d 1"
  expect describe(text, "b") == "m a b 2:7"
  expect describe(text, "y") == "m a c y 1:4 2:9"
  expect describe(text, "d") == "m a d 2:14"
  expect describe("m;a 999,m;b 1", "b") == "m a b"
}

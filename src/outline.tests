import ./fixtures { profile_of }
import ./generated
import ./line { unpacked }
import ./model
import ./tree { Direction }

const example = "a;b;c 50\na;b;d 30\na;e;f 4\ng 16"

fn outline_of(text: Str, direction: Direction = :top_down) -> Outline {
  Outline.new(Tree.new(profile_of(text).stacks, direction))
}

// The lines of this profile, with the selected row in brackets. A line for small rows is their
// count.
fn Outline.describe(self, text: Str = example) -> Text {
  names = profile_of(text).names
  unpacked(@lines.value)
    .map(line => match line {
      :small_rows(small) => "{small.count}"
      :row(id) if id == @selected() => "[{names[@tree.nodes[id].function]}]"
      :row(id) => names[@tree.nodes[id].function]
    })
    .join(" ")
}

test "heavy branches start open, unless the tree is inverted" {
  expect outline_of(example).describe() == "[a] b c d e g"
  expect outline_of(example, :inverted).describe() == "[c] d g f"
}

test "a branch starts open with 5% of the samples, and not with less" {
  expect outline_of("a;b 50\nc 950").lines.size() == 3
  expect outline_of("a;b 50\nc 951").lines.size() == 2
}

test "a branch reopens as it was" {
  var outline = outline_of(example)
  outline.toggle()
  expect outline.describe() == "[a] g"
  outline.toggle()
  expect outline.describe() == "[a] b c d e g"
}

test "a branch can be opened or folded all the way down" {
  var outline = outline_of(example)
  outline.set_all_open(true)
  expect outline.describe() == "[a] b c d e f g"
  outline.set_all_open(false)
  outline.toggle()
  expect outline.describe() == "[a] b e g"
}

test "stepping in opens and then descends, and stepping out folds and then climbs" {
  var outline = outline_of(example)
  outline.move_by(4)
  for expected in ["a b c d [e] f g", "a b c d e [f] g", "a b c d e [f] g"] {
    outline.step_in()
    expect outline.describe() == expected
  }

  for expected in ["a b c d [e] f g", "a b c d [e] g", "[a] b c d e g", "[a] g", "[a] g"] {
    outline.step_out()
    expect outline.describe() == expected
  }
}

test "scrolling keeps a margin, and leaves no rows blank after the screen grows" {
  var outline = outline_of("{"f;".repeat(99)}f 1")
  outline.move_by(50)
  outline.scroll_to_cursor(20)
  expect outline.first_shown == 35
  outline.move_by(-1)
  outline.scroll_to_cursor(20)
  expect outline.first_shown == 35
  outline.scroll_to_cursor(90)
  expect outline.first_shown == 10
}

type Step = move(i8) | toggle | set_all(Bool) | step_in | step_out | select(u8)

test "the rows are the nodes whose ancestors are open, in order" (
  first: generated.Line,
  rest: List<generated.Line>,
  direction: Direction,
  steps: List<Step>,
) {
  var outline = outline_of(model.text_of(generated.from_lines([first] + rest)), direction)
  for step in steps {
    match step {
      :move(rows) => outline.move_by(rows)
      :toggle => outline.toggle()
      :set_all(opens) => outline.set_all_open(opens)
      :step_in => outline.step_in()
      :step_out => outline.step_out()
      :select(choice) => outline.select(choice % outline.tree.nodes.size)
    }
  }

  expect unpacked(outline.lines.value) == rows_under(outline, none)
}

fn rows_under(outline: Outline, parent: NodeId?) -> List<Line> {
  var rows = List<Line>()
  for id, node in outline.tree.nodes {
    if node.parent != parent { continue }
    rows.push(:row(id))
    if outline.is_open[id] { rows.append(rows_under(outline, id)) }
  }

  rows
}

const uneven = "a;b;c 900\na;b;d 5\na;e;f 4\ng 85\nh 6"

fn trimmed_outline(text: Str = uneven) -> Outline {
  var outline = outline_of(text)
  expect outline.trim()
  outline
}

test "moves skip the lines for small rows" {
  var outline = trimmed_outline()
  for (rows, expected) in [
    (2, "a b [c] 1 1 g 1"),
    (1, "a b c 1 1 [g] 1"),
    (1, "a b c 1 1 [g] 1"),
    (-1, "a b [c] 1 1 g 1"),
    (-9, "[a] b c 1 1 g 1"),
    (4, "a b c 1 1 [g] 1"),
  ] {
    outline.move_by(rows)
    expect outline.describe(uneven) == expected
  }
}

test "trimming moves up from a small row to the nearest that isn't, and untrimming stays" {
  var outline = outline_of(uneven)
  outline.move_by(4)
  expect outline.describe(uneven) == "a b c d [e] g h"
  expect outline.trim() and outline.describe(uneven) == "a b [c] 1 1 g 1"
  outline.set_trimmed(false)
  expect outline.describe(uneven) == "a b [c] d e g h"
}

test "a small row is shown only while I'm on it or under it" {
  var outline = outline_of(uneven)
  outline.set_all_open(true)
  outline.move_by(5)
  outline.set_trimmed(true)
  expect outline.describe(uneven) == "a b c 1 e [f] g 1"
  for expected in ["a b c 1 [e] 1 g 1", "a b [c] 1 1 g 1"] {
    outline.move_by(-1)
    expect outline.describe(uneven) == expected
  }
}

test "stepping in stays on a row that has only small rows under it" {
  text = "a;b 5\na 600\nc 395"
  var outline = trimmed_outline(text)
  outline.step_in()
  expect outline.describe(text) == "[a] 1 c"
}

test "the lines for small rows after the last row are scrolled into sight, as far as they fit" {
  // Each of 30 levels has a small row, so their 30 lines come last.
  small = List.filled_by(30, depth => "{"f;".repeat(depth + 1)}x 1\n").join("")
  var outline = trimmed_outline("{small}{"f;".repeat(30)}g 1000")
  outline.move_by(99)
  expect outline.cursor == 30 and outline.lines.size() == 61
  outline.scroll_to_cursor(40)
  expect outline.first_shown == 21
  outline.scroll_to_cursor(10)
  expect outline.first_shown == 30
}

test "a line is the last under its row just if no later line hangs from that row" {
  var outline = trimmed_outline("a;b;c 900,a;b;d 5,a;e;f 4,a;e;g 3,a;h 2,i;j 80,i;k 6")
  outline.set_all_open(true)
  outline.select(each(0..outline.tree.nodes.size))
  outline.set_trimmed(each(true, false))
  (lines, shown) = (unpacked(outline.lines.value), outline.tree.value)
  for at, line in lines {
    parent = line.parent(shown) else continue
    expect outline.is_last_under(parent, line)
      == lines[at + 1..].all(later => later.parent(shown) != parent)
  }
}

// A tree as lines on a screen: which branches are open, whether it's trimmed, which row is
// selected, and how far the lines are scrolled.
import ./line { Line, Lines }
import ./merge { Merged }
import ./profile { FunctionId, Samples }
import ./tree { Direction, Node, NodeId, Span, Tree }
import ./trim

// The state is copied for each key, so everything that grows with the profile is Frozen.
pub type Outline {
  pub readonly tree: Frozen<Tree>,
  pub readonly merged: Frozen<Merged>?,
  pub readonly is_open: Frozen<List<Bool>>,
  pub readonly lines: Frozen<Lines>,
  // If it's trimmed, the fewest samples that a row needs, not to be small.
  trimmed_below: Samples? = none,
  // The nodes of the last hot path that was asked for.
  pub hot: Frozen<Set<NodeId>> = Frozen.of(Set()),
  // These two are positions in `lines`.
  pub readonly cursor: Size = 0,
  pub readonly first_shown: Size = 0,
} where cursor < lines.size()
  claim @is_open.size == @tree.nodes.size and are_of(@lines.list, @tree.nodes.size)

  // It's never scrolled past its last line, so it can be drawn at any time and in any height.
  claim @first_shown < @lines.size()

  // **The selected row is never trimmed away.**
  claim @lines.list[@cursor] is :row(_)

  claim every method {
    identical(@tree, old @tree) and identical(@merged, old @merged)
  }

spec fn are_of(lines: [Line], node_count: Int) -> Bool {
  every line in lines {
    if line is :row(id) { id < node_count }
  }
}

// Which of the four trees of some samples it is.
pub data Form { direction: Direction, is_merged: Bool = false }

// From the top down, a branch starts open if it has at least one in this many of the samples.
const opening_share = 20

// How many lines to keep in view on each side of the selected row.
const scroll_margin = 4

// The tree can't be empty. An inverted one starts folded, as a ranking of functions.
pub fn Outline.new(take shown: Tree, take merged: Frozen<Merged>? = none) -> Outline {
  claim identical(result.tree.value, old shown) and identical(result.merged, old merged)

  least = shown.samples().ceil_div(opening_share)
  is_open = shown.nodes.map(node => shown.direction is :top_down and node.samples >= least)
  lines = untrimmed_lines(shown, is_open)
  Outline { tree: Frozen.of(shown), merged, is_open: Frozen.of(is_open), lines: Frozen.of(lines) }
}

fn untrimmed_lines(shown: Tree, is_open: [Bool]) -> Lines {
  claim every line in result.list { line is :row(id) and id < is_open.size }

  var lines = Lines.new()
  walk(shown, shown.tops(), id => {
    lines.push(:row(id))
    is_open[id]
  })

  lines
}

// Visits these siblings in the order of the screen, and the children of each node for which `visit`
// returns true.
fn walk(shown: Tree, siblings: Span, visit: fn(NodeId) -> Bool) {
  var pending: List<Span> = [siblings]
  while pending.pop() is some(next) {
    if next.start == next.end { continue }
    pending.push(Span { ..next, start: next.start + 1 })
    if visit(next.start) { pending.push(shown.children(next.start)) }
  }
}

pub fn Outline.form(self) -> Form {
  Form { direction: @tree.direction, is_merged: @merged is not none }
}

// The most calls that one sample has merged into the row, if any has more than one.
pub fn Outline.merged_calls(self, id: NodeId) -> Size? { (try @merged).most_calls.get(id) }

pub fn Outline.is_trimmed(self) -> Bool { @trimmed_below is not none }

// The fewest samples that a row needs, not to be trimmed away.
pub fn Outline.least_shown(self) -> Samples { @trimmed_below else 0 }

// Whether no line comes after this one directly under the same row.
pub fn Outline.is_last_under(self, parent: NodeId, line: Line) -> Bool {
  :row(id) = line else return true

  // A line for small rows would come after the last row. Small rows are the lightest, and only one
  // of them can be shown, so there's such a line just if the row before the last is small too.
  calls = @tree.children(parent)
  id == calls.end - 1 and (id == calls.start or @tree.nodes[id - 1].samples >= @least_shown())
}

pub fn Outline.selected(self) -> NodeId {
  :row(id) = @lines.at(@cursor) else never
  id
}

pub fn Outline.selected_node(self) -> Node { @tree.nodes[@selected()] }

pub fn Outline.selected_path(self) -> List<FunctionId> { @tree.path(@selected()) }

pub fn Outline.is_selected_open(self) -> Bool { @is_open[@selected()] }

// The lines to draw in this height. If some of the lines for small rows that directly follow the
// selected row fit, but not all, the last that does stands for itself and the rest.
pub fn Outline.shown_lines(self, height: Size) -> List<Line> {
  var shown = @lines_in_sight(height)
  (end, next_row) = (@first_shown + height, @next_row())
  if height > 0 and @cursor + 1 < end < next_row {
    shown[height - 1] = @lines.sum_up(end - 1, next_row)
  }

  shown
}

fn Outline.lines_in_sight(self, height: Size) -> List<Line> {
  claim never panics

  List.filled_by(min(height, @lines.size() - @first_shown), at => @lines.at(@first_shown + at))
}

// The position of the row after the selected one, or else the end. Any lines between them are for
// small rows, and no move reaches those.
fn Outline.next_row(self) -> Size { @lines.find_row(@cursor + 1, _ => true) else @lines.size() }

// What a key can do to the cursor and the folds.
pub type Action = move_by(Int) | select(NodeId) | step_in | step_out | toggle | set_all_open(Bool)

pub fn Outline.apply(edit self, action: Action) {
  match action {
    :move_by(distance) => @move_by(distance)
    :select(id) => @select(id)
    :step_in => @step_in()
    :step_out => @step_out()
    :toggle => @toggle()
    :set_all_open(opens) => @set_all_open(opens)
  }
}

// Selects a node, and opens the branches that hide it.
pub fn Outline.select(edit self, id: NodeId) {
  claim @selected() == id and @is_trimmed() == (old self).is_trimmed()

  @is_open.edit_value(is_open => {
    var at = id
    while @tree.nodes[at].parent is some(parent) {
      is_open[parent] = true
      at = parent
    }
  })

  @lay_out(id, @is_trimmed())
}

fn Outline.lay_out(edit self, selected: NodeId, trims: Bool) {
  claim @selected() == selected and @is_trimmed() == trims and identical(@is_open, old @is_open)
  claim if trims { trim.loses_nothing(@tree.value, @is_open.value, @lines.list) }

  @trimmed_below = if trims { trim.least_samples(@tree.value) } else { none }
  lines = match @trimmed_below {
    some(least) => trim.lines(@tree.value, @is_open.value, selected, least)
    none => untrimmed_lines(@tree.value, @is_open.value)
  }

  @cursor =
    lines.find_row(0, id => id == selected) else panic("a node has a row if its ancestors are open")

  // The lines that it was scrolled to may be gone.
  if @first_shown >= lines.size() { @first_shown = lines.size() - 1 }
  @lines = Frozen.of(lines)
}

// Trims or untrims it, and stays on the selected row even if that's small.
pub fn Outline.set_trimmed(edit self, trims: Bool) {
  claim @selected() == (old self).selected() and @is_trimmed() == trims

  if trims != @is_trimmed() { @lay_out(@selected(), trims) }
}

// Trims it, from the nearest row at or above the selected one that isn't small. If every row is
// small, it changes nothing and returns false.
pub fn Outline.trim(edit self) -> Bool {
  spec before = old self
  claim result == any id in 0..@tree.nodes.size { not trim.is_small(@tree.value, id) }
  claim identical(@is_open, before.is_open) and if not result { identical(self, before) }
  claim if result {
    @is_trimmed() and not trim.is_small(@tree.value, @selected()) and any at in 0..=before.cursor {
      before.lines.list[at] == :row(@selected()) and every passed in at + 1..=before.cursor {
        if before.lines.list[passed] is :row(id) { trim.is_small(@tree.value, id) }
      }
    }
  }

  proof tree.first_is_heaviest(@tree.value, @tree.nodes.size)
  least = trim.least_samples(@tree.value)
  if @tree.nodes[0].samples < least { return false }

  @cursor = @lines.find_last_row(@cursor, id => @tree.nodes[id].samples >= least)
    else panic("the first row is the heaviest")
  @lay_out(@selected(), true)
  true
}

pub fn Outline.select_path(edit self, path: [FunctionId]) {
  claim @selected_node().path == path

  @select(@tree.find(path) else panic("the path is from one of the tree's stacks"))
}

// Moves down this many lines, or up if it's negative. It goes on past any lines for small rows, and
// stops at the first row or the last.
fn Outline.move_by(edit self, distance: Int) {
  leaves_small_row = @selected_node().samples < @least_shown()
  target = (@cursor + distance).clamp(0, @lines.size() - 1)
  further = if distance > 0 { @lines.find_row(target, _ => true) } else { none }
  @cursor =
    further else @lines.find_last_row(target, _ => true) else panic("the first line is a row")

  // A small row is only shown while I'm on it or under it.
  if leaves_small_row { @lay_out(@selected(), true) }
}

// Opens or folds the selected branch. What's open inside it is kept for when it reopens.
pub fn Outline.set_open(edit self, opens: Bool) {
  claim @selected() == (old self).selected()

  id = @selected()
  @is_open.edit_value(is_open => is_open[id] = opens)
  @select(id)
}

fn Outline.toggle(edit self) { @set_open(not @is_open[@selected()]) }

// Opens or folds the selected branch and every branch inside it.
fn Outline.set_all_open(edit self, opens: Bool) {
  id = @selected()
  @is_open.edit_value(is_open => walk(@tree.value, Span { start: id, end: id + 1 }, inner => {
    is_open[inner] = opens
    true
  }))

  @select(id)
}

// Opens the selected branch, or if it's open already, goes to its heaviest child, unless that has
// been trimmed away.
fn Outline.step_in(edit self) {
  if not @tree.has_children(@selected()) { return }
  if not @is_open[@selected()] {
    @set_open(true)
  } else if @lines.at(@cursor + 1) is :row(_) {
    @move_by(1)
  }
}

// Folds the selected branch, or if there's nothing to fold, goes to its parent.
fn Outline.step_out(edit self) {
  if @tree.has_children(@selected()) and @is_open[@selected()] {
    @set_open(false)
  } else if @selected_node().parent is some(parent) {
    @select(parent)
  }
}

// Scrolls as little as it can to show the selected row and its neighbors in this many lines.
pub fn Outline.scroll_to_cursor(edit self, height: Size) {
  // **A resize keeps me on my row,** and that row is on the screen.
  claim @selected() == (old self).selected()
  claim if height > 0 { @first_shown <= @cursor < @first_shown + height }

  if height == 0 { return }
  margin = min(scroll_margin, (height - 1) / 2)

  // No move reaches the lines for small rows that come next, so they're brought into sight.
  below = max(margin, min(@next_row() - @cursor - 1, height - 1))
  above = min(margin, height - 1 - below)
  nearest = Int(@first_shown).clamp(@cursor + below + 1 - height, @cursor - above)
  @first_shown = nearest.clamp(0, max(@lines.size() - height, 0))
}

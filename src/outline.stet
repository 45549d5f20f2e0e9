// A tree as rows on a screen: which branches are open, whether it's trimmed, which row is selected,
// and how far the rows are scrolled.
import ./merge { Merged }
import ./profile { FunctionId, Samples }
import ./tree { Direction, Node, NodeId, Span, Tree }
import ./trim { SmallRows, Trimmed }

// The state is copied for each key, so everything that grows with the profile is Frozen.
pub type Outline {
  pub readonly tree: Frozen<Tree>,
  pub readonly merged: Frozen<Merged>?,
  pub readonly is_open: Frozen<List<Bool>>,
  // When it's trimmed, some of these stand for a line of small rows, which can't be selected.
  pub readonly rows: Frozen<List<NodeId>>,
  trimmed: Frozen<Trimmed>? = none,
  // The nodes of the last hot path that was asked for.
  pub hot: Frozen<Set<NodeId>> = Frozen.of(Set()),
  // These two are positions in `rows`.
  pub readonly cursor: Size = 0,
  pub readonly first_shown: Size = 0,
} where cursor < rows.size
  claim @is_open.size == @tree.nodes.size and every id in @rows.value { id < @tree.nodes.size }

  // It's never scrolled past its last row, so it can be drawn at any time and in any height.
  claim @first_shown < @rows.size

  // **The selected row is never trimmed away.**
  claim if @trimmed is some(cut) { cut.at(@tree.value, @rows[@cursor]) is none }

  claim every method {
    identical(@tree, old @tree) and identical(@merged, old @merged)
  }

// Which of the four trees of some samples it is.
pub data Form { direction: Direction, is_merged: Bool }

// From the top down, a branch starts open if it has at least one in this many of the samples.
const opening_share = 20

// How many rows to keep in view on each side of the selected one.
const scroll_margin = 4

// The tree can't be empty. An inverted one starts folded, as a ranking of functions.
pub fn Outline.new(take shown: Tree, take merged: Frozen<Merged>? = none) -> Outline {
  claim identical(result.tree.value, old shown) and identical(result.merged, old merged)

  least = shown.samples().ceil_div(opening_share)
  is_open = shown.nodes.map(node => shown.direction is :top_down and node.samples >= least)
  rows = visible_rows(shown, is_open)
  Outline { tree: Frozen.of(shown), merged, is_open: Frozen.of(is_open), rows: Frozen.of(rows) }
}

fn visible_rows(shown: Tree, is_open: [Bool]) -> List<NodeId> {
  claim every id in result { id < is_open.size }

  var rows = List<NodeId>()
  walk(shown, shown.tops(), id => {
    rows.push(id)
    is_open[id]
  })

  rows
}

// Visits these siblings in the order of the screen, and the children of each node for which `visit`
// returns true.
fn walk(shown: Tree, siblings: Span, visit: fn(NodeId) -> Bool) {
  var pending: List<Span> = [siblings]
  while pending.pop() is some(next) {
    if next.start == next.end { continue }
    pending.push(Span { ..next, start: next.start + 1 })
    if visit(next.start) { pending.push(shown.children(next.start)) }
  }
}

pub fn Outline.form(self) -> Form {
  Form { direction: @tree.direction, is_merged: @merged is not none }
}

// The most calls that one sample has merged into the row, if any has more than one.
pub fn Outline.merged_calls(self, id: NodeId) -> Size? { (try @merged).most_calls.get(id) }

pub fn Outline.is_trimmed(self) -> Bool { @trimmed is not none }

// The fewest samples that a row needs, not to be trimmed away.
pub fn Outline.least_shown(self) -> Samples { @trimmed?.least else 0 }

// The small rows that this one of `rows` stands for, unless it's a row of its own.
pub fn Outline.small_rows(self, id: NodeId) -> SmallRows? { (try @trimmed).at(@tree.value, id) }

// Whether no line comes after this one directly under the same row.
pub fn Outline.is_last_under(self, parent: NodeId, id: NodeId) -> Bool {
  id == (@trimmed?.under(parent)?.first else @tree.children(parent).end - 1)
}

fn Outline.is_selectable(self, id: NodeId) -> Bool { @small_rows(id) is none }

pub fn Outline.selected(self) -> NodeId { @rows[@cursor] }

pub fn Outline.selected_node(self) -> Node { @tree.nodes[@selected()] }

pub fn Outline.selected_path(self) -> List<FunctionId> { @tree.path(@selected()) }

pub fn Outline.is_selected_open(self) -> Bool { @is_open[@selected()] }

pub fn Outline.shown_rows(self, height: Size) -> [NodeId] {
  claim never panics

  @rows.value[@first_shown..].first_items(height)
}

// The lines for small rows that directly follow the selected row. No move reaches them.
fn Outline.lines_after_cursor(self) -> [NodeId] {
  next = @rows.value[@cursor + 1..]
  next[..next.find_where(id => @is_selectable(id)) else next.size]
}

// If some of those lines fit under the selected row, but not all, the last that does stands for
// itself and the rest. This returns their small rows together.
pub fn Outline.more_small_rows(self, height: Size) -> SmallRows? {
  lines = @lines_after_cursor()
  fitting = @first_shown + height - @cursor - 1
  if not 0 < fitting < lines.size { return none }

  rest = lines[fitting - 1..].filter_map(id => @small_rows(id))
  SmallRows {
    first: lines[fitting - 1],
    count: rest.sum(small => small.count),
    samples: rest.sum(small => small.samples),
  }
}

// What a key can do to the cursor and the folds.
pub type Action = move_by(Int) | select(NodeId) | step_in | step_out | toggle | set_all_open(Bool)

pub fn Outline.apply(edit self, action: Action) {
  match action {
    :move_by(rows) => @move_by(rows)
    :select(id) => @select(id)
    :step_in => @step_in()
    :step_out => @step_out()
    :toggle => @toggle()
    :set_all_open(opens) => @set_all_open(opens)
  }
}

// Selects a node, and opens the branches that hide it.
pub fn Outline.select(edit self, id: NodeId) {
  claim @selected() == id and @is_trimmed() == (old self).is_trimmed()

  @is_open.edit_value(is_open => {
    var at = id
    while @tree.nodes[at].parent is some(parent) {
      is_open[parent] = true
      at = parent
    }
  })

  @lay_out(id, @is_trimmed())
}

fn Outline.lay_out(edit self, selected: NodeId, trims: Bool) {
  claim @selected() == selected and @is_trimmed() == trims and identical(@is_open, old @is_open)
  claim if @trimmed is some(cut) {
    trim.loses_nothing(@tree.value, @is_open.value, @rows.value, cut.value)
  }

  rows = if trims {
    (lines, trimmed) = trim.rows(@tree.value, @is_open.value, selected)
    @trimmed = Frozen.of(trimmed)
    lines
  } else {
    @trimmed = none
    visible_rows(@tree.value, @is_open.value)
  }

  @cursor = rows.find(selected) else panic("a node has a row if its ancestors are open")

  // The rows that it was scrolled to may be gone.
  if @first_shown >= rows.size { @first_shown = rows.size - 1 }
  @rows = Frozen.of(rows)
}

// Trims or untrims it, and stays on the selected row even if that's small.
pub fn Outline.set_trimmed(edit self, trims: Bool) {
  claim @selected() == (old self).selected() and @is_trimmed() == trims

  if trims != @is_trimmed() { @lay_out(@selected(), trims) }
}

// Trims it, from the nearest row at or above the selected one that isn't small. If every row is
// small, it changes nothing and returns false.
pub fn Outline.trim(edit self) -> Bool {
  spec before = old self
  claim result == any id in 0..@tree.nodes.size { not trim.is_small(@tree.value, id) }
  claim identical(@is_open, before.is_open) and if not result { identical(self, before) }
  claim if result {
    @is_trimmed() and not trim.is_small(@tree.value, @selected()) and any at in 0..=before.cursor {
      before.rows[at] == @selected() and every passed in at + 1..=before.cursor {
        trim.is_small(@tree.value, before.rows[passed])
      }
    }
  }

  proof tree.first_is_heaviest(@tree.value, @tree.nodes.size)
  least = trim.least_samples(@tree.value)
  if @tree.nodes[0].samples < least { return false }

  nearest = @rows.value[..=@cursor].last_where(id => @tree.nodes[id].samples >= least)
  @lay_out(nearest else panic("the first row is the heaviest"), true)
  true
}

pub fn Outline.select_path(edit self, path: [FunctionId]) {
  claim @selected_node().path == path

  @select(@tree.find(path) else panic("the path is from one of the tree's stacks"))
}

// Moves down, or up if `rows` is negative. It goes on past any lines for small rows, and stops at
// the first row or the last.
fn Outline.move_by(edit self, rows: Int) {
  leaves_small_row = @selected_node().samples < @least_shown()
  target = (@cursor + rows).clamp(0, @rows.size - 1)
  lines = @rows.value
  @cursor = if rows > 0 and lines[target..].find_where(id => @is_selectable(id)) is some(skipped) {
    target + skipped
  } else {
    lines[..=target].find_last_where(id => @is_selectable(id)) else panic("the first line is a row")
  }

  // A small row is only shown while I'm on it or under it.
  if leaves_small_row { @lay_out(@selected(), true) }
}

// Opens or folds the selected branch. What's open inside it is kept for when it reopens.
pub fn Outline.set_open(edit self, opens: Bool) {
  claim @selected() == (old self).selected()

  id = @selected()
  @is_open.edit_value(is_open => is_open[id] = opens)
  @select(id)
}

fn Outline.toggle(edit self) { @set_open(not @is_open[@selected()]) }

// Opens or folds the selected branch and every branch inside it.
fn Outline.set_all_open(edit self, opens: Bool) {
  id = @selected()
  @is_open.edit_value(is_open => walk(@tree.value, Span { start: id, end: id + 1 }, inner => {
    is_open[inner] = opens
    true
  }))

  @select(id)
}

// Opens the selected branch, or if it's open already, goes to its heaviest child, unless that has
// been trimmed away.
fn Outline.step_in(edit self) {
  if not @tree.has_children(@selected()) { return }
  if not @is_open[@selected()] {
    @set_open(true)
  } else if @is_selectable(@rows[@cursor + 1]) {
    @move_by(1)
  }
}

// Folds the selected branch, or if there's nothing to fold, goes to its parent.
fn Outline.step_out(edit self) {
  if @tree.has_children(@selected()) and @is_open[@selected()] {
    @set_open(false)
  } else if @selected_node().parent is some(parent) {
    @select(parent)
  }
}

// Scrolls as little as it can to show the selected row and its neighbors in this many rows.
pub fn Outline.scroll_to_cursor(edit self, height: Size) {
  // **A resize keeps me on my row,** and that row is on the screen.
  claim @selected() == (old self).selected()
  claim if height > 0 { @first_shown <= @cursor < @first_shown + height }

  if height == 0 { return }
  margin = min(scroll_margin, (height - 1) / 2)

  // No move reaches the lines for small rows that come next, so they're brought into sight.
  below = max(margin, min(@lines_after_cursor().size, height - 1))
  above = min(margin, height - 1 - below)
  nearest = Int(@first_shown).clamp(@cursor + below + 1 - height, @cursor - above)
  @first_shown = nearest.clamp(0, max(@rows.size - height, 0))
}

// A set of samples, with its functions' times and its tree in each direction. Zooming makes a new
// View from the samples of one branch, so a zoomed view works just like the whole profile's.
import ./outline { Action, Outline }
import ./profile { FunctionId, Samples, Stack }
import ./times { Time }
import ./tree { Direction, NodeId, Tree }

pub type View {
  pub readonly samples: Samples,
  pub readonly times: Frozen<List<Time>>,
  pub readonly outline: Outline,
  pub readonly stacks: Frozen<List<Stack>>,
  // The other direction. It isn't built until it's asked for, since it can be far larger.
  hidden: Outline? = none,
  // Where the last inversion put the cursor.
  arrived_at: NodeId? = none,
}
  // **Every number in a view is about the same samples,** in both directions.
  claim @samples == @stacks.value.sum(stack => stack.samples)
  claim times.are_times_of(@times.value, @stacks.value)
  claim identical(@outline.tree.stacks, @stacks.value)
  claim if @hidden is some(other) {
    identical(other.tree.stacks, @stacks.value) and other.tree.direction != @outline.tree.direction
  }

  // Until the cursor moves, the other direction is still on the same function.
  claim if @arrived_at is some(id) {
    id < @outline.tree.nodes.size
      and @hidden is some(other)
      and other.selected_node().function == @outline.tree.nodes[id].function
  }

  claim every method { identical(@stacks, old @stacks) }

// There has to be at least one stack.
pub fn View.new(take stacks: List<Stack>, function_count: Size, direction: Direction) -> View {
  claim identical(result.stacks.value, old stacks) and result.direction() == direction

  View {
    samples: profile.count_samples(stacks),
    times: Frozen.of(times.measure(stacks, function_count)),
    outline: Outline.new(Tree.new(stacks, direction)),
    stacks: Frozen.of(stacks),
  }
}

pub fn View.selected_function(self) -> FunctionId { @outline.selected_node().function }

pub fn View.direction(self) -> Direction { @outline.tree.direction }

// Whether it's on the same function as the other view, in the same direction.
pub spec fn View.is_on_function_of(self, other: View) -> Bool {
  @selected_function() == other.selected_function() and @direction() == other.direction()
}

// Returns a row's total and own time. In an inverted tree, the rows under a function divide its own
// time among its callers, so they have no total.
pub fn View.row_times(self, id: NodeId) -> (Samples?, Samples) {
  spec path = @outline.tree.nodes[id].path
  spec through = tree.samples_in(@stacks.value, @direction(), path)
  claim if @direction() is :top_down {
    result.0 == through and result.1 == tree.samples_ending_in(@stacks.value, :top_down, path)
  } else if path.size == 1 {
    result.0 == times.total_of(@stacks.value, path[0])
      and result.1 == times.own_of(@stacks.value, path[0])
  } else {
    result.0 is none and result.1 == through
  }

  node = @outline.tree.nodes[id]
  match @direction() {
    :top_down => (node.samples, node.ending)
    :inverted if node.parent is none => (@times[node.function].total, node.samples)
    :inverted => (none, node.samples)
  }
}

pub fn View.apply(edit self, action: Action) { @outline.apply(action) }

pub fn View.scroll_to_cursor(edit self, height: Size) {
  // The row that I was on is among those that are drawn.
  claim @outline.selected() == (old self).outline.selected()
  claim if height > 0 { @outline.shown_rows(height).has(@outline.selected()) }

  @outline.scroll_to_cursor(height)
}

// Marks these rows as the hot path, and opens the last of them.
pub fn View.show_hot_path(edit self, steps: [NodeId]) {
  claim @outline.selected() == steps[steps.size - 1]

  @outline.hot = Frozen.of(Set.of(steps))
  @outline.select(steps[steps.size - 1])
  @outline.set_open(true)
}

pub fn View.clear_hot_path(edit self) {
  claim @is_unmarked()

  @outline.hot = Frozen.of(Set())
  if edit @hidden is some(other) { other.hot = Frozen.of(Set()) }
}

// Whether it has no hot path in either direction.
pub spec fn View.is_unmarked(self) -> Bool {
  @outline.hot.value.size == 0 and if @hidden is some(other) { other.hot.value.size == 0 }
}

// Turns the tree over, and stays on the same function. Doing it twice comes back to the same row.
pub fn View.invert(edit self) {
  // **Inverting keeps me on my function.**
  claim @selected_function() == (old self).selected_function()
  claim @direction() != (old self).direction()

  // The row that it leaves is kept, and it goes back there if the cursor hasn't moved.
  claim @arrived_at == @outline.selected()
  claim @hidden is some(left) and left.selected() == (old self).outline.selected()
  claim if old @arrived_at == (old self).outline.selected() and old @hidden is some(left) {
    @outline.selected() == left.selected()
  }

  has_moved = @arrived_at != @outline.selected()
  var other = @take_hidden()
  if has_moved {
    other.select(@counterpart(other.tree.value))
    if other.tree.direction is :inverted { other.set_open(true) }
  }

  @arrived_at = other.selected()
  @hidden = replace(edit @outline, other)
}

fn View.take_hidden(edit self) -> Outline {
  claim identical(result.tree.stacks, @stacks.value) and result.tree.direction != @direction()
  claim if old @hidden is some(kept) { identical(result, kept) }
  claim identical(self, View { ..old self, hidden: none, arrived_at: none })

  @arrived_at = none
  @hidden.take() else Outline.new(Tree.new(@stacks.value, @direction().opposite()))
}

// Chooses one of the selected function's nodes in the tree of the other direction.
fn View.counterpart(self, other: Tree) -> NodeId {
  proved require identical(other.stacks, @stacks.value) and other.direction != @direction()

  claim result < other.nodes.size and other.nodes[result].function == @selected_function()

  // A top row of an inverted tree has all of the function's own time, and leads to its callers.
  if other.direction is :inverted and other.find([@selected_function()]) is some(top) { return top }

  // Otherwise, it's the node that has the most samples in common with the selected one.
  path = @outline.selected_path()
  var in_common = Map<List<FunctionId>, Samples>()
  for at, stack in @stacks.value {
    invariant every found, _ in in_common {
      other.has_row(found) and found[found.size - 1] == @selected_function()
    }

    invariant if any done in @stacks.value[..at] { @direction().is_in(done, path) } {
      in_common.size > 0
    }

    if not @direction().begins_with(stack, path) { continue }
    size = stack.frames.size - path.size + 1
    other_path = List.filled_by(size, depth => other.direction.frame(stack, depth))
    prove other.direction.is_in(stack, other_path)
    prove other_path[size - 1] == @selected_function()
    in_common.get_or_insert(other_path, 0) += stack.samples
  }

  paths = in_common.entry_list()

  // Neither of these lookups can fail.
  prove paths.size > 0 by { tree.rows_have_stacks(@outline.tree.value) }
  prove every entry in paths { other.has_row(entry.key) }
  best = paths.max_by(entry => entry.value) else panic("every node has a stack")
  other.find(best.key) else panic("both trees have the same stacks")
}

// Returns a view of just the selected branch's samples, on the same function. From the top down,
// that function becomes the root. An inverted branch keeps the rows above it, since those say where
// its samples landed.
pub fn View.zoomed(self) -> View {
  // **A zoom keeps the right samples,** and keeps me on my function.
  claim @has_in_branch(result.stacks.value)
  claim result.is_on_function_of(self)

  // The row that I was on has as many samples as it had, and they're now all that there are.
  claim result.outline.selected_node().samples == result.samples == @outline.selected_node().samples

  path = @outline.selected_path()
  left_out = @callers_outside_branch().size
  stacks = @stacks.value.filter(stack => @direction().begins_with(stack, path)).map(stack => {
    if left_out == 0 {
      stack
    } else {
      Stack { ..stack, frames: Frozen.of(copy stack.frames.value[left_out..]) }
    }
  })

  spec kept = @stacks.value.filter(stack => @direction().is_in(stack, path))
  prove @has_in_branch(stacks)
  prove stacks.sum(stack => stack.samples) == kept.sum(stack => stack.samples)
  prove kept.sum(stack => stack.samples) == @outline.selected_node().samples
  prove every stack in stacks { @direction().is_in(stack, path[left_out..]) }
  var inner = View.new(stacks, @times.size, @direction())

  // This lookup can't fail.
  prove inner.outline.tree.has_row(path[left_out..])
  inner.select_path(path[left_out..])
  inner.outline.set_open(true)
  inner
}

// Whether these are the stacks of the selected row, in order and with their counts. From the top
// down, each has lost the callers above that row.
pub spec fn View.has_in_branch(self, stacks: [Stack]) -> Bool {
  path = @outline.selected_node().path
  kept = @stacks.value.filter(stack => @direction().is_in(stack, path))
  callers = if @direction() is :top_down { path[..path.size - 1] } else { [] }
  stacks.size == kept.size and every i in 0..kept.size {
    stacks[i].samples == kept[i].samples
      and callers + stacks[i].frames.value == kept[i].frames.value
  }
}

// Whether zooming would show the same stacks again.
pub fn View.is_filled_by_branch(self) -> Bool {
  claim if result { @has_in_branch(@stacks.value) }

  spec path = @outline.selected_node().path
  proof tree.only_all_stacks_have_all_samples(@stacks.value, @direction(), path)
  @outline.selected_node().samples == @samples and @callers_outside_branch().is_empty()
}

// Comes back from the view that `zoomed` returned, and takes over its direction and its function.
pub fn View.return_from(edit self, inner: View) {
  claim @is_on_function_of(inner)

  callers = if inner.direction() is :top_down { @callers_outside_branch() } else { [] }
  if inner.direction() != @direction() {
    other = @take_hidden()
    @hidden = replace(edit @outline, other)
  }

  @select_path(callers + inner.outline.selected_path())
  if inner.outline.is_open[inner.outline.selected()] { @outline.set_open(true) }
}

// The frames that zooming removes from the start of each stack.
fn View.callers_outside_branch(self) -> List<FunctionId> {
  match @direction() {
    :top_down => copy @outline.selected_path()[..@outline.selected_node().depth]
    :inverted => []
  }
}

fn View.select_path(edit self, path: [FunctionId]) {
  claim @outline.selected_node().path == path and @direction() == (old self).direction()

  @outline.select(@outline.tree.find(path) else panic("the path is from one of this view's stacks"))
}

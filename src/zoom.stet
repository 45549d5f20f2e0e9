// Zooming makes a new View from the samples of one branch, so a zoomed view works just like the
// whole profile's.
part of view

// Whether it's on the same function as the other view, in the same direction.
pub spec fn View.is_on_function_of(self, other: View) -> Bool {
  @selected_function() == other.selected_function() and @direction() == other.direction()
}

// Returns a view of just the selected branch's samples, on the same function. From the top down,
// that function becomes the root. An inverted branch keeps the rows above it, since those say where
// its samples landed.
pub fn View.zoomed(self) -> View {
  // **A zoom keeps the right samples,** and keeps me on my function.
  claim @has_in_branch(result.stacks.value)
  claim result.is_on_function_of(self) and result.is_merged() == @is_merged()
  claim result.is_trimmed() == @is_trimmed()

  // The row that I was on has as many samples as it had, and they're now all that there are.
  claim result.outline.selected_node().samples == result.samples == @outline.selected_node().samples

  path = @outline.selected_path()
  callers = @callers_outside_branch()
  stacks = @selected_stacks().map(at => @cut_at_branch(at, callers))
  prove @has_in_branch(stacks)
  var inner = View.new(stacks, @times.size, @outline.form())
  proof zoom_has_same_samples(self, inner)
  proof zoom_is_one_row(self, inner, path[callers.size..])

  // This lookup can't fail.
  prove inner.outline.tree.has_row(path[callers.size..])
  inner.outline.select_path(path[callers.size..])
  inner.outline.set_open(true)
  inner.outline.set_trimmed(@is_trimmed())
  inner
}

// One of the selected row's real stacks, without the callers above that row.
fn View.cut_at_branch(self, at: Size, callers: [FunctionId]) -> Stack {
  stack = @stacks[at]
  caller = callers.last() else return stack
  start = if @is_merged() { merge.call_kept_under(stack, caller) } else { callers.size }
  Stack { ..stack, frames: Frozen.of(copy stack.frames.value[start..]) }
}

// Whether these are the real stacks of the selected row, in order and with their counts. From the
// top down, each has lost the callers above that row.
pub spec fn View.has_in_branch(self, stacks: [Stack]) -> Bool {
  kept = @positions_in_branch()
  stacks.size == kept.size
    and every i in 0..kept.size { @is_cut_at_branch(stacks[i], @stacks[kept[i]]) }
}

spec fn View.positions_in_branch(self) -> [Int] {
  tree.positions_in(@outline.tree.stacks, @direction(), @outline.selected_node().path)
}

spec fn View.is_cut_at_branch(self, stack: Stack, real: Stack) -> Bool {
  depth = if @direction() is :top_down { @outline.selected_node().depth } else { 0 }
  start: Int? = if @is_merged() { merge.kept_calls(real.frames.value).get(depth) } else { depth }
  stack.samples == real.samples
    and start is some(at)
    and at < real.frames.size
    and stack.frames.value == real.frames.value[at..]
}

// Whether zooming would show the same stacks again.
pub fn View.is_filled_by_branch(self) -> Bool {
  claim if result { @has_in_branch(@stacks.value) }

  spec path = @outline.selected_node().path
  proof rows_have_all_samples(self)

  // A row that has all of the samples has all of the stacks.
  proof tree.only_all_stacks_have_all_samples(@outline.tree.stacks, @direction(), path)
  @outline.selected_node().samples == @samples and not @zoom_cuts_callers()
}

// Comes back from the view that `zoomed` returned, and takes over its direction, its function and
// its trimming. It's merged if that view is, unless the function would then have no row.
pub fn View.return_from(edit self, inner: View) {
  claim @is_on_function_of(inner) and @is_trimmed() == inner.is_trimmed()
  claim if @is_merged() != inner.is_merged() {
    inner.is_merged() and every stack in @stacks.value {
      not merge.merged(stack.frames.value).has(inner.selected_function())
    }
  }

  var other = @outline_in(inner.outline.form())
  if inner.is_merged() == @is_merged() {
    callers = if inner.direction() is :top_down { @callers_outside_branch() } else { [] }
    other.select_path(callers + inner.outline.selected_path())
  } else {
    // The zoom has the stacks of my selected row, in order.
    zoomed_into = @selected_stacks()
    left = inner.selected_stacks().map(at => zoomed_into[at])
    function = inner.selected_function()
    if not other.tree.has_function(function) {
      proof tree.has_every_function(other.tree.value, function)
      other = @outline_in(Form { direction: inner.direction(), is_merged: false })
    }

    @land(edit other, function, left)
  }

  if inner.outline.is_selected_open() { other.set_open(true) }
  @switch_to(other, none)
  @outline.set_trimmed(inner.is_trimmed())
}

// Whether zooming into the selected row removes any callers from the start of its stacks.
pub fn View.zoom_cuts_callers(self) -> Bool {
  @direction() is :top_down and @outline.selected_node().depth > 0
}

// The callers that it removes, which are the functions above the selected row.
fn View.callers_outside_branch(self) -> List<FunctionId> {
  if not @zoom_cuts_callers() { return [] }
  copy @outline.selected_path()[..@outline.selected_node().depth]
}

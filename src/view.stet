// A set of samples, with its functions' times and its trees: in each direction, merged or not. This
// file shows one tree at a time and switches among them, and zoom.stet makes a view of one branch.
part zoom, proofs/view, proofs/zoom

import ./landing
import ./merge { Merged }
import ./outline { Action, Form, Outline }
import ./profile { FunctionId, Samples, Stack }
import ./times { Time }
import ./tree { Direction, NodeId, Tree }

pub type View {
  pub readonly samples: Samples,
  pub readonly times: Frozen<List<Time>>,
  pub readonly outline: Outline,
  // These are the real stacks, whichever tree is shown.
  pub readonly stacks: Frozen<List<Stack>>,
  // The other trees. None is built until it's asked for, since it can be far larger.
  hidden: Map<Form, Hidden> = Map(),
}
  // **Every number in a view is about the same samples,** in each of its trees.
  claim @samples == @stacks.value.sum(stack => stack.samples)
  claim times.are_times_of(@times.value, @stacks.value)
  claim is_outline_of(@outline, @stacks.value)
  claim every form, other in @hidden {
    is_outline_of(other.outline, @stacks.value) and other.outline.form() == form
  }

  // The way back from an inversion is to the same function.
  claim every form, other in @hidden {
    if other.led_to is some(place) and place.form.is_merged == form.is_merged {
      other.outline.selected_node().function == place.function
    }
  }

  claim every method { identical(@stacks, old @stacks) }

// A tree that isn't shown. If it was left by inverting, merging or unmerging, `led_to` is where
// that put the cursor.
data Hidden { outline: Outline, led_to: Place? }

data Place { form: Form, row: NodeId, function: FunctionId }

fn place_in(shown: Outline) -> Place {
  Place { form: shown.form(), row: shown.selected(), function: shown.selected_node().function }
}

spec fn is_outline_of(shown: Outline, stacks: [Stack]) -> Bool {
  match shown.merged {
    none => identical(shown.tree.stacks, stacks)
    some(merged) =>
      identical(shown.tree.stacks, merged.stacks) and merge.are_merged(merged.stacks, stacks)
  }
}

// There has to be at least one stack.
pub fn View.new(take stacks: List<Stack>, function_count: Size, form: Form) -> View {
  claim identical(result.stacks.value, old stacks)
  claim result.outline.form() == form

  View {
    samples: profile.count_samples(stacks),
    times: Frozen.of(times.measure(stacks, function_count)),
    outline: new_outline(stacks, function_count, form),
    stacks: Frozen.of(stacks),
  }
}

fn new_outline(stacks: [Stack], function_count: Size, form: Form) -> Outline {
  claim is_outline_of(result, stacks) and result.form() == form

  if not form.is_merged { return Outline.new(Tree.new(stacks, form.direction)) }
  merged = merge.stacks(stacks, function_count)
  shown = Tree.new(merged, form.direction)
  most_calls = merge.most_calls(shown, merged, stacks)
  Outline.new(shown, Frozen.of(Merged { stacks: merged, most_calls }))
}

pub fn View.selected_function(self) -> FunctionId { @outline.selected_node().function }

pub fn View.direction(self) -> Direction { @outline.tree.direction }

pub fn View.is_merged(self) -> Bool { @outline.form().is_merged }

// The stacks that one of its trees was made from. They're in the same order as the real ones.
fn View.stacks_of(self, shown: Outline) -> [Stack] {
  if shown.merged is some(merged) { merged.stacks } else { @stacks.value }
}

// The positions of the stacks that are in the selected row.
fn View.selected_stacks(self) -> List<Size> {
  claim result == @positions_in_branch()

  path = @outline.selected_path()
  var positions = List<Size>()
  for at, stack in @stacks_of(@outline) {
    invariant positions == tree.positions_in(@outline.tree.stacks[..at], @direction(), path)

    if @direction().begins_with(stack, path) { positions.push(at) }
  }

  positions
}

// Returns a row's total and own time. In an inverted tree, the rows under a function divide its own
// time among its callers, so they have no total.
pub fn View.row_times(self, id: NodeId) -> (Samples?, Samples) {
  spec path = @outline.tree.nodes[id].path
  spec shown = @outline.tree.stacks
  spec through = tree.samples_in(shown, @direction(), path)
  claim if @direction() is :top_down {
    result.0 == through and result.1 == tree.samples_ending_in(shown, :top_down, path)
  } else if path.size == 1 {
    result.0 == times.total_of(@stacks.value, path[0])
      and result.1 == times.own_of(@stacks.value, path[0])
  } else {
    result.0 is none and result.1 == through
  }

  node = @outline.tree.nodes[id]
  prove times.own_of(shown, path[0]) == times.own_of(@stacks.value, path[0]) by {
    if @is_merged() { merge.keeps_samples(shown, @stacks.value) }
  }

  match @direction() {
    :top_down => (node.samples, node.ending)
    :inverted if node.parent is none => (@times[node.function].total, node.samples)
    :inverted => (none, node.samples)
  }
}

pub fn View.apply(edit self, action: Action) { @outline.apply(action) }

pub fn View.is_trimmed(self) -> Bool { @outline.is_trimmed() }

// Returns false if it would have to trim every row away.
pub fn View.toggle_trimmed(edit self) -> Bool {
  if not @is_trimmed() { return @outline.trim() }
  @outline.set_trimmed(false)
  true
}

pub fn View.scroll_to_cursor(edit self, height: Size) {
  // The row that I was on is among those that are drawn.
  claim @outline.selected() == (old self).outline.selected()
  claim if height > 0 and @outline.shown_lines(height) returns drawn {
    drawn.has(:row(@outline.selected()))
  }

  @outline.scroll_to_cursor(height)
}

// Marks these rows as the hot path, and opens the last of them.
pub fn View.show_hot_path(edit self, steps: [NodeId]) {
  claim @outline.selected() == steps[steps.size - 1]

  @outline.hot = Frozen.of(Set.of(steps))
  @outline.select(steps[steps.size - 1])
  @outline.set_open(true)
}

pub fn View.clear_hot_path(edit self) {
  claim @is_unmarked()

  @outline.hot = Frozen.of(Set())
  for _, edit other in @hidden { other.outline.hot = Frozen.of(Set()) }
}

// Whether it has no hot path in any of its trees.
pub spec fn View.is_unmarked(self) -> Bool {
  @outline.hot.value.size == 0 and every _, other in @hidden { other.outline.hot.value.size == 0 }
}

// Turns the tree over, and stays on the same function. Doing it twice comes back to the same row.
pub fn View.invert(edit self) {
  // **Inverting keeps me on my function.**
  claim @selected_function() == (old self).selected_function()
  claim @direction() != (old self).direction() and @is_merged() == (old self).is_merged()
  claim @is_trimmed() == (old self).is_trimmed()
  claim @can_undo(old self)

  @change_form(Form { ..@outline.form(), direction: @direction().opposite() })
}

// Merges recursion, or undoes that. Doing it twice comes back to the same row.
pub fn View.toggle_merged(edit self) {
  // **It keeps me on my function whenever that has a row,** unless I'm going back.
  claim if (old self).way_back(@outline.form()) is none {
    if @outline.tree.has_function((old self).selected_function()) {
      @selected_function() == (old self).selected_function()
    } else {
      landing.is_nearest(
        @outline.tree.value,
        (old self).outline.selected_node().path,
        @selected_function(),
      )
    }
  }

  claim @direction() == (old self).direction() and @is_merged() != (old self).is_merged()
  claim @is_trimmed() == (old self).is_trimmed()
  claim @can_undo(old self)

  @change_form(Form { ..@outline.form(), is_merged: not @is_merged() })
}

// Shows a tree that differs from this one in its direction or in its merging. I go back to the row
// that I left there if that's how I came here, and otherwise land on a new one.
fn View.change_form(edit self, form: Form) {
  proved require (form.direction == @direction()) != (form.is_merged == @is_merged())

  var other = @outline_in(form)
  if @way_back(form) is none {
    if form.direction == @direction() {
      @land_merging(edit other)
    } else {
      @land_inverting(edit other)
    }
  }

  @switch_to(other, place_in(other))
}

fn View.land_inverting(self, edit other: Outline) {
  proved require is_outline_of(other, @stacks.value) and other.form().is_merged == @is_merged()

  other.select(@counterpart(other) else never)
  if other.tree.direction is :inverted { other.set_open(true) }
}

// Chooses one of the selected function's rows in the tree of the other direction.
fn View.counterpart(self, other: Outline) -> NodeId? {
  proved require is_outline_of(other, @stacks.value) and other.form().is_merged == @is_merged()

  // **Inverting always finds a row,** and it's one of my function's.
  claim result is some(row)
    and row < other.tree.nodes.size
    and other.tree.nodes[row].function == @selected_function()

  function = @selected_function()

  // A top row of an inverted tree has all of the function's own time, and leads to its callers.
  if other.tree.direction is :inverted and other.tree.find([function]) is some(top) { return top }

  proof both_directions_have_function(self, other)
  landing.row(other.tree.value, @stacks_of(other), function, @selected_stacks())
}

fn View.land_merging(self, edit other: Outline) {
  function = landing.nearest_function(other.tree.value, @outline.selected_path(), @times.size)
    else panic("merging keeps the functions at both ends of a stack")
  @land(edit other, function, @selected_stacks())

  // A new inverted tree is all folded, and would hide the callers that I was reading.
  if @direction() is :inverted and not @hidden.has(other.form()) {
    other.set_open(@outline.is_selected_open())
  }
}

// Selects one of the function's rows, given the positions of the stacks in the row that I left.
fn View.land(self, edit other: Outline, function: FunctionId, left: [Size]) {
  claim other.selected_node().function == function
  claim identical(other.tree, old other.tree) and identical(other.merged, old other.merged)

  row = landing.row(other.tree.value, @stacks_of(other), function, left)
  other.select(row else panic("the function has a row"))
}

// The row that I left in another tree, if the cursor is where leaving it led.
fn View.way_back(self, form: Form) -> NodeId? {
  other = try @hidden.get(form)
  if other.led_to == place_in(@outline) { other.outline.selected() } else { none }
}

// The row that I've just left is the way back from here, and if there was a way back from there,
// I've taken it.
pub spec fn View.can_undo(self, before: View) -> Bool {
  @way_back(before.outline.form()) == before.outline.selected()
    and if before.way_back(@outline.form()) is some(row) { @outline.selected() == row }
}

// One of the view's trees, as it was left, or else a new one.
fn View.outline_in(self, form: Form) -> Outline {
  claim is_outline_of(result, @stacks.value) and result.form() == form

  if form == @outline.form() { return @outline }
  if @hidden.get(form) is some(other) { return other.outline }
  new_outline(@stacks.value, @times.size, form)
}

// Shows this outline, trimmed if the one that it replaces is, and keeps that one if it's of another
// tree.
fn View.switch_to(edit self, take other: Outline, led_to: Place?) {
  proved require is_outline_of(other, @stacks.value)
  proved require if led_to is some(place) and place.form.is_merged == @is_merged() {
    place.function == @selected_function()
  }

  other.set_trimmed(@is_trimmed())
  @hidden[@outline.form()] = Hidden { outline: @outline, led_to }
  @hidden.swap_remove(other.form())
  @outline = other
}

// The program's state, and what the user can do to it. This module knows nothing about the screen.
import ./hot_path { Stop }
import ./profile { Profile, Samples }
import ./tree { NodeId }
import ./view { View }

pub data App {
  title: Text,
  names: Frozen<List<Text>>,
  view: View,
  // The views that have been zoomed from, the whole profile's first.
  wider: List<View> = [],
  // What the last key has to say for itself.
  notice: Text = "",
}

// The profile has to have some samples.
pub fn App.new(title: Str, loaded: Profile) -> App {
  App {
    title,
    names: Frozen.of(loaded.names),
    view: View.new(loaded.stacks, loaded.names.size, :top_down),
  }
}

pub fn App.selected_name(self) -> Str { @names[@view.selected_function()] }

pub fn App.all_samples(self) -> Samples { @wider.first()?.samples else @view.samples }

pub fn App.zoom_in(edit self) {
  if @view.is_filled_by_branch() {
    @notice = "This branch already fills the view."
    return
  }

  inner = @view.zoomed()
  @wider.push(replace(edit @view, inner))
}

pub fn App.zoom_out(edit self) {
  var outer = @wider.pop() else {
    @notice = "This is the whole profile."
    return
  }

  outer.return_from(@view)
  @view = outer
}

// Marks the hot path from this node, and selects its end with the reason for stopping in sight.
pub fn App.show_hot_path(edit self, start: NodeId) {
  path = hot_path.find(@view.outline.tree.value, start)
  @view.outline.hot = Frozen.of(Set.of(path.steps))
  @view.outline.select(path.landing())
  @view.outline.set_open(true)
  @notice = "Hot path: {explain(path.stop, @view.direction())}"
}

table explain(stop: Stop, direction: tree.Direction) -> Str {
  :own_time  | :top_down => "this function's own code is its largest cost."
  :own_time  | :inverted => "many of these samples have no caller."
  :spreads   | :top_down => "the time spreads out here. To go on, pick a call and press P."
  :spreads   | :inverted => "the callers spread out here. To go on, pick one and press P."
  :dwindles  | _         => "much of the time has branched off above. P goes on from here."
  :one_chain | _         => "from here, all of these samples have the same callers."
}

pub fn App.clear_marks(edit self) { @view.outline.hot = Frozen.of(Set()) }

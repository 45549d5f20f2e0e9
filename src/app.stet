// The program's state, and what the user can do to it. This module knows nothing about the screen.
import ./profile { Profile, Samples }
import ./view { View }

pub data App {
  title: Text,
  names: Frozen<List<Text>>,
  view: View,
  // The views that have been zoomed from, the whole profile's first.
  wider: List<View> = [],
  // What the last key has to say for itself.
  notice: Text = "",
}

// The profile has to have some samples.
pub fn App.new(title: Str, loaded: Profile) -> App {
  App {
    title,
    names: Frozen.of(loaded.names),
    view: View.new(loaded.stacks, loaded.names.size, :top_down),
  }
}

pub fn App.selected_name(self) -> Str { @names[@view.selected_function()] }

pub fn App.all_samples(self) -> Samples { @wider.first()?.samples else @view.samples }

pub fn App.zoom_in(edit self) {
  if @view.is_filled_by_branch() {
    @notice = "This branch already fills the view."
    return
  }

  inner = @view.zoomed()
  @wider.push(replace(edit @view, inner))
}

pub fn App.zoom_out(edit self) {
  var outer = @wider.pop() else {
    @notice = "This is the whole profile."
    return
  }

  outer.return_from(@view)
  @view = outer
}

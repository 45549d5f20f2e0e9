// The program's state, and what the user can do to it. This module knows nothing about the screen.
import ./profile { Profile }
import ./view { View }

pub data App { title: Text, names: Frozen<List<Text>>, view: View }

// The profile has to have some samples.
pub fn App.new(title: Str, loaded: Profile) -> App {
  App {
    title,
    names: Frozen.of(loaded.names),
    view: View.new(loaded.stacks, loaded.names.size, :top_down),
  }
}

pub fn App.selected_name(self) -> Str { @names[@view.selected_function()] }

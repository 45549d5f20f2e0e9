// The program's state, and what the user can do to it. This module draws nothing.
import ./hot_path { HotPath, Stop }
import ./outline { Form }
import ./profile { Profile, Samples }
import ./search { Move, Search }
import ./view { View }
import ./whole_name { WholeName }

pub data App {
  title: Text,
  names: Frozen<List<Text>>,
  view: View,
  // The views that have been zoomed from, the whole profile's first.
  wider: List<View> = [],
  search: Search,
  prompt: Prompt? = none,
  shows_help: Bool = false,
  whole_name: WholeName? = none,
  // What the last key has to say for itself.
  notice: Text = "",
}

// A search that's being typed, and what to go back to if it's canceled.
pub data Prompt { text: Text = "", view_before: View, search_before: Search }

// The profile has to have some samples.
pub fn App.new(title: Str, loaded: Profile) -> App {
  claim result.shows_all_of(loaded)

  App {
    title,
    names: Frozen.of(loaded.names),
    view: View.new(loaded.stacks, loaded.names.size, Form { direction: :top_down }),
    search: Search.new("", loaded.names),
  }
}

pub spec fn App.shows_all_of(self, loaded: Profile) -> Bool {
  identical(@view.stacks.value, loaded.stacks) and @names.value == loaded.names and @wider.size == 0
}

pub fn App.selected_name(self) -> Str { @names[@view.selected_function()] }

pub fn App.all_samples(self) -> Samples { @wider.first()?.samples else @view.samples }

// Whether a zoom has cut callers off the start of every stack.
pub fn App.hides_callers(self) -> Bool { @wider.any(outer => outer.zoom_cuts_callers()) }

pub fn App.zoom_in(edit self) {
  claim @view.is_on_function_of(old @view) and @view.is_merged() == (old @view).is_merged()
  claim (old @view).has_in_branch(@view.stacks.value)
  claim identical(
    @wider,
    if (old @view).is_filled_by_branch() { old @wider } else { old @wider + [old @view] },
  )

  if @view.is_filled_by_branch() {
    @notice = "This branch already fills the view."
    return
  }

  inner = @view.zoomed()
  @wider.push(replace(edit @view, inner))
}

pub fn App.zoom_out(edit self) {
  claim @view.is_on_function_of(old @view)
  claim if (old @wider).last() is some(outer) {
    identical(@view.stacks, outer.stacks)
      and identical(@wider, (old @wider)[..(old @wider).size - 1])
  } else {
    identical(@view, old @view) and @wider.is_empty()
  }

  var outer = @wider.pop() else {
    @notice = "This is the whole profile."
    return
  }

  outer.return_from(@view)
  if @view.is_merged() and not outer.is_merged() { @notice = "Unmerged, to stay on this function." }
  @view = outer
}

pub fn App.toggle_merged(edit self) {
  function = @view.selected_function()
  @view.toggle_merged()
  if @view.is_merged() and @view.selected_function() != function {
    @notice = "That function is merged into a recursion. Press r to go back."
  }
}

pub fn App.toggle_trimmed(edit self) {
  if not @view.toggle_trimmed() { @notice = "Every row is under 1%." }
}

pub fn App.show_hot_path(edit self) {
  claim @view.outline.selected() == hot_path.from_top((old @view).outline.tree.value).landing()

  @follow(hot_path.from_top(@view.outline.tree.value))
}

pub fn App.show_hot_path_from_here(edit self) {
  spec before = (old @view).outline
  claim @view.outline.selected() == hot_path.find(before.tree.value, before.selected()).landing()

  @follow(hot_path.find(@view.outline.tree.value, @view.outline.selected()))
}

// Marks the path, and selects its end with the reason for stopping in sight.
fn App.follow(edit self, path: HotPath) {
  claim @view.outline.selected() == path.landing()

  @view.show_hot_path(path.steps)
  @notice = "Hot path: {@explain(path.stop)}"
}

fn App.explain(self, stop: Stop) -> Text {
  match (stop, @view.direction()) {
    (:own_time, :top_down) => "this function's own code is its largest cost."
    (:own_time, :inverted) if @hides_callers() =>
      "no caller outweighs the calls from outside the zoom."
    (:own_time, :inverted) => "no caller outweighs the samples that have none."
    (:recursion(_), _) => "this function's own time adds up over its recursion."
    (:spreads, :top_down) => "the time spreads out here. To go on, pick a call and press P."
    (:spreads, :inverted) => "the callers spread out here. To go on, pick one and press P."
    (:tops_spread, _) => "the time spreads out among the top rows. Pick one and press P."
    (:dwindles, _) => "much of the time has branched off above. P goes on from here."
    (:one_chain, _) => "from here, all of these samples have the same callers."
    (:usual_chain, _) => "from here, nearly all of these samples have the same callers."
  }
}

pub fn App.clear_marks(edit self) {
  // No hot path is left in any view that I can come back to.
  claim @view.is_unmarked() and every outer in @wider { outer.is_unmarked() }

  @view.clear_hot_path()
  for edit outer in @wider { outer.clear_hot_path() }
  @search = Search.new("", @names.value)
}

pub fn App.start_search(edit self) {
  @prompt = Prompt { view_before: @view, search_before: @search }
  @search = Search.new("", @names.value)
}

// Shows the best match for what's been typed so far. It starts again from the earlier view, so the
// matches for half a word don't leave their branches open.
pub fn App.follow_prompt(edit self) {
  prompt = @prompt else return
  if prompt.text == @search.query { return }

  @view = prompt.view_before
  @search = Search.new(prompt.text, @names.value)
  if not prompt.text.is_empty() { @go_to_match(:first) }
}

pub fn App.accept_search(edit self) {
  if @search.query.is_empty() { return @cancel_search() }
  @prompt = none
  @go_to_match(:first)
}

pub fn App.cancel_search(edit self) {
  prompt = @prompt.take() else return
  @view = prompt.view_before
  @search = prompt.search_before
}

pub fn App.go_to_match(edit self, move: Move) {
  least = @view.outline.least_shown()
  if @search.query.is_empty() {
    @notice = "Press / to search."
  } else if @search.find(@view.outline.tree.value, move, least) is some(found) {
    @view.apply(:select(found.node))
    @notice = "Match {found.number.with_commas()} of {found.count.with_commas()}"
    if @prompt is none and found.count > 1 { @notice.add(". Press n for the next.") }
  } else if @view.is_trimmed() and @search.find(@view.outline.tree.value, move) is not none {
    @notice = "Only small rows match. Press t."
  } else if @search.has_any_of(@view.times.value) {
    @notice = "No match while merged. Press r."
  } else {
    @notice = if @wider.is_empty() { "No match" } else { "No match in this zoom" }
  }
}

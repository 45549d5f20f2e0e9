// What the screen shows, and what each key does.
import unicode
import extra/term_ui as ui
import extra/tui { Key, Style }
import ./app { App }
import ./figures
import ./help
import ./names
import ./profile { Samples }
import ./rows
import ./view { View }
import ./whole_name { WholeName }

const key_hints = "←→ fold  z zoom  u unzoom  i invert  p hot path  / search  ? help  q quit"

// This runs again after every key, so change the state only inside a handler. Scrolling and
// following the search prompt are exceptions, since doing those again changes nothing.
pub fn show(edit app: App) {
  ui.intercept_keys(_ => {
    app.notice.clear()
    false
  })

  // A short screen gives up everything else before it gives up the selected row.
  ui.with_size((width, height) => {
    if height >= 5 { title_bar(app, width) }
    ui.with_size((_, tree_height) => {
      page = rows.page_size(tree_height)
      if tree_has_keys(app) { handle_moves(edit app.view, page) }
      app.view.scroll_to_cursor(page)
      ui.canvas((edit frame) => rows.draw(edit frame, app))
    })

    if height >= 12 { details(app, width) }
    if app.prompt is not none { search_line(edit app) } else if height >= 2 { bottom_line(app) }
    if edit app.whole_name is some(name) and name.show(width, height) { app.whole_name = none }
  })

  if tree_has_keys(app) { handle_commands(edit app) }
  if app.shows_help and help.show() { app.shows_help = false }
}

fn tree_has_keys(app: App) -> Bool { app.prompt is none and app.whole_name is none }

fn handle_commands(edit app: App) {
  if is_typed('z') { app.zoom_in() }
  if is_either(:backspace, 'u') { app.zoom_out() }
  if is_typed('i') { app.view.invert() }
  if is_typed('r') { app.toggle_merged() }
  if is_typed('t') { app.toggle_trimmed() }
  if is_typed('p') { app.show_hot_path() }
  if is_typed('P') { app.show_hot_path_from_here() }
  if is_typed('/') { app.start_search() }
  if is_typed('n') { app.go_to_match(:next(app.view.outline.selected())) }
  if is_typed('N') { app.go_to_match(:previous(app.view.outline.selected())) }
  if ui.is_pressed(:escape) { app.clear_marks() }
  if is_typed('w') { app.whole_name = WholeName(app.selected_name()) }
  if is_typed('?') { app.shows_help = true }
  if is_typed('q') { ui.quit() }
}

fn is_typed(char: Char) -> Bool { ui.is_pressed(:char(char)) }

fn is_either(key: Key, char: Char) -> Bool { ui.is_pressed(key) or is_typed(char) }

fn handle_moves(edit view: View, page: Size) {
  if is_either(:up, 'k') { view.apply(:move_by(-1)) }
  if is_either(:down, 'j') { view.apply(:move_by(1)) }
  if is_either(:home, 'g') { view.apply(:move_by(-view.outline.lines.size())) }
  if is_either(:end, 'G') { view.apply(:move_by(view.outline.lines.size())) }
  if ui.is_pressed(:page_up) { view.apply(:move_by(-page)) }
  if ui.is_pressed(:page_down) { view.apply(:move_by(page)) }
  if is_either(:left, 'h') { view.apply(:step_out) }
  if is_either(:right, 'l') { view.apply(:step_in) }
  if is_either(:enter, ' ') { view.apply(:toggle) }
  if is_typed('e') { view.apply(:set_all_open(true)) }
  if is_typed('c') { view.apply(:set_all_open(false)) }
}

fn title_bar(app: App, width: Size) {
  direction = if app.view.direction() is :inverted { "Inverted" } else { "Top down" }
  merged = if app.view.is_merged() { ", merged" } else { "" }
  trimmed = if app.view.is_trimmed() { ", trimmed" } else { "" }
  var start = " {direction}{merged}{trimmed} · {count(app.view.samples)}", place = app.title
  if not app.wider.is_empty() {
    start.add(" ({figures.percent(app.view.samples, app.all_samples())} of all)")
    for outer in app.wider { place.add(" › {describe_zoom(app, outer, width)}") }
  }

  // The latest zoom matters most, so it's the start that's cut off.
  room = max(width - tui.display_width(start) - 3, 0)
  ui.label("{start} · {unicode.truncate_start(place, room)}", style: Style {
    color: :cyan,
    bold: true,
  })
}

// Names the branch that's selected in a view that has been zoomed from.
fn describe_zoom(app: App, outer: View, width: Size) -> Text {
  name = names.for_title(app.names[outer.selected_function()], width)
  path = outer.outline.selected_path()
  match outer.direction() {
    :top_down => name
    :inverted if path.size == 1 => "landed in {name}"
    :inverted => "landed in {names.for_title(app.names[path[0]], width)} from {name}"
  }
}

fn search_line(edit app: App) {
  ui.row(gap: 1, () => {
    ui.label(" Search:", style: Style { bold: true })
    edit prompt = app.prompt else return
    is_accepted = ui.text_input("search", edit prompt.text, placeholder: "part of a name")
    app.follow_prompt()
    ui.label(app.notice)
    if is_accepted { app.accept_search() }
    if ui.is_pressed(:escape) { app.cancel_search() }
  })
}

fn bottom_line(app: App) {
  if app.notice.is_empty() {
    ui.label(" {key_hints}", style: Style { dim: true })
  } else {
    ui.label(" {app.notice}", style: Style { bold: true })
  }
}

fn details(app: App, width: Size) {
  time = app.view.times[app.view.selected_function()]
  whole = app.view.samples
  ui.separator()
  name = tui.Run {
    text: " {names.for_label(app.selected_name(), width)}",
    style: Style { bold: true },
  }

  ui.styled_text(
    [name, tui.Run { text: ancestors(app, width), style: Style { dim: true } }],
    wraps: false,
  )
  ui.label(" This row    {describe_row(app, width)}")
  scope = if app.wider.is_empty() { "Everywhere" } else { "This zoom " }
  ui.label(" {scope}  total {share(time.total, whole)}, own {share(time.own, whole)}")
}

// The rows above the selected one, which may have scrolled out of sight, as far as there's room.
// The arrows point from caller to callee.
fn ancestors(app: App, width: Size) -> Text {
  arrow = if app.view.direction() is :inverted { "→" } else { "←" }
  path = app.view.outline.selected_path()
  var text = ""
  for function in reverse path[..path.size - 1] {
    if tui.display_width(text) > width { break }
    text.add(" {arrow} {names.for_label(app.names[function], width)}")
  }

  text
}

fn describe_row(app: App, width: Size) -> Text {
  node = app.view.outline.selected_node()
  samples = share(node.samples, app.view.samples)
  match app.view.direction() {
    :top_down => "total {samples}, own {share(node.ending, app.view.samples)}"
    :inverted if node.parent is none => "{samples} landed here"
    :inverted => {
      landed_in = names.for_label(app.names[app.view.outline.selected_path()[0]], width)
      "{samples} came this way and landed in {landed_in}"
    }
  }
}

fn count(samples: Samples) -> Text {
  "{samples.with_commas()} {if samples == 1 { "sample" } else { "samples" }}"
}

fn share(part: Samples, whole: Samples) -> Text {
  "{part.with_commas()} ({figures.percent(part, whole)})"
}

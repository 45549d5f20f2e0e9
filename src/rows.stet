// Draws the tree: a line of headings, each row with its two gauges and its function, and the lines
// for small rows.
import extra/tui { Color, Frame, Style }
import ./app { App }
import ./figures { percent_width }
import ./indent { Window }
import ./line { Line, SmallRows }
import ./names
import ./outline { Outline }
import ./profile { Samples }
import ./tree { NodeId }

const faint = Style { dim: true }
const hot = Style { color: :red, bold: true }

// The widths of a gauge's parts. A part that there's no room for has a width of 0.
type Gauge { count_width: Size, bar_width: Size }

fn Gauge.fitting(columns: Size, whole: Samples) -> Gauge? {
  if columns < 32 { return none }
  count_width = whole.with_commas().size + 1
  Gauge {
    count_width: if columns >= 86 + 2 * count_width { count_width } else { 0 },
    bar_width: if columns < 40 { 0 } else { min(columns / 11, 20) },
  }
}

fn Gauge.width(self) -> Size { @count_width + 1 + percent_width + 1 + @bar_width }

fn Gauge.draw(
  self,
  edit frame: Frame,
  place: (Int, Int),
  part: Samples,
  whole: Samples,
  color: Color,
  is_dim: Bool = false,
) {
  (column, row) = place
  count = if @count_width > 0 { part.with_commas().pad_start(@count_width) } else { "" }
  percent = figures.percent(part, whole).pad_start(percent_width)
  frame.put(column, row, "{count} {percent} ", Style { dim: is_dim or part == 0 })
  frame.append(figures.bar(part, whole, @bar_width), Style { color, dim: is_dim })
}

// Where things go on a screen of some size.
type Layout { gauge: Gauge?, tree_column: Size, window: Window }

// The marks for the hot path and for folding each take two columns.
const marks_width = 4

fn Layout.new(app: App, columns: Size, lines: [Line]) -> Layout {
  outline = app.view.outline
  gauge = Gauge.fitting(columns, app.view.samples)
  tree_column = 2 * (gauge?.width() else 0)
  selected = outline.selected_node().depth
  deepest = lines.map(line => line.depth(outline.tree.value)).max() else selected
  window = Window.around(selected, deepest, max(columns - tree_column - marks_width, 0))
  Layout { gauge, tree_column, window }
}

// How many of a frame's rows are left for the tree, once the headings have theirs.
pub fn page_size(height: Size) -> Size {
  if height >= 3 { height - 1 } else { height }
}

pub fn draw(edit frame: Frame, app: App) {
  page = page_size(frame.rows)
  lines = app.view.outline.shown_lines(page)
  layout = Layout.new(app, frame.columns, lines)
  if page < frame.rows { draw_headings(edit frame, app, layout) }

  for index, line in lines {
    row = frame.rows - page + index
    match line {
      :row(id) => {
        draw_times(edit frame, row, app, layout, id)
        draw_function(edit frame, row, app, layout, id)
      }
      :small_rows(small) => draw_small_rows(edit frame, row, app, layout, small)
    }
  }
}

fn draw_headings(edit frame: Frame, app: App, layout: Layout) {
  if layout.gauge is some(gauge) {
    for index, title in ["Total", "Own"] {
      heading = title.pad_start(gauge.width() - gauge.bar_width - 1)
      frame.put(index * gauge.width(), 0, heading, Style { bold: true })
    }
  }

  frame.put(layout.tree_column + 2, 0, "Function", Style { bold: true })
  var note = ""
  if app.view.direction() is :inverted { note.add(", then its callers") }
  if layout.window.first > 0 { note.add(", from depth {layout.window.first}") }
  append_fitted(edit frame, note, faint)
}

// Their samples go in the column that adds up.
fn draw_small_rows(edit frame: Frame, row: Int, app: App, layout: Layout, small: SmallRows) {
  if layout.gauge is some(gauge) {
    (column, color) = match app.view.direction() {
      :top_down => (0, Color.cyan)
      :inverted => (gauge.width(), Color.yellow)
    }

    gauge.draw(edit frame, (column, row), small.samples, app.view.samples, color, is_dim: true)
  }

  noun = if small.has_more { "more small row" } else { "small row" }
  frame.put(
    layout.tree_column + 2,
    row,
    guides(app.view.outline, :small_rows(small), layout.window),
    faint,
  )
  append_fitted(edit frame, "… {small.count.with_noun(noun)}", faint)
}

fn draw_times(edit frame: Frame, row: Int, app: App, layout: Layout, id: NodeId) {
  gauge = layout.gauge else return
  whole = app.view.samples
  (total, own) = app.view.row_times(id)
  if total is some(samples) { gauge.draw(edit frame, (0, row), samples, whole, :cyan) }
  gauge.draw(edit frame, (gauge.width(), row), own, whole, :yellow)
}

fn draw_function(edit frame: Frame, row: Int, app: App, layout: Layout, id: NodeId) {
  outline = app.view.outline
  node = outline.tree.nodes[id]
  is_hot = outline.hot.value.has(id)
  frame.put(layout.tree_column, row, if is_hot { "» " } else { "  " }, hot)
  frame.append(guides(outline, :row(id), layout.window), faint)

  is_selected = id == outline.selected()
  style = if is_hot {
    Style { ..hot, reverse: is_selected }
  } else {
    Style { reverse: is_selected, bold: is_selected }
  }

  if outline.tree.has_children(id) {
    frame.append(if outline.is_open[id] { "▾ " } else { "▸ " }, style)
  } else {
    frame.append("· ", Style { ..style, dim: not is_selected })
  }

  matched = Style { ..style, color: :green, underline: true }
  (name, note) = name_and_note(app, id, room(frame))

  // With `put`, a tab in the name is as wide as it was measured to be.
  (column, _) = frame.write_position()
  frame.put(column, row, name, if app.search.has(node.function) { matched } else { style })
  append_fitted(edit frame, note, Style { ..style, bold: false, dim: true })
  if is_selected { frame.append(" ".repeat(room(frame)), style) }
}

// A name gives way to its note, but not to fewer columns than this.
const least_name_width = 8

// A note begins with the mark of a row that calls were merged into. An inverted row's then gives
// its samples that have no caller in this view. No column has those, and without them the callers
// wouldn't add up.
fn name_and_note(app: App, id: NodeId, columns: Size) -> (Text, Text) {
  node = app.view.outline.tree.nodes[id]
  name = app.names[node.function]
  var note = app.view.outline.merged_calls(id).map(calls => " ↻{calls.with_commas()}") else ""
  if app.view.direction() is :inverted and 0 < node.ending < node.samples {
    count = node.ending.with_commas()
    whence = if app.hides_callers() { "from outside the zoom" } else { "with no caller" }
    in_words = "{note}  ({count} {whence})"
    name_width = tui.display_width(names.for_label(name, columns))
    if name_width + tui.display_width(in_words) <= columns { return (name, in_words) }
    note.add("  (+{count})")
  }

  width = max(columns - tui.display_width(note), min(least_name_width, columns))
  (names.shortened(name, width), note)
}

// The strokes that join a line to its ancestors. One outside the window gives its depth instead.
fn guides(outline: Outline, line: Line, window: Window) -> Text {
  shown = outline.tree.value
  depth = line.depth(shown)
  if depth < window.first { return "‹{depth} " }
  if depth > window.last {
    return "{depth}› ".pad_start(2 * (window.last - window.first) + 2)
  }

  var pieces = List<Str>(), at = line
  while pieces.size < depth - window.first and at.parent(shown) is some(parent) {
    pieces.push(guide(pieces.is_empty(), outline.is_last_under(parent, at)))
    at = :row(parent)
  }

  pieces.reverse()
  pieces.join("")
}

table guide(is_own_line: Bool, is_last_child: Bool) -> Str {
  true  | true  => "└─"
  true  | false => "├─"
  false | true  => "  "
  false | false => "│ "
}

fn append_fitted(edit frame: Frame, text: Str, style: Style) {
  frame.append(tui.truncate(text, room(frame)), style)
}

// The columns that are left on the row that's being written.
fn room(frame: Frame) -> Size { max(frame.columns - frame.write_position().0, 0) }

// Draws the tree: a line of headings, and for each row its two gauges and its function.
import extra/tui { Color, Frame, Style }
import ./app { App }
import ./figures { percent_width }
import ./profile { Samples }
import ./tree { NodeId, Tree }

const faint = Style { dim: true }

// The widths of a gauge's parts. A part that there's no room for has a width of 0.
type Gauge { count_width: Size, bar_width: Size }

fn Gauge.fitting(columns: Size, whole: Samples) -> Gauge {
  count_width = whole.with_commas().size + 1
  Gauge {
    count_width: if columns >= 86 + 2 * count_width { count_width } else { 0 },
    bar_width: if columns < 40 { 0 } else { min(columns / 11, 20) },
  }
}

fn Gauge.width(self) -> Size { @count_width + 1 + percent_width + 1 + @bar_width }

fn Gauge.draw(
  self,
  edit frame: Frame,
  place: (Int, Int),
  part: Samples,
  whole: Samples,
  color: Color,
) {
  (column, row) = place
  count = if @count_width > 0 { part.with_commas().pad_start(@count_width) } else { "" }
  percent = figures.percent(part, whole).pad_start(percent_width)
  frame.put(column, row, "{count} {percent} ", Style { dim: part == 0 })
  frame.append(figures.bar(part, whole, @bar_width), Style { color })
}

pub fn draw_headings(edit frame: Frame, app: App) {
  gauge = Gauge.fitting(frame.columns, app.view.samples)
  for index, title in ["Total", "Own"] {
    heading = title.pad_start(gauge.width() - gauge.bar_width - 1)
    frame.put(index * gauge.width(), 0, heading, Style { bold: true })
  }

  frame.put(2 * gauge.width() + 2, 0, "Function", Style { bold: true })
  append_fitted(
    edit frame,
    if app.view.direction() is :inverted { ", then its callers" } else { "" },
    faint,
  )
}

pub fn draw(edit frame: Frame, app: App) {
  outline = app.view.outline
  whole = app.view.samples
  gauge = Gauge.fitting(frame.columns, whole)
  tree_column = 2 * gauge.width()
  for row, id in outline.rows.value[outline.first_shown..].first_items(frame.rows) {
    (total, own) = app.view.row_times(id)
    if total is some(samples) { gauge.draw(edit frame, (0, row), samples, whole, :cyan) }
    gauge.draw(edit frame, (gauge.width(), row), own, whole, :yellow)
    draw_function(edit frame, (tree_column, row), app, id)
  }
}

fn draw_function(edit frame: Frame, place: (Int, Int), app: App, id: NodeId) {
  (column, row) = place
  outline = app.view.outline
  is_hot = outline.hot.value.has(id)
  frame.put(column, row, if is_hot { "» " } else { "  " }, Style { color: :red, bold: true })
  frame.append(guides(outline.tree.value, id), faint)

  is_selected = id == outline.selected()
  style = Style {
    color: if is_hot { :red } else { :usual },
    reverse: is_selected,
    bold: is_selected or is_hot,
  }

  if outline.tree.has_children(id) {
    frame.append(if outline.is_open[id] { "▾ " } else { "▸ " }, style)
  } else {
    frame.append("· ", Style { ..style, dim: not is_selected })
  }

  node = outline.tree.nodes[id]
  name_style = if app.search.has(node.function) {
    Style { ..style, color: :green, underline: true }
  } else {
    style
  }

  append_fitted(edit frame, app.names[node.function], name_style)

  // No column has these samples, and without them the callers wouldn't add up.
  if outline.tree.direction is :inverted and 0 < node.ending < node.samples {
    note = "  ({node.ending.with_commas()} with no caller)"
    append_fitted(edit frame, note, Style { ..style, bold: false, dim: true })
  }

  if is_selected { frame.append(" ".repeat(room(frame)), style) }
}

// The lines that join a row to its ancestors, two columns for each.
fn guides(shown: Tree, id: NodeId) -> Text {
  var pieces = List<Str>(), at = id
  while shown.nodes[at].parent is some(parent) {
    is_last = at + 1 == shown.children(parent).end
    pieces.push(guide(at == id, is_last))
    at = parent
  }

  pieces.reverse()
  pieces.join("")
}

table guide(is_own_row: Bool, is_last_child: Bool) -> Str {
  true  | true  => "└─"
  true  | false => "├─"
  false | true  => "  "
  false | false => "│ "
}

fn append_fitted(edit frame: Frame, text: Str, style: Style) {
  frame.append(tui.truncate(text, room(frame)), style)
}

// The columns that are left on the row that's being written.
fn room(frame: Frame) -> Size { max(frame.columns - frame.write_position().0, 0) }

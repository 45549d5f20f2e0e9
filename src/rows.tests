// Presses keys on generated profiles, and compares all that's drawn with the lines of the file.
import ./generated { Call }
import ./model { Model, has_path, samples_of }
import ./reader { Row, Screen }
import ./tree
import ./user { Typing, User }

// These are few enough for every row to fit on a `large` screen, at its true indentation.
type Calls = List<Call> where 1 <= it.size <= 9
const large = (120, 54)

// The keys that the model can follow. None of them leaves a search or a dialog open.
const followed: List<Typing> = [
  :down,
  :far_down,
  :up,
  :end,
  :step_in,
  :step_out,
  :expand,
  :collapse,
  :find_b,
  :escape,
  :hot_path,
  :invert,
  :merge,
  :trim,
  :zoom_in,
  :zoom_out,
]

type Key = Typing where followed.has(it)
type Keys = List<Key> where it.size <= 16

// Each name is a letter and then the suffix.
fn text_of(calls: [Call], suffix: Str = "") -> Text {
  model.text_of(generated.from_calls(calls)).replace(";", "{suffix};").replace(" ", "{suffix} ")
}

// What should be on the screen: the model's view, and what the keys have done to how it's drawn.
data Expected {
  model: Model,
  is_trimmed: Bool = false,
  searched_name: Text? = none,
  // The rows that were on the screen when `z` was last pressed, by how far it was zoomed in.
  rows_left: Map<Int, List<Row>> = Map(),
}

test "after any keys, every row and figure on the screen agrees with the file" (
  calls: Calls,
  keys: Keys,
) {
  set_time_limit(120s)
  check_keys(calls, keys + [:invert, :hot_path, :merge, :hot_path, :invert])
}

// With these, many rows are small, and some have exactly 1%.
type Uneven = List<(Call, Bool)> where 1 <= it.size <= 9

fn calls_of(uneven: [(Call, Bool)]) -> List<Call> {
  uneven.map(((call, is_light)) => Call {
    ..call,
    count: if is_light { call.count % 8 + 1 } else { 297 },
  })
}

test "in a trimmed view that has many small rows, every line and figure agrees with the file" (
  uneven: Uneven,
  keys: Keys,
) {
  set_time_limit(120s)
  last: List<Typing> = [:invert, :expand, :find_b, :merge, :down, :invert]

  // The last row is often small. Trimming moves off it, unless that's done in a zoom.
  check_keys(calls_of(uneven), [Typing.expand, :end, :trim] + keys + last)
  check_keys(calls_of(uneven), [Typing.expand, :end, :zoom_in, :trim, :zoom_out] + keys + last)
}

test "trimming doesn't change where an inversion, a merge, a zoom or the hot path lands" (
  uneven: Uneven,
  keys: Keys,
) {
  set_time_limit(120s)
  var user = User(text_of(calls_of(uneven)), large)
  _ = user.reads("t")
  for key in keys + [:end, :invert, :merge, :zoom_out, :invert] {
    var untrimmed = User.of(user.app, large)
    if untrimmed.app.view.is_trimmed() { _ = untrimmed.reads("t") }
    seen = user.reads(key.keys)
    if key is :invert | :merge | :zoom_in | :zoom_out | :hot_path {
      expected = untrimmed.reads(key.keys)
      expect seen.selected().path == expected.selected().path and seen.bottom == expected.bottom
    }
  }
}

fn check_keys(calls: [Call], keys: [Typing]) {
  var user = User(text_of(calls), large)
  var expected = Expected { model: Model { stacks: generated.from_calls(calls) } }
  var seen = user.reads("")
  expected.check(seen)
  for key in keys {
    before = replace(edit seen, user.reads(key.keys))
    expected.follow(key, before, seen)
    expected.check(seen)
    if key is :invert | :zoom_in | :zoom_out {
      expect seen.selected().name() == before.selected().name()
    }
  }
}

type Columns = Int where 32 <= it <= 250
type Height = Int where 12 <= it <= 30

test "a resize shows a run of the same rows, with the same figures, around the selected one" (
  calls: Calls,
  keys: Keys,
  columns: Columns,
  height: Height,
) {
  set_time_limit(120s)
  var user = User(text_of(calls), large)
  for key in keys { _ = user.reads(key.keys) }
  full = user.reads("")
  user.resize((columns, height))
  small = user.reads("")

  // The title, the headings, the details and the bottom line take 7 rows between them.
  expect small.rows.size == min(full.rows.size, height - 7)
  first = full.position() - small.position()

  // A last line that stands for the rest has no like on the full screen. The test of a low screen
  // checks that one.
  has_more = small_lines_after(full).size >= small.rows.size
  for at, row in small.rows[..small.rows.size - if has_more { 1 } else { 0 }] {
    was = full.rows[first + at]
    expect row.name() == was.name() and row.mark == was.mark
    for (now, then) in [(row.total, was.total), (row.own, was.own)] {
      expect now.percent == then.percent and (now.count == then.count or now.count.is_empty())
      expect now.eighths <= 8 * small.bar_width
    }
  }
}

// A level of a deep stack, and the calls that branch off there.
data Level { small_calls: SmallCalls, has_large_call: Bool }
type SmallCalls = Int where 0 <= it <= 3
type Levels = List<Level> where it.size <= 6
type LowHeight = Int where 12 <= it <= 18

// The last levels each have small calls alone, so that their lines come one after another.
fn deep_profile(levels: [Level], last_levels: Size, direction: tree.Direction) -> Text {
  var stack: List<Text> = ["f"], lines = List<(List<Text>, Int)>()
  for level in levels + List.filled(last_levels, Level { small_calls: 1, has_large_call: false }) {
    for call in 0..level.small_calls { lines.push((stack + ["s{call}"], stack.size + call)) }
    if level.has_large_call { lines.push((stack + ["large"], 500)) }
    stack.push("f")
  }

  lines.push((stack, 10_000))
  lines
    .map(((names, count)) => {
      "{(if direction is :inverted { names.reversed() } else { names }).join(";")} {count}\n"
    })
    .join("")
}

// The lines for small rows that directly follow the selected row.
fn small_lines_after(seen: Screen) -> [Row] {
  next = seen.rows[seen.position() + 1..]
  next[..next.find_where(row => not row.is_small_rows()) else next.size]
}

// The count and the samples of each of those.
fn small_figures_after(seen: Screen, is_inverted: Bool) -> List<(Int, Int)> {
  small_lines_after(seen).map(row => {
    (row.name().to_int() else panic("it has no count"), row.samples(is_inverted))
  })
}

type LastLevels = Int where 0 <= it <= 8

// No move reaches these lines, so this is the only way to be sure of seeing them.
test "on a low screen, every small row and sample that follows the selected row is in sight" (
  levels: Levels,
  last_levels: LastLevels,
  direction: tree.Direction,
  height: LowHeight,
) {
  set_time_limit(120s)
  text = deep_profile(levels, last_levels, direction)
  var tall = User(text, large), low = User(text, (large.0, height))
  is_inverted = direction is :inverted
  for keys in [if is_inverted { "iget" } else { "et" }, "G", "k", "k", "k", "k", "k", "k", "j"] {
    (whole, seen) = (tall.reads(keys), low.reads(keys))
    wanted = small_figures_after(whole, is_inverted)
    lines = small_figures_after(seen, is_inverted)
    expect lines.sum(line => line.0) == wanted.sum(line => line.0)
    expect lines.sum(line => line.1) == wanted.sum(line => line.1)

    // Lines are only put together if they have to be, and then it's the last one that says so.
    if wanted.size < seen.rows.size {
      expect lines == wanted and seen.rows.all(row => row.note != "more small rows")
    } else {
      last = seen.rows.size - 1
      expect lines.size == last and lines[..last - 1] == wanted[..last - 1]
      expect seen.rows.find_where(row => row.note == "more small rows") == last
      expect seen.rows[last].is_dim
    }
  }
}

type Length = Int where 0 <= it <= 120
type UsualColumns = Int where 80 <= it <= 160

test "however long the names are, every row has the same figures" (
  calls: Calls,
  keys: Keys,
  length: Length,
  columns: UsualColumns,
) {
  set_time_limit(120s)
  var short = User(text_of(calls), large), long = User(text_of(calls, "_".repeat(length)), large)
  short.resize((columns, large.1))
  long.resize((columns, large.1))
  for key in keys + [:invert, :expand, :merge, :expand, :invert, :expand, :merge, :expand] {
    expect figures_of(long.reads(key.keys)) == figures_of(short.reads(key.keys))
  }
}

test "a name is whole, or fills its row with about as much of its end as of its start" (
  calls: Calls,
  keys: Keys,
  length: Length,
  columns: UsualColumns,
  has_wide_characters: Bool,
) {
  set_time_limit(120s)
  suffix =
    List.filled_by(length / 2, n => "{if has_wide_characters { "界" } else { "." }}{n}").join("")
  var user = User(text_of(calls, suffix), large)
  user.resize((columns, large.1))
  for key in keys + [:invert, :expand, :merge, :expand] {
    for row in user.reads(key.keys).rows.filter(row => not row.is_small_rows()) {
      name = row.name()[..1] + suffix
      (start, some(end)) = row.name().cut_text("…") else {
        expect row.name() == name
        continue
      }

      expect name.starts_with(start) and name.ends_with(end)

      // A wide character that doesn't fit can leave a column unused on either side.
      slack = if has_wide_characters { 2 } else { 0 }
      expect (tui.display_width(start) - tui.display_width(end)).abs() <= max(slack, 1)
      expect columns - row.width <= slack
      expect row.width - tui.display_width(row.name()) + tui.display_width(name) > columns
    }
  }
}

// Each row's first letter, its gauges, and the digits that follow its name.
fn figures_of(seen: Screen) -> List<(u8, reader.Gauge, reader.Gauge, List<u8>)> {
  seen.rows.map(
    row => (row.name()[0], row.total, row.own, row.note.bytes.filter(b => b.is_digit()))
  )
}

fn Expected.follow(edit self, key: Typing, before: Screen, after: Screen) {
  selected = after.selected().path
  match key {
    :invert => @model.invert()
    :merge => @model.toggle_merged()
    :trim => @follow_trim(before, after)
    :down => {
      next = before.rows[before.position() + 1..].first_where(row => not row.is_small_rows())
      expect selected == (next else before.selected()).path
    }
    :up => {
      next = before.rows[..before.position()].last_where(row => not row.is_small_rows())
      expect selected == (next else before.selected()).path
    }
    :find_b => {
      @searched_name = "b"
      if @is_trimmed { @check_trimmed_search(after) }
    }
    :escape => @searched_name = none
    :zoom_in => {
      @rows_left[@model.wider.size] = before.rows
      @model.zoom_in(before.selected().path)
    }
    :zoom_out => @follow_zoom_out(before, after)
    :hot_path => {
      expect after.rows.all(row => row.is_hot == selected.starts_with(row.path))
      if @model.is_inverted { @check_inverted_stop(selected, after.bottom) }
    }
    else => {}
  }
}

fn Expected.follow_zoom_out(edit self, before: Screen, after: Screen) {
  outer = @model.wider.last() else return
  selected = @model.zoom_out(before.selected().path)
  expect after.selected().path == selected

  // The folds are as they were, apart from those on the way to the selected row.
  if outer.was_inverted != @model.is_inverted or outer.was_merged != @model.is_merged { return }
  for row in @rows_left.get(@model.wider.size) else panic("z was pressed in this view") {
    if selected.starts_with(row.path) or row.is_small_rows() { continue }
    if @is_hidden(row.path, selected) { continue }
    expect after.rows.any(now => now.path == row.path and now.mark == row.mark)
  }
}

fn Expected.follow_trim(edit self, before: Screen, after: Screen) {
  has_large_row = before.rows.any(row => not @is_small(row.path))
  if @is_trimmed or not has_large_row {
    expect after.selected().path == before.selected().path
    expect (after.bottom == "Every row is under 1%.") == not @is_trimmed
    @is_trimmed = false
  } else {
    nearest = before.rows[..=before.position()].last_where(row => not @is_small(row.path))
    expect nearest?.path == after.selected().path
    @is_trimmed = true
  }
}

fn Expected.check_trimmed_search(self, seen: Screen) {
  rows = @model.rows_of("b")
  count = rows.count(path => not @is_small(path))
  expect (seen.bottom == "Only small rows match. Press t.") == (count == 0 and rows.size > 0)
  if count > 0 {
    expect seen.bottom.cut('.').0 == "Match 1 of {count}" and not @is_small(seen.selected().path)
  }
}

fn Expected.is_small(self, path: [Text]) -> Bool { 100 * @model.through(path) < @model.whole() }

fn Expected.is_hidden(self, path: [Text], selected: [Text]) -> Bool {
  @is_trimmed and @is_small(path) and not selected.starts_with(path)
}

// The rows directly under this one, whether or not they're hidden.
fn Expected.children(self, above: [Text]) -> List<List<Text>> {
  model.rows_under(@model.shown(), above, @model.is_inverted, _ => false)
}

// The paths of the lines under this row, as the reader gives them.
fn Expected.lines_under(self, above: [Text], seen: Screen) -> List<List<Text>> {
  var lines = List<List<Text>>(), hidden = 0
  for path in @children(above) {
    if @is_hidden(path, seen.selected().path) {
      hidden += 1
      continue
    }

    lines.push(path)
    if seen.rows.any(row => row.path == path and row.mark == '▾') {
      lines.append(@lines_under(path, seen))
    }
  }

  if hidden > 0 { lines.push(above + ["{hidden}"]) }
  lines
}

fn Expected.check_small_rows(self, row: Row, seen: Screen) {
  above = row.path[..row.path.size - 1]
  hidden = @children(above).filter(path => @is_hidden(path, seen.selected().path))
  samples = @gauge(hidden.sum(path => @model.through(path)), seen.bar_width)
  expect (row.total, row.own)
    == if @model.is_inverted { (reader.Gauge {}, samples) } else { (samples, reader.Gauge {}) }
  expect row.note == if hidden.size == 1 { "small row" } else { "small rows" }
  expect row.is_dim and not row.is_selected and not row.is_hot and row.green == ""
}

// The counts that are drawn under each open row add up to it, and so do the top rows to the view.
fn Expected.check_sums(self, seen: Screen) {
  expect seen.samples_under([], @model.is_inverted) == @model.whole()
  for row in seen.rows.filter(row => row.mark == '▾') {
    expect seen.samples_under(row.path, @model.is_inverted) + @model.ending(row.path)
      == row.samples(@model.is_inverted)
  }
}

fn Expected.check(self, seen: Screen) {
  expect seen.rows.map(row => row.path) == @lines_under([], seen)
  for row in seen.rows {
    if row.is_small_rows() { @check_small_rows(row, seen) } else { @check_row(row, seen.bar_width) }
  }

  @check_sums(seen)
  @check_title(seen.title)
  @check_details(seen.selected(), seen.details)
}

fn Expected.check_row(self, row: Row, bar_width: Int) {
  (through, ending) = (@model.through(row.path), @model.ending(row.path))
  (total, own) = @model.columns(row.path)
  marked = if @searched_name == row.name() { row.name() } else { "" }
  expect row.green == marked and row.underlined == marked
  expect row.total == (total.map(samples => @gauge(samples, bar_width)) else reader.Gauge {})
  expect row.own == @gauge(own, bar_width)
  expect (row.mark == '·') == (ending == through)
  callers = if not (@model.is_inverted and 0 < ending < through) {
    ""
  } else if @uncalled(row.path) == ending {
    "({ending.with_commas()} with no caller)"
  } else {
    "({ending.with_commas()} from outside the zoom)"
  }

  expect row.note == "{@merge_mark(row.path)}  {callers}".trim()
}

fn Expected.merge_mark(self, path: [Text]) -> Text {
  if not @model.is_merged { return "" }
  inside = @model.stacks_in(path)
  kept = inside.flat_map(stack => stack.kept().filter(call => call.name == path[path.size - 1]))
  most = kept.map(call => call.calls).max() else panic("a row has no stacks")
  if most > 1 { "↻{most}" } else { "" }
}

// The samples of an inverted row that have no caller in the file, whatever has been zoomed into.
fn Expected.uncalled(self, path: [Text]) -> Int {
  samples_of(@model.shown(), stack => stack.names.reversed() == path and not stack.has_lost_callers)
}

// Whatever the bottom line says of the row's callers has to be so.
fn Expected.check_inverted_stop(self, path: [Text], said: Str) {
  callers = generated.Name.all.map(name => @model.through(path + [name.name]))
  (uncalled, ending) = (@uncalled(path), @model.ending(path))
  stacks = @model.shown().filter(stack => has_path(stack, path, true))
  expect match said.trim_prefix("Hot path: ") {
    "no caller outweighs the samples that have none." => callers.all(caller => caller <= uncalled)
    "no caller outweighs the calls from outside the zoom." =>
      callers.all(caller => caller <= ending - uncalled)
    "the callers spread out here. To go on, pick one and press P." =>
      callers.all(caller => 2 * caller <= @model.through(path))
    "much of the time has branched off above. P goes on from here." =>
      4 * @model.through(path) <= 3 * @model.through(path[..1])
    "from here, all of these samples have the same callers." =>
      stacks.all(stack => stack.names == stacks[0].names)
    "from here, nearly all of these samples have the same callers." => stacks.any(usual => {
      alike = samples_of(stacks, stack => stack.names == usual.names)
      95 * @model.through(path) <= 100 * alike < 100 * @model.through(path)
    })
    else => false
  }
}

fn Expected.check_title(self, title: Str) {
  direction = if @model.is_inverted { "Inverted" } else { "Top down" }
  merged = if @model.is_merged { ", merged" } else { "" }
  trimmed = if @is_trimmed { ", trimmed" } else { "" }
  samples = "{@model.whole().with_commas()} sample{if @model.whole() == 1 { "" } else { "s" }}"
  of_all = match @model.wider.first() {
    some(widest) => " ({percent(@model.whole(), samples_of(widest.stacks, _ => true))} of all)"
    none => ""
  }

  expect title.starts_with("{direction}{merged}{trimmed} · {samples}{of_all} · ")
}

fn Expected.check_details(self, row: Row, details: [Text]) {
  through = @share(@model.through(row.path))
  this_row = if not @model.is_inverted {
    "total {through}, own {@share(@model.ending(row.path))}"
  } else if row.path.size == 1 {
    "{through} landed here"
  } else {
    "{through} came this way and landed in {row.path[0]}"
  }

  scope = if @model.wider.is_empty() { "Everywhere" } else { "This zoom " }
  own = @model.own(row.name())
  expect details == [
    row.path.reversed().join(if @model.is_inverted { " → " } else { " ← " }),
    "This row    {this_row}",
    "{scope}  total {@share(@model.total(row.name()))}, own {@share(own)}",
  ]
}

fn Expected.share(self, part: Int) -> Text {
  "{part.with_commas()} ({percent(part, @model.whole())})"
}

fn Expected.gauge(self, part: Int, bar_width: Int) -> reader.Gauge {
  reader.Gauge {
    count: part.with_commas(),
    percent: percent(part, @model.whole()),
    eighths: if part == 0 { 0 } else { max(nearest(8 * bar_width * part, @model.whole()), 1) },
  }
}

fn percent(part: Int, whole: Int) -> Text {
  match nearest(1000 * part, whole) {
    0 if part > 0 => "<0.1%"
    1000 if part < whole => ">99.9%"
    tenths => "{(F64(tenths) / 10.0).to_fixed(1)}%"
  }
}

fn nearest(numerator: Int, denominator: Int) -> Int {
  (2 * numerator + denominator) / (2 * denominator)
}

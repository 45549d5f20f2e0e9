// Reads the tree off a screen, as a person would. It finds the columns by their headings, and knows
// nothing of the program's state.
import extra/tui { Frame }

// A part that isn't drawn is empty, or 0.
pub data Gauge { count: Text = "", percent: Text = "", eighths: Int = 0 }

// A line for small rows is read as a row whose mark is `…`, and whose name is their count.
pub data Row {
  // These come from the indentation, so they're only whole if no row is out of sight.
  path: List<Text>,
  mark: Char,
  note: Text,
  total: Gauge,
  own: Gauge,
  is_hot: Bool,
  is_selected: Bool,
  // Whether all of its line is dim.
  is_dim: Bool,
  // The parts of its text that have each of a search's marks.
  green: Text,
  underlined: Text,
  // The columns up to the end of its text.
  width: Int,
}

pub data Screen { title: Text, rows: List<Row>, details: List<Text>, bottom: Text, bar_width: Int }

pub fn Row.name(self) -> Str { @path[@path.size - 1] }

// Its path and its note, and then its Total and Own, as in `main;f ↻2 (100|88)`.
pub fn Row.describe(self) -> Text {
  label = "{@path.join(";")} {@note}"
  "{label.trim()} ({@total.figure()}|{@own.figure()})"
}

// The count if the screen has room for one, and otherwise the percentage.
fn Gauge.figure(self) -> Str {
  if @count.is_empty() { @percent } else { @count }
}

pub fn Row.percents(self) -> (Text, Text) { (@total.percent, @own.percent) }

pub fn Row.is_small_rows(self) -> Bool { @mark == '…' }

// Its count in the column that adds up.
pub fn Row.samples(self, is_inverted: Bool) -> Int {
  count = if is_inverted { @own.count } else { @total.count }
  count.replace(",", "").to_int() else panic("a row has no count")
}

// The samples of the lines that are directly under this row.
pub fn Screen.samples_under(self, above: [Text], is_inverted: Bool) -> Int {
  under = @rows.filter(row => row.path[..row.path.size - 1] == above)
  under.sum(row => row.samples(is_inverted))
}

// Which of the rows is selected.
pub fn Screen.position(self) -> Int {
  expect @rows.count(row => row.is_selected) == 1
  @rows.find_where(row => row.is_selected) else panic("no row is selected")
}

pub fn Screen.selected(self) -> Row { @rows[@position()] }

// The screen has to be large enough for its gauges and details, and names can't have spaces.
pub fn read(frame: Frame) -> Screen {
  text = frame.text()
  (lines, runs) = (text.lines(), frame.runs())
  tree_column = column_of(lines[1], "Function") - 2
  gauge_width = tree_column / 2
  rule = lines.find_where(line => line.starts_with("──")) else panic("it has no details")

  var rows = List<Row>(), path = List<Text>()
  for at in 2..rule {
    if lines[at].is_blank() { continue }
    cells = lines[at].char_list()
    mark = cells.find_where(cell => cell is '▾' | '▸' | '·' | '…') else panic("a row has no mark")
    label = text_of(cells[mark + 2..])
    (name, note) = label.cut(' ')
    path.truncate((mark - tree_column - 2) / 2)
    path.push(name)
    rows.push(Row {
      path,
      mark: cells[mark],
      note: (note else "").trim(),
      total: read_gauge(cells[..gauge_width]),
      own: read_gauge(cells[gauge_width..tree_column]),
      is_hot: cells[tree_column] == '»',
      is_selected: runs[at].any(run => run.style.reverse),
      is_dim: text_where(runs[at], style => not style.dim).is_blank(),
      green: text_where(runs[at], style => style.color is :green),
      underlined: text_where(runs[at], style => style.underline),
      width: tui.display_width(lines[at]),
    })
  }

  Screen {
    title: lines[0].trim(),
    rows,
    details: lines[rule + 1..rule + 4].map(line => Text(line.trim())),
    bottom: lines[rule + 4].trim(),
    bar_width: gauge_width - column_of(lines[1], "Total") - "Total ".size,
  }
}

fn column_of(headings: Str, title: Str) -> Int {
  headings.find_bytes(title) else panic("there's no {title} in {headings}")
}

fn text_where(runs: [tui.Run], is_wanted: fn(tui.Style) -> Bool) -> Text {
  runs.filter(run => is_wanted(run.style)).map(run => run.text).join("")
}

fn text_of(cells: [Char]) -> Text { cells.map(cell => "{cell}").join("") }

const blocks = ['▏', '▎', '▍', '▌', '▋', '▊', '▉', '█']

fn read_gauge(cells: [Char]) -> Gauge {
  eighths = cells.sum(cell => blocks.find(cell).map(at => at + 1) else 0)
  figures = text_of(cells.filter(cell => not blocks.has(cell)))
  match figures.words().list() {
    [] => Gauge { eighths }
    [percent] => Gauge { percent, eighths }
    [count, percent] => Gauge { count, percent, eighths }
    else => panic("a gauge has too many figures: {figures}")
  }
}

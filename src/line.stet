// What each line of an outline shows: a row, or some small rows that have been trimmed away.
import ./profile { Samples }
import ./tree { NodeId, Tree }

pub type Line = row(NodeId) | small_rows(SmallRows)

// The rows that have given way to one line, which can't be selected.
pub data SmallRows {
  // The row that the line hangs from, unless it's among the top rows.
  parent: NodeId?,
  count: Size,
  samples: Samples,
  // Whether it also counts the rows of the lines after it, which don't fit on the screen.
  has_more: Bool = false,
}

pub fn Line.parent(self, shown: Tree) -> NodeId? {
  match self {
    :row(id) => shown.nodes[id].parent
    :small_rows(small) => small.parent
  }
}

pub fn Line.depth(self, shown: Tree) -> Size {
  if @parent(shown) is some(parent) { shown.nodes[parent].depth + 1 } else { 0 }
}

// A list of lines. A tree can have millions, and a List<Line> would take twice as long to fill or
// more. So a row is kept as just its id, and `small[n]` as -1 - n.
pub type Lines {
  codes: List<Int> = [],
  small: List<SmallRows> = [],
  // What those stand for. Only proofs read it.
  pub readonly list: ProofOnly<List<Line>> = proof_only([]),
}
  claim @list.size == @codes.size and every at, code in @codes {
    match @list[at] {
      :row(id) => code == id
      :small_rows(rows) => -@small.size <= code < 0 and @small[-1 - code] == rows
    }
  }

pub fn Lines.new() -> Lines { Lines {} }

pub fn Lines.size(self) -> Size { @codes.size }

pub fn Lines.push(edit self, line: Line) {
  claim @list == old @list + [line]

  match line {
    :row(id) => @codes.push(id)
    :small_rows(rows) => {
      @codes.push(-1 - @small.size)
      @small.push(rows)
    }
  }

  @list = proof_only(@list + [line])
}

pub fn Lines.at(self, position: Size) -> Line {
  claim position < @list.size and result == @list[position]

  code = @codes[position]
  if code >= 0 { :row(code) } else { :small_rows(@small[-1 - code]) }
}

// The position of the first row, from `start` on, that passes the test.
pub fn Lines.find_row(self, start: Size, is_wanted: fn(NodeId) -> Bool) -> Size? {
  start + (try @codes[start..].find_where(code => code >= 0 and is_wanted(code)))
}

// The position of the last row, up to and including `end`, that passes the test.
pub fn Lines.find_last_row(self, end: Size, is_wanted: fn(NodeId) -> Bool) -> Size? {
  @codes[..=end].find_last_where(code => code >= 0 and is_wanted(code))
}

// One line that stands for all the lines for small rows from `start` up to `end`, at the depth of
// the first.
pub fn Lines.sum_up(self, start: Size, end: Size) -> Line {
  all = @codes[start..end].map(code => @small[-1 - code])
  :small_rows(SmallRows {
    parent: all[0].parent,
    count: all.sum(rows => rows.count),
    samples: all.sum(rows => rows.samples),
    has_more: true,
  })
}

// Trims away the small rows, which have less than 1% of a view's samples.
import ./profile { Samples }
import ./tree { NodeId, Span, Tree }

// The fewest samples that a row of this tree can have without being small.
pub fn least_samples(shown: Tree) -> Samples { shown.samples().ceil_div(100) }

// The siblings that have given way to one line. Among the rows, `first` stands for them all.
pub data SmallRows { first: NodeId, count: Size, samples: Samples }

// What has been trimmed from a tree, by the row that it was under.
pub type Trimmed { pub readonly least: Samples, small: Map<NodeId?, SmallRows> = Map() }

pub fn Trimmed.under(self, parent: NodeId?) -> SmallRows? { @small.get(parent) }

// The small rows that this node stands for, unless it has a row of its own.
pub fn Trimmed.at(self, shown: Tree, id: NodeId) -> SmallRows? {
  small = try @under(shown.nodes[id].parent)
  if small.first == id { small } else { none }
}

// Returns the rows in the order of the screen, with one for each line of small rows. The selected
// row and those that it hangs from are never trimmed away, since it has to be on the screen.
pub fn rows(shown: Tree, is_open: [Bool], selected: NodeId) -> (List<NodeId>, Trimmed) {
  var trimmed = Trimmed { least: least_samples(shown) }
  kept = small_ancestry(shown, selected, trimmed.least)
  var lines = List<NodeId>(), pending = trimmed.cut(shown, none, kept).reversed()
  while pending.pop() is some(id) {
    lines.push(id)
    if is_open[id] and trimmed.at(shown, id) is none {
      pending.append(trimmed.cut(shown, id, kept).reversed())
    }
  }

  (lines, trimmed)
}

// Those that are small, of this row and the rows that it hangs from.
fn small_ancestry(shown: Tree, id: NodeId, least: Samples) -> Set<NodeId> {
  var found = Set<NodeId>(), next: NodeId? = id
  while next is some(at) and shown.nodes[at].samples < least {
    found.add(at)
    next = shown.nodes[at].parent
  }

  found
}

// Trims the rows directly under a parent, or else the top rows, and returns their lines.
fn Trimmed.cut(edit self, shown: Tree, parent: NodeId?, kept: Set<NodeId>) -> List<NodeId> {
  siblings: Span = if parent is some(id) { shown.children(id) } else { shown.tops() }
  var lines = List<NodeId>(), small: SmallRows? = none
  for id in siblings.start..siblings.end {
    samples = shown.nodes[id].samples
    if samples >= @least or kept.has(id) {
      lines.push(id)
    } else if edit small is some(others) {
      others.count += 1
      others.samples += samples
    } else {
      small = SmallRows { first: id, count: 1, samples }
    }
  }

  if small is some(hidden) {
    @small[parent] = hidden
    lines.push(hidden.first)
  }

  lines
}

// A stack can be far deeper than a screen is wide. So only a window of depths is indented, and that
// window follows the selected row.

// The depths from `first` to `last` are shown by indentation, of two columns for each.
pub data Window { first: Size, last: Size } where first <= last

// `deepest` is the greatest depth on the screen.
pub fn Window.around(selected: Size, deepest: Size, columns: Size) -> Window {
  claim result.first <= selected <= result.last

  // Half of the width is always left for names.
  claim 2 * (result.last - result.first) <= columns / 2

  levels = columns / 4
  wanted = max(selected, min(selected + levels / 4, deepest))

  // It moves by half a window at a time, so that the tree doesn't slide with every key.
  first = max(wanted - levels, 0).round_up(max(levels / 2, 1))
  Window { first, last: first + levels }
}

expect Window.around(12, 12, 48) == Window { first: 0, last: 12 }
expect Window.around(3, 500, 48) == Window { first: 0, last: 12 }
expect Window.around(each(10..=15), 500, 48) == Window { first: 6, last: 18 }
expect Window.around(7, 9, 0) == Window { first: 7, last: 7 }

# Notes

## Open questions
None.

## Rules that must always hold
1. **The numbers add up.** In every view, each sample is in exactly one top row, and a row's samples
   are those that end there plus those of the lines under it, including a line for small rows.
   Merging changes no function's total or own time, and trimming changes no row's figures.
2. **No sample is counted twice** in a function's total, however the function recurses.
3. **The heaviest branch comes first,** at every level.
4. **The hot path lands on something worth fixing.** It takes only the heaviest call, and stops where
   the time spreads out, which from the top down may be among the top rows. In that direction, it
   never passes a function that costs more by itself, in that branch, than the place it lands, however
   that function recurses. When a recursion stops it, I land on that function. Inverted, it never goes
   past a row where at least 95% of the samples have the same chain of callers. Only for those two
   reasons does it end before a step that its rules allow.
5. **Own code is blamed only if it matters.** From the top down, it's called a row's largest cost only
   if it's at least a third of the row.
6. **I stay on the function I was studying** when I invert, zoom or resize. So I do when I merge or
   unmerge, if it has a row and I'm not going back. It's on the screen, unless the help or `w` covers
   it or a search takes the screen's only line.
7. **Inverting follows my samples.** Unless it goes to my function's top row or returns, no row of that
   function shares more of my samples than the one I land on.
8. **In a merged tree, no function is ever under itself,** and every call shown really happened.
9. **Trimming never hides a row that has at least 1%.**
10. **A file is read whole or refused.** No line is dropped in silence.
11. **I can read all of the selected function's name,** however long it is.
12. **No key stops with a bug,** on a screen of any size.

## Other rules

### Reading a file
- The count is what follows a line's last space or tab, so names may have spaces. Spaces around a
  name are dropped, and an empty name is shown as `(unnamed)`.
- UTF-8 byte-order marks at the start of any line are ignored, so files can be joined with `cat`.
- A line ends in LF or CR LF. One that has a CR in the middle is a bad line.
- Blank lines and counts of 0 add nothing, and a name may begin with `#`.
- A file is refused with a message and exit code 1. Its counts have to add up to less than 2^63.

### Rows
- Rows of equal weight keep the order in which the file first has them.
- From the top down, branches with at least 5% of the view start open. An inverted tree starts folded.
- Percentages are rounded one by one, so they may miss their sum by a little. The counts are exact,
  and are in the rows of a wide screen and at the bottom of any that has room for them.
- An inverted row says how many of its samples have no caller, if only some do. If a zoom has cut
  their callers off, it says that they're from outside the zoom. Where the words don't fit, it says
  `(+12)`.
- `↻N` comes between a name and that note. N counts the call that's kept, but none that was dropped
  with the rest of a loop. It has commas, as every count does.
- A name that doesn't fit loses its middle. It's cut to make room for `↻N` and `(+12)`, though not to
  less than 8 columns. A tab is shown as a space in a cut name and by `w`.
- `w` wraps the name in a dialog, or gives it the whole of a screen that's too small for one. ↑ ↓ or
  `k` `j` scroll it, and Esc, `w` or `q` closes it.
- In a deep stack, the indentation follows the selected row.

### Inverting and merging
- `i` and `r` go to the function's row that shares the most samples with the selected one, at whatever
  level of a recursion. A tie goes to the lighter, then to the higher with everything open. If none
  shares any, they go to the heaviest, then the higher. But `i` goes to the function's top row in the
  inverted tree, if it has any time of its own.
- If merging leaves the function no row, `r` takes the nearest function that has one among the rows
  that the selected one hangs from, and says so. The selected row's samples choose among its rows.
- `i` or `r` from where it last landed returns to the very same row. Each way back lasts until the tree
  that was left is shown again, so `r i i r` and `i r r i` end where they began.
- Stacks are merged from the outermost caller, in both directions. Callers that a zoom has cut off
  don't count.
- The merged and unmerged trees each have their own folds and hot path, in each direction. When `r`
  first shows an inverted tree, the row that it lands on is open if the row that it left was.

### Zooming
- From the top down, a zoom cuts off the callers above its row. For a merged row, it cuts each real
  stack just before the call that the row kept. A zoom is merged if the view that it's made from is.
- Zooming out takes along the zoom's direction and whether it's merged, and brings back the wider
  view's folds. The rows above the selected one are opened, and so is that row if it was open in the
  zoom.
- Zooming out merged after zooming in unmerged, or the reverse, picks the row as `r` does. If the
  function would have no row in the wider view, that view is shown unmerged, and says so.

### The hot path
- It takes the heaviest call while that has more than half of its caller's time, or at least a third
  and twice any other call's. It won't go to a call with less than a tenth of the time that it started
  with, or with no more than a function that it would pass costs by itself.
- At any row, the first included, that cost is all the samples in the row's branch that landed in its
  function, at any level of a recursion. Inverted, it's the row's samples that have no caller.
- `p` stays on the heaviest top row unless that stands out from the others as a call has to. Inverted,
  it starts from the first row whatever its share, and may end on a row however small.
- A recursion is its reason to stop when a function's own time stops it, and some of that is below the
  function's first row on the path. It then ends at that function's last row on the path.
- Of several reasons, it gives the first of these: the own time of the furthest row reached, the time
  spreading out, the tenth, and the costliest function passed. Own time that rule 5 doesn't let it
  blame counts as spreading out, unless it's a recursion's.
- Inverted, having the same callers comes before any other reason, and it says whether that's "all" or
  "nearly all" of the samples. Those that have no caller in the view count as having the same ones, so
  with `x 95` and `main;x 5`, it says "nearly all".
- Esc clears the marks in every tree: in both directions, merged or not, and in the views that were
  zoomed from.

### Searching
- A search ignores case and looks inside folded branches. It visits whole-name matches first, and
  then the rest, each from the heaviest row down.
- If the only functions in the view that match have no merged row, it says to press `r`. When trimmed,
  it skips every small row, and if only those match, it says to press `t`.

### Trimming
- A row is small by exact counts: by its Total from the top down, and by its Own when inverted. The dim
  line for the small rows under an open row, or for small top rows, gives their samples in that column.
- Trimming is one setting for all views.
- `t` on a small row moves to the nearest row above it on the screen that isn't small. If every row of
  the tree that's shown is small, it won't trim, and says so. It always untrims, and stays on its row.
- If `i`, `r`, `u`, `p` or `P` takes me to a small row, that row and those that it hangs from are shown
  until I move off them, and aren't counted in a line for small rows.
- Moves skip the lines for small rows, but `e` and `c` reach the rows that those hide. → stays on an
  open row that has only small rows under it. PgUp and PgDn count the lines, and go on to the next row
  if they'd end on one.
- The lines for small rows that directly follow the selected row are scrolled into sight, as far as
  they fit, since no move can reach them. If they don't all fit under it, the last one that does reads
  `… 15 more small rows`, at its own depth, and counts its own rows and those of all the rest.

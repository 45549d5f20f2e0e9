# Notes

## Open questions
None.

## Rules that must always hold
1. **The numbers add up.** In every view, each sample is in exactly one top row, and a row's samples
   are those that end there plus those of the lines under it, including a line for small rows.
   Merging changes no function's total or own time, and trimming changes no row's figures.
2. **No sample is counted twice** in a function's total, however the function recurses.
3. **The heaviest branch comes first,** at every level.
4. **The hot path lands on something worth fixing.** It takes only the heaviest call, and stops where
   the time spreads out, which from the top down may be among the top rows. In that direction, it
   never passes a function that costs more by itself, in that branch, than the place it lands, however
   that function recurses. When a recursion stops it, I land on that function. Inverted, it never goes
   past a row where at least 95% of the samples have the same chain of callers. Only for those two
   reasons does it end before a step that its rules allow.
5. **Own code is blamed only if it matters.** From the top down, it's called a row's largest cost only
   if it's at least a third of the row.
6. **I stay on the function I was studying** when I invert, zoom or resize. So I do when I merge or
   unmerge, if it has a row and I'm not going back. It's on the screen, unless the help or `w` covers
   it or a search takes the screen's only line.
7. **Inverting follows my samples.** Unless it goes to my function's top row or returns, no row of that
   function shares more of my samples than the one I land on.
8. **In a merged tree, no function is ever under itself,** and every call shown really happened.
9. **Trimming never hides a row that has at least 1%.**
10. **A file is read whole or refused.** No line is dropped in silence.
11. **I can read all of the selected function's name,** however long it is.
12. **No key stops with a bug,** on a screen of any size.

## Other rules
- The count is what follows a line's last space or tab, so names may have spaces. Spaces around a
  name are dropped, and an empty name is shown as `(unnamed)`.
- UTF-8 byte-order marks at the start of any line are ignored, so files can be joined with `cat`.
- A line ends in LF or CR LF. One that has a CR in the middle is a bad line.
- Blank lines and counts of 0 add nothing. There are no comments, since a name may begin with `#`.
- A bad line, a file with no samples, or counts that add up to 2^63 or more end the program with a
  message and exit code 1.
- Rows of equal weight keep the order in which the file first has them.
- From the top down, branches with at least 5% of the view start open. An inverted tree starts folded.
- Inverting goes to the function's top row if it has any time of its own. Otherwise, and in the other
  direction, it goes to the function's row that shares the most samples with the selected one, and
  settles ties as `r` does. Two rows share every sample that both have, at whatever level of a
  recursion. Inverting again from there returns to the very same row.
- `r` keeps the direction and the zoom. It goes to the function's row that shares the most samples
  with the selected one, then to the lighter, then to the higher with everything open. If none shares
  any, it goes to the heaviest, then the higher.
- If merging leaves the function no row, `r` takes the nearest function that has one among the rows
  that the selected one hangs from, and says so. It's still the selected row's samples that choose
  among that function's rows.
- `r` from where the last `r` landed returns to the very same row. That and the way back from an
  inversion both last until the tree that was left is shown again, so `r i i r` and `i r r i` end
  where they began.
- The merged and unmerged trees each keep their own folds and hot path, in each direction. When `r`
  first shows an inverted tree, the row that it lands on is open if the row that it left was.
- An inverted row says how many of its samples have no caller, if only some do. If a zoom has cut
  their callers off, it says that they're from outside the zoom. Where the words don't fit, it says
  `(+12)`, and a long name is cut to make room for that, though not to less than 8 columns.
- `↻N` comes between a name and its note, and a long name is cut for it in the same way. N has commas,
  as other counts do. A call that was dropped with the rest of a loop isn't one of the N.
- A tab in a name is shown as a space in a cut name and by `w`. On a screen that's too small for a
  dialog, `w` gives the name the whole screen.
- Zooming out keeps the current direction and function, and brings back the wider view's folds. The
  rows above the selected one are opened, and so is that row if it was open in the zoom.
- Zooming in or out keeps the view merged or unmerged. From the top down, a zoom into a merged row
  cuts each real stack just before the call that the row kept.
- Zooming out merged after zooming in unmerged, or the reverse, picks the row as `r` does. If the
  function would have no row in the wider view, that view is shown unmerged, and says so.
- Esc clears the marks in every tree: in both directions, merged or not, and in the views that were
  zoomed from.
- A recursion is the hot path's reason to stop when a function's own time stops it, and some of that
  is below the function's first row on the path. Of several reasons, it gives the first of these: the
  own time of the furthest row reached, the time spreading out, the tenth, and the costliest function
  passed. From the top down, if it's that row's own time with no recursion, but the row's Own is under
  a third of its Total, it says that the time spreads out.
- Samples that have no caller in the view count as having the same chain of callers, so with `x 95`
  and `main;x 5`, the inverted hot path says "nearly all".
- A search ignores case and looks inside folded branches. It visits whole-name matches first, and
  then the rest, each from the heaviest row down. If the only functions in the view that match have
  no merged row, it says to press `r`. When trimmed, if some rows match and all of those are small, it
  says to press `t`.
- `t` on a small row moves to the nearest row above it on the screen that isn't small. If every row of
  the tree that's shown is small, it won't trim, and says so. It always untrims, and stays on its row.
- A small row that's shown because I'm on it or under it isn't counted in the line for small rows, and
  a search still skips it.
- → stays on an open row that has only small rows under it. PgUp and PgDn count the lines for small
  rows, and go on to the next row if they'd end on one.
- The lines for small rows that directly follow the selected row are scrolled into sight, as far as
  they fit, since no move can reach them. If they don't all fit under it, the last one that does
  stands for itself and the rest, at its own depth. If none does, the selected row still keeps its
  line. Their counts have commas.
- Percentages are rounded one by one, so they may miss their sum by a little. The counts are exact,
  and are in the rows of a wide screen and at the bottom of any that has room for them.

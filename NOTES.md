# Notes

## Open questions
- **Which file format?** The spec says "a chain of function names and a count". This reads the folded
  format of flame graph tools, `main;parse;read 12`.
- **Where does time "spread out"?** The spec gives no figure. The ones chosen are in README.md.

## Rules that must always hold
1. **The numbers add up.** In every view, each sample is in exactly one top row, and a row's samples
   are those that end there plus those of the rows under it.
2. **No sample is counted twice** in a function's total, however the function recurses.
3. **The heaviest branch comes first,** at every level.
4. **The hot path lands on something worth fixing.** It takes only the heaviest call, stops where the
   time spreads out, and never passes a function that costs more by itself than the place it lands.
5. **I stay on the function I was studying** when I invert, zoom or resize, and it's on the screen.
6. **A file is read whole or refused.** No line is dropped in silence.

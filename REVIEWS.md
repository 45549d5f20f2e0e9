# Reviews

## 2027-01-06, at 9df8ce9
One small bug, and no wrong figure or lost sample. A comma separates the lines of a profile.

### What I tried
All of it was in the built program, on a terminal.
- 195 generated profiles, with recursion, ties and small rows, and 80 random keys each. After every
  key, a model of my own checked the rows, their order and counts, `↻`, the lines for small rows and
  the selection. All agreed.
- 282 runs of 250 random keys, pastes and resizes, down to one column and, in half of them, one row,
  with wide, long and empty names. None panicked. The bug below was found by hand.
- The demo, and a real profile of Python's `ast.unparse`. A million siblings, 3,000 depths of a
  recursion and files of 71 MB and 1.1 GB opened in about 2 s at most, and no key took 3 s.
- Counts that add up to 2^63 - 1; fractional, negative and missing counts; UTF-16; control characters
  and invalid bytes in names; the same lines twice; a folder, a broken link, an empty file, a file
  replaced while it's shown, and SIGTERM.

### Bugs
1. **On a screen of one line, a search from a small row of a trimmed view panics.**
   - Input: `main;big 999, main;a;b;c 1`, at 80 by 1. Press `G z t p u`, which selects the small row
     `c`. Then type `/b`.
   - Right answer: the search line, with `b` and "Match 1 of 1". Rule 5 of NOTES.md provides for a
     search that takes the screen's only line, and the same search works at 80 by 2.
   - What it did: "A bug stopped the last change. Details are shown when you quit." Typing `i` does
     the same. Esc gets the tree back, and quitting prints `task stopped: Range at
     src/outline.stet:116`.

### For the owner to decide
README.md or NOTES.md allows each of these, but they could mislead a user.
1. **The hot path can blame 1% of own time, where the time has spread out.** With `main 1` and 99
   lines from `main;f0 1` to `main;f98 1`, `p` stays on `main` and says "this function's own code is
   its largest cost". 99% of the time is in its calls. Should "the time spreads out" come first?
2. **The hot path can pass the recursive function that has nearly all of the time.** With
   `main;eval;apply;a;eval 33`, the same for `b` and `c`, and `main;eval;apply 1`, `p` lands on
   `apply`, which owns 1%, and says that the time spreads out. `eval` owns 99%, and isn't mentioned.
   Without that last sample, it lands on `eval` and says why.
3. **Merged, a slight match hides the function that I searched for.** With `main;f;read;f 600,
   main;h 399, main;thread 1`, `r` and a search for `read` select `thread` (0.1%), as "Match 1 of 1".
   `read` has 60% but no merged row, and nothing says to press `r`.
4. **Files that only resemble the format are read without a warning.** The two counts of a
   differential profile, `main;a 10 20, main;a;b 5 7`, give the functions `a 10`, `a` and `b 5`. The
   comment `# total samples 27` adds 27 samples, and so changes every percentage. The Rust name
   `<[u8; 32] as Hash>::hash` becomes two functions. A file that's cut inside its last count is read
   with the digits that are left.
5. **A very large count can be cut off at 80 columns.** Take a stack from `function_number_0` to
   `function_number_10` with a count of 12345678901, as nanoseconds might give, and the same again
   under `main`. After `G i e G k`, the row ends `(+12,345,678,90…`, and that count is nowhere else on
   the screen. Ten digits fit.
6. **Different functions can look the same, even in `w`.** The Latin-1 names `caf\xe9` and `caf\xe8`
   are two rows that both read `caf�`.

The open question in NOTES.md, on landing on a small row, works as it says there.

# Reviews

## 2027-01-06, at 9df8ce9
One small bug, and no wrong figure or lost sample. A comma separates the lines of a profile.

### What I tried
All of it was in the built program, on a terminal.
- 195 generated profiles, with recursion, ties and small rows, and 80 random keys each. After every
  key, a model of my own checked the rows, their order and counts, `↻`, the lines for small rows and
  the selection. All agreed.
- 282 runs of 250 random keys, pastes and resizes, down to one column and, in half of them, one row,
  with wide, long and empty names. None panicked. The bug below was found by hand.
- The demo, and a real profile of Python's `ast.unparse`. A million siblings, 3,000 depths of a
  recursion and files of 71 MB and 1.1 GB opened in about 2 s at most, and no key took 3 s.
- Counts that add up to 2^63 - 1; fractional, negative and missing counts; UTF-16; control characters
  and invalid bytes in names; the same lines twice; a folder, a broken link, an empty file, a file
  replaced while it's shown, and SIGTERM.

### Bugs
1. **On a screen of one line, a search from a small row of a trimmed view panics.**
   - Input: `main;big 999, main;a;b;c 1`, at 80 by 1. Press `G z t p u`, which selects the small row
     `c`. Then type `/b`.
   - Right answer: the search line, with `b` and "Match 1 of 1". Rule 5 of NOTES.md provides for a
     search that takes the screen's only line, and the same search works at 80 by 2.
   - What it did: "A bug stopped the last change. Details are shown when you quit." Typing `i` does
     the same. Esc gets the tree back, and quitting prints `task stopped: Range at
     src/outline.stet:116`.

### For the owner to decide
README.md or NOTES.md allows each of these, but they could mislead a user.
1. **The hot path can blame 1% of own time, where the time has spread out.** With `main 1` and 99
   lines from `main;f0 1` to `main;f98 1`, `p` stays on `main` and says "this function's own code is
   its largest cost". 99% of the time is in its calls. Should "the time spreads out" come first?
2. **The hot path can pass the recursive function that has nearly all of the time.** With
   `main;eval;apply;a;eval 33`, the same for `b` and `c`, and `main;eval;apply 1`, `p` lands on
   `apply`, which owns 1%, and says that the time spreads out. `eval` owns 99%, and isn't mentioned.
   Without that last sample, it lands on `eval` and says why.
3. **Merged, a slight match hides the function that I searched for.** With `main;f;read;f 600,
   main;h 399, main;thread 1`, `r` and a search for `read` select `thread` (0.1%), as "Match 1 of 1".
   `read` has 60% but no merged row, and nothing says to press `r`.
4. **Files that only resemble the format are read without a warning.** The two counts of a
   differential profile, `main;a 10 20, main;a;b 5 7`, give the functions `a 10`, `a` and `b 5`. The
   comment `# total samples 27` adds 27 samples, and so changes every percentage. The Rust name
   `<[u8; 32] as Hash>::hash` becomes two functions. A file that's cut inside its last count is read
   with the digits that are left.
5. **A very large count can be cut off at 80 columns.** Take a stack from `function_number_0` to
   `function_number_10` with a count of 12345678901, as nanoseconds might give, and the same again
   under `main`. After `G i e G k`, the row ends `(+12,345,678,90…`, and that count is nowhere else on
   the screen. Ten digits fit.
6. **Different functions can look the same, even in `w`.** The Latin-1 names `caf\xe9` and `caf\xe8`
   are two rows that both read `caf�`.

The open question in NOTES.md, on landing on a small row, works as it says there.

## 2027-01-06, at eb7f742
One new bug, in where an inversion lands, and no wrong figure or lost sample. The code is the same as
in the review above, so its bug is still open.

### What I tried
All of it was in the built program, on a terminal, and mostly where the review above didn't look.
- Keys typed ahead, pastes, function keys and other terminals' Home and End. Keys and resizes with the
  help open, commands with `w` open, and editing and canceling a search.
- Ctrl-Z and a resize before `fg`, a closed terminal, SIGINT, SIGQUIT and SIGHUP, `NO_COLOR`,
  `TERM=dumb`, and terminals that give their size as 0 or as 2,000 by 1,000.
- Odd arguments and file names, redirected output, a slow `<(COMMAND)` and gzipped input. Names with
  line separators, direction marks, joined emoji, tabs and 5,000 combining marks.
- The rules in NOTES.md for where `i` and `r` land, worked out from their words, and a real profile of
  recursive Python.
- A file of 4.4 GB, which opened in 5 s with the right total and inverted in 5 more. Also 200,000 long
  C++ names, 100 nested names of 200,000 characters, and 20,000 random recursions up to 400 deep. On
  those, a key took about a second at most.

### Bugs
1. **Inverting on a recursive function can go to a row that has few of the samples I was on.**
   - Input: `main;a;f 40, main;b;f;f 30, main;b;f;f;f 30`. Press `i g`, which selects the inverted top
     row `f`, with all 100 samples. Then press `i`.
   - Right answer: `main;b;f`. NOTES.md says that inverting "goes to the function's row that shares
     the most samples with the selected one", and that row has 60 of them.
   - What it did: it selected `main;a;f`, which has 40. So I'm shown the lesser of `f`'s two callers.
   - A deeper recursion makes it worse. With `main;a;f 2`, and 98 lines of one sample from `main;b;f`
     to `f` 98 deep, the same keys land on the row with 2%, and not the one with 98%. In the real
     profile, `fib` went to a row deep in its recursion, with 230 of its 473 samples, though its
     outermost row had 459.
   - It happens in the other direction too. With `main;f;f;x 30, main;f;f;f;x 30, main;f;y 40`, `j i`
     selects the `f` under `y`, which shares 40 samples. The `f` under `x` shares 60.
   - The generated test of this rule in src/view.tests passes, since it counts a shared sample for
     only one level of a recursion. NOTES.md doesn't say that, and has the same words for `r`.

### For the owner to decide
The documents allow each of these, or leave it to the builder.
1. **The hot path can land on a row with no time of its own, past the costliest function.** It needs
   no recursion. With `main 45, main;a;b 30, main;a;c 25`, `p` lands on `a`, which owns nothing, and
   says "much of the time has branched off above". That time is `main`'s own code, which costs more
   than `b` or `c`.
2. **Inverted, `p` never says that the time spreads out among the top rows.** With `main;log;g 2` and
   199 lines from `main;work;f0 1` to `main;work;f198 1`, `i p` marks `g` (1.0%) as the hot path, and
   says only that its samples have the same callers. `work` has 99%.
3. **`r` can take me off my function long after I merged, and say nothing.** With `main;f;g;f;x 60,
   main;f 40`, press `j j r`, which goes from `g` to `f`. Move about, zoom in and out, and search for
   `f`. `r` then selects `g`, though `f` has rows. Should a move end the way back?
4. **In a deep trimmed view, the last lines can't be scrolled to.** Take `main` and 30 levels of `f`
   with 10,000 samples, and a call of `s` with 90 from each row but the last. At 80 by 24, `t G` shows
   16 of the 30 lines for small rows, and ↓ and PgDn go no further. The other 14 have 9.9% of the
   samples, and nothing says that they're there.
5. **On a narrow screen, a search's message hides what I'm typing.** With `main;a 999, main;zip 1` at
   40 columns, `t` and `/zip` show "Search:  Only small rows match. Press …", with none of `zip`.
6. **A `;` before the count takes away a function's own time.** With `main;a; 5, main;b; 3`, all of it
   goes to `(unnamed)`, with no warning.
7. **Zooming down a level at a time adds up in memory.** On a 117 MB profile with stacks 153 deep, 50
   presses of `j z` took it from 60 MB to 1.4 GB.

# Reviews

## 2027-01-07, at 0db3697 (after the minimum fee)
**No bug was found.**

### What was tried
- 10,000 random files, against a separate model that tries every cent. They had charts up to a
  dollar wide, minimums above and below the price, thresholds a cent apart and at the chart's ends,
  rates around 100%, and `for` lines. The report's ranges, jumps, warning and changes all agreed. So
  did the lines and dots of all three plots, read back by their axis labels.
- The 23 given cases, and two charts in Chromium: one with a minimum's bend, a one-cent bracket and
  cutoffs at its end, and one five cents wide inside a loss range.
- Malformed, repeated and misplaced minimums; the largest amounts and counts; markup, emoji and
  Persian in a title; unusual line breaks; and a file that's empty, doubled or cut short.
- Saving over the rules by a link or another spelling, saving through a link, reading from a pipe,
  printing to a full disk, and piping the program into itself.
- Large files, as SVG with `--changes`: 100,000 brackets in each schedule took 7 s, 4,000 reductions
  in each 5 s, 1,000 households 2 s, and 20,000 `for` lines in each under 1 s.

### For the owner to decide
Each of these was seen, and is as README.md or NOTES.md says, but could mislead someone. Unless it
says otherwise, the schedule starts with `bracket from $0 copay $0`, and care costs $1,200.

1. **A minimum at the end of a schedule covers only its last `for` line.** With `for 2 people`, then
   `for 3 or more people`, and then `minimum fee $50` indented level with the `for` lines, a
   household of two pays $0. It looks like a rule for the whole schedule, and neither output says
   which minimum a household got. The same line above the first `for` is refused. Should the output
   name each household's minimum?
2. **A cliff below the chart's start gets no warning.** With `chart $4,000 to $6,000` and
   `cutoff over $2,000`, the report says only "No raise on this chart loses money." A $1,200 cliff
   past the other end would get a warning. Should this one?
3. **A small loss past the chart hides a large one.** With `chart $0 to $3,000`,
   `bracket over $3,100 copay $1` and `cutoff over $4,000`, the warning names only the $1 step, and
   not the $1,200 cliff. Should it say that there are more?
4. **A minimum above the price isn't paid in full.** With `minimum fee $50` and `price $30`, the
   family pays $30, though the ticket brings every lower fee up to the minimum. This is the open
   question in NOTES.md.
5. **A rule that's joined to a name is lost.** `new schedule Proposed minimum fee $50` is accepted,
   and has no minimum, under a heading that says it has one. Should such a name get a warning?

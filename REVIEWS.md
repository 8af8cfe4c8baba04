# Reviews

## 2027-01-07, at 0db3697 (after the minimum fee)
**No bug was found.**

### What was tried
- 10,000 random files, against a separate model that tries every cent. They had charts up to a
  dollar wide, minimums above and below the price, thresholds a cent apart and at the chart's ends,
  rates around 100%, and `for` lines. The report's ranges, jumps, warning and changes all agreed. So
  did the lines and dots of all three plots, read back by their axis labels.
- The 23 given cases, and two charts in Chromium: one with a minimum's bend, a one-cent bracket and
  cutoffs at its end, and one five cents wide inside a loss range.
- Malformed, repeated and misplaced minimums; the largest amounts and counts; markup, emoji and
  Persian in a title; unusual line breaks; and a file that's empty, doubled or cut short.
- Saving over the rules by a link or another spelling, saving through a link, reading from a pipe,
  printing to a full disk, and piping the program into itself.
- Large files, as SVG with `--changes`: 100,000 brackets in each schedule took 7 s, 4,000 reductions
  in each 5 s, 1,000 households 2 s, and 20,000 `for` lines in each under 1 s.

### For the owner to decide
Each of these was seen, and is as README.md or NOTES.md says, but could mislead someone. Unless it
says otherwise, the schedule starts with `bracket from $0 copay $0`, and care costs $1,200.

1. **A minimum at the end of a schedule covers only its last `for` line.** With `for 2 people`, then
   `for 3 or more people`, and then `minimum fee $50` indented level with the `for` lines, a
   household of two pays $0. It looks like a rule for the whole schedule, and neither output says
   which minimum a household got. The same line above the first `for` is refused. Should the output
   name each household's minimum?
2. **A cliff below the chart's start gets no warning.** With `chart $4,000 to $6,000` and
   `cutoff over $2,000`, the report says only "No raise on this chart loses money." A $1,200 cliff
   past the other end would get a warning. Should this one?
3. **A small loss past the chart hides a large one.** With `chart $0 to $3,000`,
   `bracket over $3,100 copay $1` and `cutoff over $4,000`, the warning names only the $1 step, and
   not the $1,200 cliff. Should it say that there are more?
4. **A minimum above the price isn't paid in full.** With `minimum fee $50` and `price $30`, the
   family pays $30, though the ticket brings every lower fee up to the minimum. This is the open
   question in NOTES.md.
5. **A rule that's joined to a name is lost.** `new schedule Proposed minimum fee $50` is accepted,
   and has no minimum, under a heading that says it has one. Should such a name get a warning?

## 2027-01-07, at ba4d233 (a second look, where the first didn't go)
**No bug was found.**

### What was tried
- 300 random files with real-sized amounts, against a new model that tries every cent up to $6,000,
  and 3,000 more in the last $4 up to $999,999,999.99. The report's ranges, jumps, warning and
  changes all agreed. So did the earnings at which the SVG puts its loss bands and closed dots.
- In Chromium: yearly scales of 70 and 600 steps, thin ranges at both ends of a chart, a fee that
  falls, and free care.
- Long Spanish, Russian, Vietnamese and Hebrew names beside the largest amounts, measured by
  Chromium. Nothing overlapped or left the page. With the wider DejaVu Sans forced on, a Russian
  heading of about 170 characters ran 14 pixels off the page.
- About 80 odd amounts, counts and names: ones that would wrap at 64 bits, other digits, no-break
  spaces and invisible marks. None gave a wrong amount.
- A save that fails partway (the earlier file was kept), 16 saves at once, a named pipe, a private
  file, a folder, file names that aren't UTF-8, and mistyped options.
- Large in two ways at once, as SVG with `--changes`: 20,000 brackets with 1,000 reductions took
  6 s, and 600 brackets with 50 households took 1 s and 600 MB.

### For the owner to decide
These are besides the five above. Each was seen. In the first two the tables are right, but the
picture could mislead.

1. **Many small steps look worse than a real cliff.** Take `chart $0 to $90,000`, 600 brackets that
   go `from $0 copay $0`, `from $100 copay $10` and so on, `cutoff over $65,000`, and a price of
   $14,000. The ranges' edges merge into one dark red block from $0 to $60,000, though only a tenth
   of those earnings are in a loss, of $9.99 at worst. The $8,009.99 cliff beside it is much paler.
   This comes close to breaking rule 3 in NOTES.md. It isn't counted as a bug because every pixel
   there does hold a loss. With 70 steps the ranges stay apart. Should crowded ones be lighter?
2. **"runs off the chart" can be written on a range that doesn't.** Take `chart $0 to $4,000`,
   `bracket from $0 copay $0`, `bracket over $2,950 copay $1,000`, `cutoff from $4,000`, and a price
   of $2,000. The words lie in range 1's band, which ends at $3,950.00. They belong to range 2, which
   is only a hairline beside the arrow. "starts off the chart" does the same after a thin first
   range. Should each mark give its range's number?
3. **A cutoff at the end of a schedule covers only its last `for` line, and sizes with no sample
   household are never looked at.** This is the first review's item 1, but it can hide a whole cliff.
   Put `bracket from $0 copay $0` under `for 2 people` and under `for 3 or more people`, and then an
   unindented `cutoff over $3,000`. With one household, of two, the chart says only "No raise on this
   chart loses money." Should the output name sizes that have no cutoff, or no household?
4. **The shell can get around the guard on the rules file.** `cliffs r.txt >> r.txt` adds the SVG to
   the rules, and `cat r.txt | cliffs /dev/stdin -o r.txt` replaces them. Both exit with 0. The
   program can't know of the second. Should NOTES.md say that the guard compares only the two files
   that are named on the command line?

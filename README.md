# Childcare Subsidy Cliff Chart

When a family earns a little more, its childcare fee can rise by more than the raise. This command
finds those cliffs for a subsidy office. You give it the current fees, the proposed fees and a few
sample households. It shows what each family keeps as its earnings rise, and exactly where a raise
would leave it worse off.

## An example
From the top of the project, build the command and ask for a report:

    stet release -o out/cliffs
    out/cliffs examples/simple.txt --report

It prints this:

    Proposed fees for 2027
    Earnings from $0.00 to $6,000.00 a month

    Parent with a toddler
    2 people, with 1 child in care at a full price of $1,200.00 a month

      Old: Current fees
        Loss range  Starts at  Regained at  Earlier best  Worst loss   Worst at
        1           $2,000.01    $2,120.00     $2,000.00     $119.99  $2,000.01
        2           $3,600.01    $4,680.00     $3,480.00   $1,079.99  $3,600.01

        Jump                    Closed dot   Open dot      Change
        Bracket over $2,000.00   $2,000.00  $1,880.00    -$120.00
        Cutoff over $3,600.00    $3,480.00  $2,400.00  -$1,080.00

      New: Proposed fees
        Loss range  Starts at  Regained at  Earlier best  Worst loss   Worst at
        1           $4,400.00    $4,811.99     $3,611.99     $411.99  $4,400.00

        Jump                   Closed dot   Open dot    Change
        Cutoff from $4,400.00   $3,200.00  $3,612.00  -$412.00

What a family keeps is its earnings less what it pays for care. Taxes and other benefits aren't
counted.

A **loss range** is a range of earnings where earning less would leave more. Take range 2 of the
current fees. At $3,600.00 the parent keeps $3,480.00, which is the "Earlier best". One cent more
ends the subsidy, so the range "Starts at" $3,600.01. That's also where it's worst, with the parent
$1,079.99 short. The best isn't "Regained" until the parent earns $4,680.00.

A **jump** is a threshold where the fee changes all at once. Its "Closed dot" is what the family
really keeps at exactly that amount, and its "Open dot" is the other side of the jump. "Change" is
how far what it keeps falls or rises there.

To see the same thing as a picture, leave out `--report`, and open the SVG in a browser:

    out/cliffs examples/simple.txt -o out/chart.svg

For each household, the picture puts the old schedule beside the new one. It draws what the family
keeps as a line, with those dots at each jump. It shades the loss ranges, and has the same tables.

Without `-o`, the report or the SVG is printed. The command exits with 1 for a mistake in the rules,
and with 2 for a bad option or a file that it can't use.

## The rules file
A rules file has the chart's settings, an old and a new schedule, and one or more households. This
is examples/simple.txt:

    title Proposed fees for 2027
    period month
    chart $0 to $6,000

    old schedule Current fees
      bracket from $0      copay $0
      bracket over $2,000  copay $20 + $100 per child
      cutoff over $3,600

    new schedule Proposed fees
      bracket from $0      copay 7% of income
      reduce by 40% of income over $3,200
      cutoff from $4,400

    household Parent with a toddler
      people 2
      children 1
      price $1,200

| Line | What it means |
|-|-|
| `title …` | This is the chart's heading. It's optional. |
| `period month` | All amounts are for a `week`, a `month` (the default) or a `year`. |
| `chart $0 to $6,000` | These are the earnings to show. Narrow them to see small jumps. End them above the last cutoff, so that its loss is shaded. |
| `bracket from $2,000 copay …` | The copay applies at $2,000.00 and up, until the next bracket. The first is `from $0`, and the rest rise. |
| `bracket over $2,000 copay …` | This is the same, but $2,000.00 itself stays in the bracket below. |
| `copay …` | A copay is any of `$20`, `$100 per child`, `7% of income` and `10% of price`, joined by `+`. |
| `reduce by 40% of income over $3,200` | The family also pays that much, in every bracket. With `up to $4,000` at the end, it stops growing there. Reductions add up. |
| `minimum fee $50` | The household pays at least this much, but never more than the price. See "A minimum fee" below. |
| `cutoff from $4,400`, `cutoff over $4,400` | The family pays the full price. It comes after the brackets. |
| `for 2 people`, `for 3 to 4 people`, `for 5 or more people` | In a schedule, the rules under it are only for households of that size. See examples/proposal.txt. |
| `people`, `children`, `price` | These give a household's size, how many of its children are in care, and what all their care costs with no subsidy. |

A line that begins with `#` is a comment. Amounts are in whole cents and under a billion dollars.
Percentages have up to four places, and go up to 1,000%. NOTES.md has the other rules, such as how
the payment is rounded.

## Finer points
### Rules for each size of household
Sizes with no sample household aren't examined, so give a household of each size that matters.

A rule that's meant for every size has to go under each `for` line. Where the first rule under a
`for` line is indented more than that line, every later rule under it must be too, or it's refused.
Each character of indent counts as one, even a tab, and comments and blank lines don't count.
Indents matter nowhere else, so **a file without them isn't protected:** a cutoff at the end of its
schedule reaches only the sizes of the last `for` line.

### A minimum fee
For "7% of income, but at least $50", write:

    new schedule Proposed fees
      bracket from $0  copay 7% of income
      minimum fee $50

Where the copay and the reductions come to less than the minimum before rounding, the fee is the
minimum instead, even in a bracket whose copay is $0. It's never added on top. It's one amount for
the whole household, for the file's period. **A family whose care costs less than the minimum pays
only the price,** and past a cutoff every family pays the price.

The line may stand anywhere among a schedule's rules, which still need a bracket or a cutoff. A
schedule can have one minimum, or if it has `for` lines, one under each of them.

The lines, loss ranges, jumps, warnings and `--changes` all go by the fee with its minimum. Where a
growing fee passes the minimum, the line bends, with no dots. A step between two fees that are both
raised to the minimum is neither a jump nor a loss.

### A loss that's off the chart
Only losses on the chart are shaded. A range that's only partly on it has a mark with its number
from the table, such as "range 1 starts off the chart" or "range 2 runs off the chart". The words
may lie in another range's band. For a range that runs off, the worst loss is the worst as far as
the chart goes, and is given as "at least" that much.

For other losses, the report and the SVG both give a warning on a line of its own. It's directly
under that household's loss ranges for that schedule, or under "No raise on this chart loses money."
There are two:

    Before this chart, a raise from $2,000.00 to $2,000.01 loses money.
    Past this chart, a raise from $3,000.00 to $3,000.01 loses money.

The first appears if any loss range is regained at or below the chart's start. It names the one-cent
raise that begins the lowest of them. A range that starts off the chart and is listed doesn't call
for it. **To see the loss, lower the chart's start** below the amounts in the warning.

The second appears if a one-cent raise to earnings past the chart's end would lose money. The cause
may be a bracket, a cutoff, or reductions that take more than a raise gives. The search goes as far
as $999,999,999.99. A range that runs off the chart gets this warning only if there's a further drop
past the end. **To see the loss, raise the chart's end** above the amounts in the warning.

Each warning names only the first such raise, even if a larger loss follows. If both appear, they're
in the order above.

### Who pays more and who pays less
`--changes` gives each household a third part, in the report and the SVG. The example's is:

    Change from old to new, at all earnings
      Family pays       From    Through  Largest at  Old payment  New payment    Change
      more             $0.15  $3,600.00   $3,600.00      $120.00      $412.00  +$292.00
      less         $3,600.01  $4,399.99   $3,600.01    $1,200.00      $412.00  -$788.00

The two payments are compared before rounding, each held to the price of care. The family pays
**more** where the new one is at least a cent higher, and **less** where it's at least a cent lower.
Every such range from $0 to $999,999,999.99 is listed, whatever the chart shows. With none, it says
"No payment changes, apart from rounding."

- "From" and "Through" are a range's first and last cents. "no end" means $999,999,999.99.
- "Largest at" is where the two differ most before rounding, or the lowest such earnings on a tie.
- The payments are what the family really pays there, and "Change" is new less old. **Rounding can
  make the change one cent larger elsewhere in the range.** Outside the ranges, it can leave the
  payments one cent apart.

The SVG also plots the change over the chart's earnings, on its own scale. A purple band with a tab
at the top is "more", and a green one with a tab at the bottom is "less". At a jump, the closed dot
is the real change at that amount, and each side that differs from it has an open dot.

### Many small steps
In the picture, a loss range's band starts with a dark edge. The edge is left out where it would be
less than 4 pixels after the last one drawn on that plot, so that small steps don't merge into a
dark block. Every range keeps its band, its earlier best and its row in the table.

## What's proved and what's tested
**These are proved,** for any rules once they're read:
- What a family keeps follows the rules at every cent, with each threshold on its stated side. It
  never pays more than the price of care, or less than nothing.
- A fee that's under the minimum is brought up to it, or to the price of care if that's lower. Any
  other fee stays as it was.
- Adding a minimum never turns a harmless raise into a loss, or makes a loss larger.
- Earnings on the chart are in a loss range if, and only if, earning less would leave more. Each
  range ends where the earlier best is first regained, or else is flagged as running off the chart.
- The loss ranges are in order, and each has its exact earlier best and worst loss. For a range that
  runs off the chart, that's only the worst up to the chart's end.
- The line goes from one end of the chart to the other, and misses no bend: at every cent, it's less
  than a cent from what the family keeps. It never slopes across a jump.
- A threshold on the chart is listed as a jump if, and only if, its two sides differ. Each is listed
  once, in order. The closed dot's amount is what the family really keeps there, and the open dot's
  is the other side.
- If any one-cent raise past the chart's end loses money, up to $999,999,999.99, the first of them
  is found for the warning. Otherwise none is.
- If any loss range is regained at or below the chart's start, the one-cent raise that begins the
  lowest of them is found for the other warning. Otherwise none is.
- With no loss range and neither warning, no raise of any size from $0 to $999,999,999.99 loses
  money for that household under that schedule.
- Finding the line, jumps, loss ranges and warnings always finishes, with no overflow or other crash.

**These are proved of `--changes`,** for any two schedules, and all earnings from $0 to
$999,999,999.99:
- At every cent of a "more" range the family really pays more, and at every cent of a "less" range
  it really pays less. Everywhere else its two payments are at most a cent apart.
- Each range starts and ends at its exact cent, none is missed, and they're in order. "Largest at"
  and its two payments are exact. Nowhere in the range is the change more than a cent larger than
  the one that's listed.
- Finding the ranges always finishes, with no overflow or other crash.
- In the plot of the change, each closed dot has the real change at its amount, and at least one
  open dot that differs from it. Which thresholds get dots, the open dots' amounts and that plot's
  line are only tested.

**It's proved that nothing is saved** until the whole rules file has been read and accepted, and a
check has found that the output isn't that same file.

**The proofs about amounts start after the file is read, and stop before anything is printed or
drawn** (at `Line.new` in src/line.stet, `find` in src/changes.stet and `ChangeLine.new` in
src/change_line.stet). The drawing isn't exact to the cent: places are rounded to a hundredth of a
pixel, which is 10 to 20 cents on a $6,000 chart. Take exact amounts from the tables.

Nothing is proved about time or memory. The time grows with the square of the number of reductions,
even those past the chart's end. With thousands of them, `--changes` can make the command take
several times as long.

**The rest is only tested:**
- **Reading the file.** Generated files, with amounts up to the largest, have to be read as they
  were meant, with each household given its size's rules. With a wrong, extra or missing word
  in any line but a name or a comment, they have to be refused at that line. So does a second
  minimum fee. These files, which the tests below use too, have rules with a minimum and without.
  Indenting any line differently has to change nothing, unless a rule then steps back out of an
  indented `for` block, and that rule has to be refused.
- **The printed amounts.** On generated files whose charts are a few dollars wide, the report and
  the SVG's tables are compared with a plain model that tries every cent. A worst loss has to be true
  of its whole range, even one that goes on past the chart, or else say "at least".
- **The printed warnings.** They're compared with that model too. On generated charts of any width,
  the report and the SVG have to give the same ones. In the SVG each has to be bold, as large as "No
  raise on this chart loses money.", and inside its column, even with the largest amounts.
- **The picture.** On generated files and the example, each line, dot, band and arrow has to be where
  the SVG's own axis labels say. A small painter in the tests applies its style sheet, to check that
  open dots are hollow, closed dots are solid, and each shade covers what it should. Going by
  Arial's widths for ASCII, words have to be on the page and apart, and no dot or line but the
  grid's may cross an "off the chart" mark. Each mark has to give its range's number from the table,
  and dark edges have to keep their 4 pixels apart, with no others left out. No test uses a real
  browser, another font or other letters.
- **The changes.** On generated files, the report and the SVG have to list the ranges that were
  found. On charts a few dollars wide, the line and its dots are compared with a model that tries
  every cent: the line stays within a cent of the change before rounding, and never slopes across a
  jump. The plot's places, colors and words are checked in the same ways as the rest of the picture.
- **The command.** Worked cases have to give their exact reports, messages and exit codes, and the
  example above its report. The built program is also run on files with 20,000 brackets in one
  schedule or both.

## Changing the program
`stet prove --thorough` checks the proofs, and `stet test --thorough --scripts` runs all the tests.
What the claims mean is in src/specs, and the tests' slow models are in src/models. Both are kept
apart from the code that they check. A new worked case is one more file under src/cases, in the form
that src/cases.tests describes.

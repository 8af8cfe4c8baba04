# Childcare Subsidy Cliff Chart

A command that graphs what a family keeps as its earnings rise, and finds the exact places where a
raise would leave it worse off.

For each sample household, the SVG puts the old schedule beside the new one. It shades every range
of earnings where earning less would leave more, and lists the ranges and jumps to the cent.

    stet release -o out/cliffs
    out/cliffs examples/proposal.txt -o out/chart.svg    # without -o, it prints the SVG
    out/cliffs examples/proposal.txt --report            # the same amounts, as text

It exits with 1 for a mistake in the rules, and with 2 for a bad option or a file that it can't use.

## Writing the rules
A rules file has the chart's settings, an old and a new schedule, and one or more households.

    title Proposed fees for 2027
    period month
    chart $0 to $6,000

    old schedule Current fees
      bracket from $0      copay $0
      bracket over $2,000  copay $20 + $100 per child
      cutoff over $3,600

    new schedule Proposed fees
      bracket from $0      copay 7% of income
      reduce by 40% of income over $3,200
      cutoff from $4,400

    household Parent with a toddler
      people 2
      children 1
      price $1,200

| Line | What it means |
|-|-|
| `title …` | The chart's heading. It's optional. |
| `period month` | Whether all amounts are for a `week`, a `month` (the default) or a `year`. |
| `chart $0 to $6,000` | The earnings to show. Narrow them to see small jumps. |
| `bracket from $2,000 copay …` | Applies at $2,000.00 and up, until the next bracket. The first is `from $0`, and the rest rise. |
| `bracket over $2,000 copay …` | The same, but $2,000.00 itself stays in the bracket below. |
| `copay …` | Any of `$20`, `$100 per child`, `7% of income` and `10% of price`, joined by `+`. |
| `reduce by 40% of income over $3,200` | The family also pays that much, in every bracket. With `up to $4,000` at the end, it stops growing there. Reductions add up. |
| `cutoff from $4,400`, `cutoff over $4,400` | The family pays the full price. It comes after the brackets. |
| `for 2 people`, `for 3 to 4 people`, `for 5 or more people` | In a schedule, the rules under it are only for households of that size. See examples/proposal.txt. |
| `people`, `children`, `price` | A household's size, how many of its children are in care, and what all their care costs with no subsidy. |

A line that begins with `#` is a comment, and indents don't matter. Amounts are in whole cents and
under a billion dollars. Percentages have up to four places, and go up to 1,000%.

Money left is earnings less what the family pays for care. Taxes and other benefits aren't counted.
NOTES.md has the choices, such as rounding, that an office should confirm.

## What's proved and what's tested
Proved, for any rules once they're read, and for every calculation that finishes:
- What a family keeps follows the rules at every cent, with each threshold on its stated side. It
  never pays more than the price of care, or less than nothing.
- The search finds all earnings, up to the end of the chart, where earning less would leave more,
  and no others. Each range ends where the earlier best is first regained, or else is flagged as
  running off. Its earlier best and its lowest point are exact.
- A threshold on the chart counts as a jump just when its two sides differ. The closed dot's amount
  is what the family really keeps there, and the open dot's is the other side.
- Each piece of the line stays between two neighboring thresholds, and its corners follow that one
  bracket's rules, so no piece slopes across a jump.

Only tested: reading the rules file, gathering the pieces, jumps and ranges that are on the chart,
that the pieces cover it and bend in the right places, and writing the SVG and the report. On
generated schedules, the line, the closed dots and the shading are compared with a plain model that
tries every cent.

# Notes

## Rules that must always hold
1. A bracket or a cutoff takes effect at its exact cent, on the side that its rule gives.
2. A fee that's under the schedule's minimum before rounding is brought up to it, and any other fee
   stays as it was. But whatever the copayment or the minimum, a family never pays more than its
   care costs, and never less than nothing.
3. Earnings are shaded if, and only if, the family would keep more by earning less. A shaded range
   ends at the first cent where the family regains its earlier best. If that isn't on the chart, the
   range is marked as running off it. Each "off the chart" mark names its own range, by its number
   in the table.
4. The picture bends where the fee does, so the line is less than a cent from what the family keeps.
5. A jump is never drawn as a slope. Its closed dot is what the family really keeps at that amount,
   and its open dot is the other side. In the plot of the change, the closed dot is the real change,
   and each side that differs from it has an open dot.
6. A mistake in the rules is refused, with its line. It's never guessed at or skipped. So a rule
   that steps back out of an indented `for` block is refused, and never given to only some sizes.
7. With no loss range and no warning, no raise from $0 to $999,999,999.99 loses money. The report
   and the SVG give the same warnings, and each names its one-cent raise exactly. "Before this
   chart" appears if, and only if, some loss range is regained at or below the chart's start, and
   names the raise that begins the lowest of them. "Past this chart" appears if, and only if, some
   one-cent raise to earnings past the chart's end, up to $999,999,999.99, loses money, and names
   the first.
8. At every cent of a "more" range the family really pays more under the new schedule, and at every
   cent of a "less" range it really pays less. Everywhere else its two payments are at most one cent
   apart. Each such range starts and ends at its exact cent, and the report and the SVG list the
   same ones.

## Other rules that a user would notice
### Amounts and loss ranges
- The copayment and the reductions are added with no rounding. The payment is rounded once, at the
  end, to the nearest cent, with half a cent going up.
- The rules test the same earnings that the chart shows. Other income is left out.
- Matching the earlier best ends a range. A raise that leaves exactly as much isn't a loss.
- Earnings are whole cents. Below a `from` threshold, the earlier best is what's kept one cent under
  it, and not the open dot.
- The earlier best is counted from $0, even if the chart starts higher.
- A second cliff that comes before the best is regained belongs to the same range.

### The picture
- The 4 pixels between dark edges go by their places as drawn, to a hundredth of a pixel. A range
  that starts off the chart has no edge, so it doesn't crowd out the next.
- A dark edge stops short of a corner that has an "off the chart" mark. Only the grid, with its line
  at $0, may cross a mark.
- A household's two plots share one scale. Different households may not. The plot of the change
  always includes $0, and is drawn even if nothing changes.
- The plot of the change goes by the rounded payments. So a threshold has dots just when a side
  differs by a whole cent after rounding, even outside a "more" or "less" range.
- `over $1,999.99` in one schedule and `from $2,000` in the other start at the same cent, so the
  plot of the change has one jump for both, or none if the payments jump alike. It's at the `from`
  amount, unless that's past the chart's end.
- A "more" or "less" band goes from the range's first cent on the chart to its last. One that would
  be too thin to see is widened.

### The rules file
- A schedule that has `for` lines must have all its rules under them, even a minimum fee. It can't
  cover a size twice, and must cover every sample household.
- Any kind of space counts as one character of indent, even a no-break space.
- A second minimum fee for the same rules is refused even if the two are equal, or one is $0.
- A schedule with no subsidy is written `cutoff from $0`.
- A name takes the rest of its line, even a `#` or words that look like a rule.
- The rules file has to be UTF-8. Any other isn't decoded, and is refused as a whole, with no line
  number.
- Lines end with LF or CR LF. A comment that goes on past any other kind of line break is refused.
- Only the first mistake that's found is reported. Each line is read by itself first, so one that
  can't be read may be reported ahead of earlier lines that don't fit together.
- The output is refused if it would overwrite the rules file. That guard compares only the two files
  named on the command line.

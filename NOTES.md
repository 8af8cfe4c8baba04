# Notes

## Rules that must always hold
1. A bracket or a cutoff takes effect at its exact cent, on the side that its rule gives.
2. A family never pays more than its care costs, and never less than nothing.
3. Earnings are shaded if, and only if, the family would keep more by earning less.
4. A shaded range ends at the first cent where the family regains its earlier best. If that isn't
   on the chart, the range is marked as running off it.
5. A jump is never drawn as a slope. Its closed dot is what the family really keeps at that amount,
   and its open dot is the other side. In the plot of the change, the closed dot is the real change,
   and each side that differs from it has an open dot.
6. A mistake in the rules is refused, with its line. It's never guessed at or skipped.
7. The "Past this chart" warning appears if, and only if, some one-cent raise to earnings past the
   chart's end, up to $999,999,999.99, loses money. It names the first such raise exactly.
8. The report and the SVG give the same warnings for the same household and schedule.
9. At every cent of a "more" range the family really pays more under the new schedule, and at every
   cent of a "less" range it really pays less. Everywhere else its two payments are at most one cent
   apart.
10. Each "more" or "less" range starts and ends at its exact cent, and the report and the SVG list
    the same ones.
11. A fee that's under the schedule's minimum before rounding is brought up to it, as far as rule 2
    allows. Any other fee stays as it was.
12. The picture bends where the fee does, so the line is less than a cent from what the family keeps.
13. A rule that steps back out of an indented `for` block is refused, and never given to only some
    sizes.
14. The "Before this chart" warning appears if, and only if, some loss range is regained at or below
    the chart's start. It names exactly the one-cent raise that begins the lowest of them.
15. With no loss range and neither warning, no raise from $0 to $999,999,999.99 loses money.
16. Each "off the chart" mark names its own range, by its number in the table.

## Other rules that a user would notice
- The copayment and the reductions are added exactly, and brought up to any minimum fee. The total
  is then rounded once, to the nearest cent, with half a cent going up.
- Only childcare counts against earnings, and the rules test those same earnings. Taxes, other
  benefits and other income are left out.
- A copayment or a minimum fee that comes to more than the price of care is charged as the price. So
  a family whose care costs less than the minimum pays only the price.
- Matching the earlier best ends a range. A raise that leaves exactly as much isn't a loss.
- Earnings are whole cents. Below a `from` threshold, the earlier best is what's kept one cent under
  it, and not the open dot.
- The earlier best is counted from $0, even if the chart starts higher. A range that began before
  the chart is marked "range 1 starts off the chart".
- For a range that runs off the chart, the worst loss is the worst as far as the chart goes, and is
  given as "at least" that much.
- A second cliff that comes before the best is regained belongs to the same range.
- Each warning is a line of its own, directly under the loss ranges or "No raise on this chart loses
  money." In the SVG it's at least as easy to see as that sentence, even with the largest amounts.
- Each warning names one raise, even if a larger loss follows.
- The 4 pixels between dark edges go by their places as drawn, to a hundredth of a pixel. A range
  that starts off the chart has no edge, so it doesn't crowd out the next.
- The "off the chart" marks stay clear of lines, dots and other words, so a dark edge stops short of
  a corner that has one. Only the grid, with its line at $0, may cross them.
- A threshold whose two sides leave the same amount has no dots.
- A household's two plots share one scale. Different households may not. The plot of the change has
  its own, which includes $0, and it's drawn even if nothing changes.
- The plot of the change goes by the rounded payments. So a threshold has dots just when a side
  differs by a whole cent after rounding, even outside a "more" or "less" range.
- `over $1,999.99` in one schedule and `from $2,000` in the other start at the same cent, so the
  plot of the change has one jump for both, or none if the payments jump alike. It's at the `from`
  amount, unless that's past the chart's end.
- A "more" or "less" band goes from the range's first cent on the chart to its last. One that would
  be too thin to see is widened.
- A schedule that has `for` lines must have all its rules under them, with no size covered twice,
  and must cover every sample household. So a minimum fee above its first `for` line is refused.
- Sizes with no sample household aren't examined.
- Any kind of space counts as one character of indent, even a no-break space.
- A second minimum fee for the same rules is refused even if the two are equal, or one is $0.
- A schedule with no subsidy is written `cutoff from $0`.
- A name takes the rest of its line, even a `#` or words that look like a rule.
- The rules file has to be UTF-8. Any other isn't decoded, and is refused as a whole, with no line
  number.
- Lines end with LF or CR LF. A comment that goes on past any other kind of line break is refused.
- Only the first mistake that's found is reported, and nothing is saved. Each line is read by itself
  first, so one that can't be read may be reported ahead of earlier lines that don't fit together.
- The output is refused if it would overwrite the rules file. That guard compares only the two files
  named on the command line.

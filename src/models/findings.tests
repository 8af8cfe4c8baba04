// A slow model of a household's loss ranges, jumps and warnings, and of the rows that should be
// printed for them. It tries every cent, and calls none of the program's code.
import ../fees { Budget }
import ../line { Span }
import ../offices { dollars }
import ./payments { model_kept, model_kept_under }

pub type Row = List<Text>

pub data Shortfall { earnings: Int, kept: Int, best: Int }

// All the earnings up to the chart's end that leave less than some lower earnings do, but for those
// that are too far to its left to matter.
pub fn shortfalls(budget: Budget, span: Span) -> List<Shortfall> {
  // A family pays from nothing to the price. So its best is never further back than that, and nor
  // is the start of a range.
  start = max(span.first - 2 * budget.household.price - 2, 0)
  var found = List<Shortfall>(), best = model_kept(budget, start)
  for earnings in start..=span.last {
    kept = model_kept(budget, earnings)
    best = max(best, kept)
    if kept < best { found.push(Shortfall { earnings, kept, best }) }
  }

  found
}

// Where the lowest range begins, if it's regained at or below `start`, by trying every cent.
pub fn model_drop_before(budget: Budget, start: Int) -> Int? {
  // Below all the other rules only the first copay applies, and it loses nothing at 100% or less.
  var calm = start
  for tier in budget.rules.tiers[1..] { calm = min(calm, max(tier.start.amount - 1, 0)) }
  for each in budget.rules.reductions { calm = min(calm, each.start) }
  if budget.rules.tiers[0].kind is :copay(copay) and copay.of_income > 1_000_000 { calm = 0 }

  var best = model_kept(budget, calm), begun: Int? = none
  for earnings in calm..=start {
    kept = model_kept(budget, earnings)
    if kept >= best and begun is not none { return begun }
    if kept < best and begun is none { begun = earnings }
    best = max(best, kept)
  }

  none
}

// The lowest earnings above `end` that leave less than one cent lower does, by trying every cent.
pub fn model_drop_past(budget: Budget, end: Int) -> Int? {
  // Past the last earnings in the rules, the copay and the reductions grow at one rate. A rate of
  // 100% or less loses nothing, and a higher one adds a cent or more each time. Once they reach the
  // price, the payment stops there, whatever the minimum is.
  var settled = end
  for tier in budget.rules.tiers { settled = max(settled, tier.start.amount) }
  for each in budget.rules.reductions { settled = max(settled, each.end else each.start) }

  for earnings in end + 1..=min(settled + budget.household.price + 2, 999_999_999_99) {
    if model_kept(budget, earnings) < model_kept(budget, earnings - 1) { return earnings }
  }

  none
}

fn loss_rows(budget: Budget, span: Span) -> List<Row> {
  var ranges = List<List<Shortfall>>(), previous = -1
  for short in shortfalls(budget, span) {
    if ranges.is_empty() or short.earnings > previous + 1 { ranges.push([]) }
    ranges[ranges.size - 1].push(short)
    previous = short.earnings
  }

  var rows = List<Row>()
  for range in ranges {
    last = range[range.size - 1].earnings
    if last < span.first { continue }
    lowest = range.map(short => short.kept).min() else panic("a range has a cent")
    rows.push([
      "{rows.size + 1}",
      dollars(range[0].earnings),
      if last == span.last { "off the chart" } else { dollars(last + 1) },
      dollars(range[0].best),
      (if last == span.last { "at least " } else { "" }) + dollars(range[0].best - lowest),
      range.filter(short => short.kept == lowest).map(short => dollars(short.earnings)).join("|"),
    ])
  }

  rows
}

fn jump_rows(budget: Budget, span: Span) -> List<Row> {
  var rows = List<Row>()
  tiers = budget.rules.tiers
  for i in 1..tiers.size {
    at = tiers[i].start.amount
    below = model_kept_under(budget, tiers[i - 1].kind, at)
    above = model_kept_under(budget, tiers[i].kind, at)
    if at < span.first or at > span.last or below == above { continue }
    kind = if tiers[i].kind == :cutoff { "Cutoff" } else { "Bracket" }
    side = if tiers[i].start.side == :over { "over" } else { "from" }
    closed = model_kept(budget, at)
    rows.push([
      "{kind} {side} {dollars(at)}",
      dollars(closed),
      dollars(if closed == below { above } else { below }),
      if above > below { "+{dollars(above - below)}" } else { dollars(above - below) },
    ])
  }

  rows
}

// Several cents may tie for the worst, so that cell lists them all, with bars between them.
pub fn expected_rows(budget: Budget, span: Span) -> List<Row> {
  ranges = loss_rows(budget, span)
  jumps = jump_rows(budget, span)
  var rows = List<Row>()
  if ranges.is_empty() {
    rows.push(["No raise on this chart loses money."])
  } else {
    rows.push(["Loss range", "Starts at", "Regained at", "Earlier best", "Worst loss", "Worst at"])
  }

  rows.extend(ranges)
  if model_drop_before(budget, span.first) is some(at) {
    rows.push(["Before this chart, a raise from {dollars(at - 1)} to {dollars(at)} loses money."])
  }

  if model_drop_past(budget, span.last) is some(at) {
    rows.push(["Past this chart, a raise from {dollars(at - 1)} to {dollars(at)} loses money."])
  }

  if not jumps.is_empty() { rows.push(["Jump", "Closed dot", "Open dot", "Change"]) }
  rows + jumps
}

// Where the printed rows chose one of the cents that tie, expects that one.
pub fn with_ties_settled(take expected: List<Row>, printed: [Row]) -> List<Row> {
  for index, row in printed {
    if row.last() is some(chosen) and edit expected.get(index) is some(cells) {
      if cells[cells.size - 1].split('|').has(chosen) { cells[cells.size - 1] = chosen }
    }
  }

  expected
}

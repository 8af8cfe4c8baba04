// The line of money left after childcare, in exact cents and ready to draw or list.
import ./fees { Budget, Tier, is_straight, left_under, money_left, tier_of }
import ./losses { Loss }
import ./money { Cents }

part proofs/line

// The earnings that the chart shows, with both ends included.
pub data Span { first: Cents, last: Cents } where first < last

pub data Point { earnings: Cents, kept: Int }

// An unbroken part of the line. Each tier has its own, so nothing joins the two sides of a jump.
pub data Run { points: List<Point> }

// A break in the line where `tier` starts. At the threshold's own amount, the tier below would
// leave `before`, and this one would leave `after`.
pub data Jump { tier: Tier, before: Int, after: Int }

pub data Line { runs: List<Run>, jumps: List<Jump>, losses: List<Loss> }

// A run goes from its tier's threshold to the next tier's, whichever side each of them is on, as
// far as the chart shows them.
spec fn left_edge(budget: Budget, tier: Size, span: Span) -> Int {
  if budget.rules.tiers.get(tier) is some(own) and own.start.amount > span.first {
    own.start.amount
  } else {
    span.first
  }
}

spec fn right_edge(budget: Budget, tier: Size, span: Span) -> Int {
  if budget.rules.tiers.get(tier + 1) is some(next) and next.start.amount < span.last {
    next.start.amount
  } else {
    span.last
  }
}

// The run goes from edge to edge and no further, all of it follows one tier's rules, and it misses
// no bend.
spec fn traces(run: Run, budget: Budget, tier: Size, span: Span) -> Bool {
  points = run.points
  tier < budget.rules.tiers.size
    and points.size > 0
    and points[0].earnings == left_edge(budget, tier, span)
    and points[points.size - 1].earnings == right_edge(budget, tier, span)
    and every point in points {
      left_edge(budget, tier, span) <= point.earnings <= right_edge(budget, tier, span)
        and point.kept == left_under(budget, budget.rules.tiers[tier].charge, point.earnings)
    }
    and every i in 1..points.size { joins(points[i - 1], points[i], budget) }
}

spec fn joins(left: Point, right: Point, budget: Budget) -> Bool {
  left.earnings < right.earnings
    and is_straight(budget, left.earnings, left.kept, right.earnings, right.kept)
}

// The closed dot: what the household really keeps at the threshold's amount.
pub fn Jump.closed(self) -> Int {
  if @tier.start.side == :over { @before } else { @after }
}

// The open dot: where the line on the other side would end.
pub fn Jump.open(self) -> Int {
  if @tier.start.side == :over { @after } else { @before }
}

pub fn Line.new(budget: Budget, span: Span) -> Line {
  var runs = List<Run>(), jumps = List<Jump>()
  for tier in 0..budget.rules.tiers.size {
    if run_of(budget, tier, span) is some(run) { runs.push(run) }
    if tier > 0 and jump_into(budget, tier, span) is some(jump) { jumps.push(jump) }
  }

  // The search starts from no earnings, since the earlier best may be to the left of the chart.
  shown = losses.find(budget, span.last).filter(loss => loss.last >= span.first)
  Line { runs, jumps, losses: shown }
}

// Returns none if the threshold is off the chart, or the two tiers meet there.
fn jump_into(budget: Budget, index: Size, span: Span) -> Jump? {
  require 0 < index < budget.rules.tiers.size
  spec entered = budget.rules.tiers[index]
  spec at = entered.start.amount
  spec below = left_under(budget, budget.rules.tiers[index - 1].charge, at)
  spec above = left_under(budget, entered.charge, at)
  claim (result is not none) == (span.first <= at <= span.last and below != above)
  claim if result is some(jump) {
    jump.tier == entered
      and jump.before == below
      and jump.after == above
      and jump.closed() == money_left(budget, at)
      and jump.open() == below + above - jump.closed()
  }

  tier = budget.rules.tiers[index]
  amount = tier.start.amount
  before = budget.kept_in(index - 1, amount)
  after = budget.kept_in(index, amount)
  if span.first <= amount <= span.last and before != after {
    Jump { tier, before, after }
  } else {
    none
  }
}

// Returns none if the tier is off the chart.
fn run_of(budget: Budget, tier: Size, span: Span) -> Run? {
  require tier < budget.rules.tiers.size
  claim (result is not none) == (left_edge(budget, tier, span) <= right_edge(budget, tier, span))
  claim if result is some(run) { traces(run, budget, tier, span) }

  tiers = budget.rules.tiers
  left = max(tiers[tier].start.amount, span.first)
  right = if tiers.get(tier + 1) is some(next) {
    min(next.start.amount, span.last)
  } else {
    span.last
  }

  if left > right { return none }

  points = corners(budget, left, right)
    .map(earnings => Point { earnings, kept: budget.kept_in(tier, earnings) })
  prove every i in 1..points.size { joins(points[i - 1], points[i], budget) } by {
    neighbors_join(budget, tier, span, points[i - 1], points[i])
  }

  Run { points }
}

// The two are a cent apart, or else they're the ends of a straight line in one tier.
spec fn has_no_corner(budget: Budget, first: Int, last: Int) -> Bool {
  last == first + 1
    or (first < last
      and tier_of(budget.rules.tiers, first) == tier_of(budget.rules.tiers, last)
      and is_straight(budget, first, money_left(budget, first), last, money_left(budget, last)))
}

// Returns the ends of the stretches from `left` to `right`, between which the line is straight.
fn corners(budget: Budget, left: Cents, right: Cents) -> List<Cents> {
  require left <= right
  claim every earnings in result { left <= earnings <= right }
  claim result.size > 0 and result[0] == left and result[result.size - 1] == right
  claim every i in 1..result.size { has_no_corner(budget, result[i - 1], result[i]) }

  var found = List<Cents>(), first = left
  loop {
    invariant left <= first <= right
    invariant if found.size == 0 {
      first == left
    } else {
      found[0] == left and found[found.size - 1] == first - 1
    }

    invariant every i in 1..found.size { has_no_corner(budget, found[i - 1], found[i]) }

    last = budget.stretch_end(first, right)
    found.push(first)
    if last > first { found.push(last) }
    if last == right { return found }
    first = last + 1
  }
}

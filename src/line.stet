// The line of money left after childcare, in exact cents and ready to draw or list.
import ./fees { Budget, Rules, Tier, is_straight, left_under, money_left, never_falls, tier_of }
import ./losses { Loss, beats_all_lower, is_correct, is_shaded }
import ./money { Cents, max_cents, promised_limit }

part specs/line, proofs/line

// The earnings that the chart shows, with both ends included.
pub data Span { first: Cents, last: Cents } where first < last

pub data Point { earnings: Cents, kept: Int }

// An unbroken part of the line. Each tier has its own, so nothing joins the two sides of a jump.
pub data Run { points: List<Point> }

// A break in the line where `tier` starts. At the threshold's own amount, the tier below would
// leave `before`, and this one would leave `after`.
pub data Jump { tier: Tier, before: Int, after: Int }

pub data Raise { from: Cents, to: Cents }

pub data Line {
  runs: List<Run>,
  jumps: List<Jump>,
  losses: List<Loss>,
  drop_before_start: Raise?,  // the one-cent raise that begins the lowest range below the chart
  drop_past_end: Raise?,      // the first one-cent raise past the chart's end that loses money
}

// The closed dot: what the household really keeps at the threshold's amount.
pub fn Jump.closed(self) -> Int {
  if @tier.start.side == :over { @before } else { @after }
}

// The open dot: where the line on the other side would end.
pub fn Jump.open(self) -> Int {
  if @tier.start.side == :over { @after } else { @before }
}

pub fn Line.new(budget: Budget, span: Span) -> Line {
  claim are_the_runs(result.runs, budget, span)
  claim are_the_jumps(result.jumps, budget, span)
  claim are_the_losses(result.losses, budget, span)
  claim is_the_drop_before(result.drop_before_start, budget, span)
  claim is_the_drop_past(result.drop_past_end, budget, span)

  // Whatever a family earns, it can find what it keeps on the line.
  claim every earnings in span.first..=span.last {
    any run in result.runs { shows(run, budget, earnings) }
  }

  // A family that earns the "regained at" amount has its best again, and not a cent sooner.
  claim every loss in result.losses {
    match loss.regained_at() {
      some(at) => money_left(budget, at) >= loss.best
        and every earnings in loss.first..at { money_left(budget, earnings) < loss.best }
      none => every earnings in loss.first..=span.last { money_left(budget, earnings) < loss.best }
    }
  }

  // Moving a cliff off the chart can't hide it. With no range and no warning, a family loses
  // nothing by a raise of any size, whatever it earns.
  claim if result.losses.is_empty()
      and result.drop_before_start is none
      and result.drop_past_end is none {
    never_falls(budget, 0, promised_limit)
  }

  // No jump can look like a slope.
  claim every run in result.runs {
    every tier in budget.rules.tiers { not (starts_at(run) < tier.start.amount < ends_at(run)) }
  }

  // So the claims above hold for all rules, with no exception for a hang or an overflow.
  claim terminates
  claim never panics

  runs = runs_on(budget, span)
  proof runs_show_all(runs, budget, span)
  proof runs_cross_nothing(runs, budget, span)

  // The search starts from no earnings, to find the ranges and earlier bests left of the chart.
  found = losses.find(budget, span.last)
  proof filter_keeps_order(found, span)
  Line {
    runs,
    jumps: jumps_on(budget, span),
    losses: found.filter(loss => loss.last >= span.first),
    drop_before_start: drop_before(found, span),
    drop_past_end: drop_past(budget, span),
  }
}

fn runs_on(budget: Budget, span: Span) -> List<Run> {
  claim are_the_runs(result, budget, span)

  spec tiers = budget.rules.tiers
  var runs = List<Run>()
  for tier in 0..budget.rules.tiers.size {
    invariant every run in runs {
      any done in 0..tier { traces(run, budget, done, span) }
    }

    invariant if runs.size == 0 {
      tier < tiers.size and tiers[tier].start.amount <= span.first
    } else {
      tier > 0 and is_unbroken(runs, span.first, right_edge(budget, tier - 1, span))
    }

    if run_of(budget, tier, span) is some(run) { runs.push(run) }
  }

  runs
}

fn jumps_on(budget: Budget, span: Span) -> List<Jump> {
  claim are_the_jumps(result, budget, span)

  spec tiers = budget.rules.tiers
  var jumps = List<Jump>()
  for tier in 1..budget.rules.tiers.size {
    invariant are_in_order(jumps)
    invariant every jump in jumps {
      jump.tier.start.first_cent() <= tiers[tier - 1].start.first_cent()
    }

    if jump_into(budget, tier, span) is some(jump) { jumps.push(jump) }
  }

  jumps
}

// Returns none unless the lowest range is regained by the chart's start.
fn drop_before(ranges: [Loss], span: Span) -> Raise? {
  lowest = try ranges.first()
  if lowest.last < span.first { Raise { from: lowest.first - 1, to: lowest.first } } else { none }
}

// Looks as far as any chart could show.
fn drop_past(budget: Budget, span: Span) -> Raise? {
  claim is_the_drop_past(result, budget, span)

  to = try losses.first_drop(budget, span.last, max_cents)
  Raise { from: to - 1, to }
}

// Returns none if the threshold is off the chart, or the two tiers meet there.
fn jump_into(budget: Budget, index: Size, span: Span) -> Jump? {
  require 0 < index < budget.rules.tiers.size
  claim (result is not none) == has_jump(budget, index, span)
  claim if result is some(jump) { marks(jump, budget, index, span) }

  tier = budget.rules.tiers[index]
  amount = tier.start.amount
  before = budget.kept_in(index - 1, amount)
  after = budget.kept_in(index, amount)
  if span.first <= amount <= span.last and before != after {
    Jump { tier, before, after }
  } else {
    none
  }
}

// Returns none if the tier is off the chart.
fn run_of(budget: Budget, tier: Size, span: Span) -> Run? {
  require tier < budget.rules.tiers.size
  claim (result is not none) == is_on_chart(budget, tier, span)
  claim if result is some(run) { traces(run, budget, tier, span) }

  tiers = budget.rules.tiers
  left = max(tiers[tier].start.amount, span.first)
  right = if tiers.get(tier + 1) is some(next) {
    min(next.start.amount, span.last)
  } else {
    span.last
  }

  if left > right { return none }

  points = corners(budget, left, right)
    .map(earnings => Point { earnings, kept: budget.kept_in(tier, earnings) })
  prove every i in 1..points.size { joins(points[i - 1], points[i], budget) } by {
    neighbors_join(budget, tier, span, points[i - 1], points[i])
  }

  Run { points }
}

// The two are a cent apart, or else they're the ends of a straight line in one tier.
spec fn has_no_corner(budget: Budget, first: Int, last: Int) -> Bool {
  last == first + 1
    or (first < last
      and tier_of(budget.rules.tiers, first) == tier_of(budget.rules.tiers, last)
      and is_straight(budget, first, money_left(budget, first), last, money_left(budget, last)))
}

// Returns the ends of the stretches from `left` to `right`, between which the line is straight.
pub fn corners(budget: Budget, left: Cents, right: Cents) -> List<Cents> {
  require left <= right
  claim every earnings in result { left <= earnings <= right }
  claim result.size > 0 and result[0] == left and result[result.size - 1] == right
  claim every i in 1..result.size { has_no_corner(budget, result[i - 1], result[i]) }

  var found = List<Cents>(), first = left
  loop {
    // The corners so far go from `left` to the cent before `first`.
    invariant if found.size == 0 {
      first == left
    } else {
      found[0] == left and found[found.size - 1] == first - 1
    }

    decreases right - first

    last = budget.stretch_end(first, right)
    found.push(first)
    if last > first { found.push(last) }
    if last == right { return found }
    first = last + 1
  }
}

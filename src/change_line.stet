// The line of the change in payment, new less old, in whole cents and ready to draw.
import ./changes { real_change }
import ./fees { Threshold }
import ./line { Span }
import ./money { Cents }
import ./plan { Sample }

pub data Corner { earnings: Cents, change: Int }

// A jump at a threshold's amount. `closed` is the real change there, and `open` has each side that
// differs from it.
pub data Dots { amount: Cents, closed: Int, open: List<Int> }

// A run ends at each threshold of either schedule, so nothing joins the two sides of a jump.
pub data ChangeLine { runs: List<List<Corner>>, jumps: List<Dots> }

pub fn ChangeLine.new(sample: Sample, span: Span) -> ChangeLine {
  // A closed dot is the real change, and there's never one without a jump.
  claim every dots in result.jumps {
    dots.closed == real_change(sample, dots.amount)
      and dots.open.size > 0
      and not dots.open.has(dots.closed)
  }

  breaks = thresholds_on(sample, span)
  runs = runs_between(sample, breaks, span)
  jumps = breaks.chunks_by(threshold => threshold.amount).filter_map(here => dots_at(sample, here))
  ChangeLine { runs, jumps }
}

// Returns both schedules' thresholds that are on the chart, in order. Two that start at the same
// cent count as one, even "over $1.99" and "from $2", since nobody's earnings lie between them.
fn thresholds_on(sample: Sample, span: Span) -> List<Threshold> {
  var found = (sample.under_old.rules.tiers[1..] + sample.under_new.rules.tiers[1..])
    .map(tier => tier.start)
    .filter(start => span.first <= start.amount <= span.last)

  // Of two such, the higher amount sorts first and is kept. That's the "from", so the jump is drawn
  // at the very cent where the payments change. An "over" stays if that cent is off the chart.
  found.sort_by(start => (start.first_cent(), -start.amount))
  found.dedup_by(start => start.first_cent())
  found
}

// A run goes from one threshold's amount to the next, and either end may be an open dot, where
// other tiers really apply. So its tiers are looked up at a cent that's certain to be in them.
fn runs_between(sample: Sample, breaks: [Threshold], span: Span) -> List<List<Corner>> {
  var runs = List<List<Corner>>(), left = span.first
  for threshold in breaks {
    cent_before = threshold.first_cent() - 1
    runs.push(run_of(sample, left, threshold.amount, tiers_at: cent_before))
    left = threshold.amount
  }

  // No threshold ends the last run, so it goes by the cent where it begins.
  first_cent = breaks.last()?.first_cent() else span.first
  runs.push(run_of(sample, left, span.last, tiers_at: first_cent))
  runs
}

// The change at `earnings`, under the two tiers that apply at `tiers_at`.
fn change_under(sample: Sample, earnings: Cents, tiers_at: Int) -> Int {
  require tiers_at >= 0

  sample.under_old.kept_in(sample.under_old.rules.tier_at(tiers_at), earnings)
    - sample.under_new.kept_in(sample.under_new.rules.tier_at(tiers_at), earnings)
}

// The change bends wherever either payment does.
fn run_of(sample: Sample, left: Cents, right: Cents, tiers_at: Int) -> List<Corner> {
  var bends =
    line.corners(sample.under_old, left, right) + line.corners(sample.under_new, left, right)
  bends.sort()
  bends.dedup()
  bends.map(earnings => Corner { earnings, change: change_under(sample, earnings, tiers_at) })
}

// The thresholds have the same amount. Returns none if neither side of it differs.
fn dots_at(sample: Sample, thresholds: [Threshold]) -> Dots? {
  amount = thresholds[0].amount
  closed = change_under(sample, amount, tiers_at: amount)
  open = thresholds
    .map(each => if each.side == :from { amount - 1 } else { amount + 1 })
    .map(beside => change_under(sample, amount, tiers_at: beside))
    .filter(change => change != closed)
  if open.is_empty() { none } else { Dots { amount, closed, open } }
}

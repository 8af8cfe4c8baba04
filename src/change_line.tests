import ./fees { Copay, Side, Tier }
import ./models/comparisons { model_change, model_change_as, model_gap, model_jumps, most }
import ./offices { office, short_scales }
import ./samples { Drawn, Earnings, bracket, budget_of, cutoff, flat, percent, sample_of }

const chart = Span { first: 0, last: 6000_00 }

// No copayment, and then this one.
fn step(side: Side, amount: Cents, copay: Cents) -> List<Tier> {
  [flat(:from, 0, 0), flat(side, amount, copay)]
}

fn jumps(before: [Tier], after: [Tier], span: Span = chart) -> List<Dots> {
  ChangeLine(sample_of(before, after), span).jumps
}

test "the closed dot is on the side that the rule gives, in either schedule" {
  free = [flat(:from, 0, 0)]
  expect jumps(free, step(:from, 2000_00, 70)) == [Dots { amount: 2000_00, closed: 70, open: [0] }]
  expect jumps(step(:over, 2000_00, 70), free) == [Dots { amount: 2000_00, closed: 0, open: [-70] }]
}

test "from in one schedule and over in the other give two open dots" {
  expect jumps(step(:from, 2000_00, 100), step(:over, 2000_00, 150))
    == [Dots { amount: 2000_00, closed: -100, open: [0, 50] }]
}

test "payments that jump alike have no dots" {
  side = each(Side.all)
  expect jumps(step(side, 2000_00, 100), [flat(:from, 0, 30), flat(side, 2000_00, 130)]) == []
}

test "two ways to write the same first cent show no change that nobody has" {
  (over, from) = (step(:over, 1999_99, 100), step(:from, 2000_00, 100))
  span = each(chart, Span { ..chart, last: 1999_99 }, Span { ..chart, first: 2000_00 })
  traced = ChangeLine(each(sample_of(over, from), sample_of(from, over)), span)
  expect traced.jumps == []
  expect traced.runs.all(run => run.all(corner => corner.change == 0))
}

test "two ways to write the same first cent make one jump, even at the chart's end" {
  (over, from) = (step(:over, 1999_99, 100), step(:from, 2000_00, 150))
  expect jumps(over, from) == [Dots { amount: 2000_00, closed: 50, open: [0] }]
  expect jumps(over, from, Span { ..chart, last: 1999_99 })
    == [Dots { amount: 1999_99, closed: 0, open: [50] }]
}

test "a threshold may be at the least amount, or the most" {
  after = [flat(:from, 0, 0), flat(:over, 0, 5), cutoff(:over, most)]
  expect jumps([flat(:from, 0, 0)], after, Span { first: 0, last: most })
    == [Dots { amount: 0, closed: 0, open: [5] }, Dots { amount: most, closed: 5, open: [900_00] }]
}

test "the line bends where either payment reaches the price" {
  before = [bracket(:from, 0, Copay { of_income: percent(20) })]
  after = [bracket(:from, 0, Copay { of_income: percent(30) })]
  [run] = ChangeLine(sample_of(before, after), chart).runs else panic("there's no threshold")
  expect run.has(Corner { earnings: 3000_00, change: 300_00 })
  expect run.has(Corner { earnings: 4500_00, change: 0 })
}

test "the line bends where either payment passes its minimum" {
  tiers = [bracket(:from, 0, Copay { of_income: percent(10) })]
  sample = Sample {
    under_old: budget_of(900_00, tiers, minimum: 20_00),
    under_new: budget_of(900_00, tiers, minimum: 50_00),
  }

  [run] = ChangeLine(sample, chart).runs else panic("there's no threshold")
  expect run.has(Corner { earnings: 200_00, change: 30_00 })
  expect run.has(Corner { earnings: 500_00, change: 0 })
}

// Each corner has the change that's really paid, or else is an open dot. Between corners, the line
// is less than a cent from the gap before rounding.
fn check_runs(sample: Sample, span: Span, traced: ChangeLine) {
  var reached = span.first
  for run in traced.runs {
    expect run[0].earnings == reached
    reached = run[run.size - 1].earnings
    for corner in run {
      expect corner.change == model_change(sample, corner.earnings)
        or traced.jumps.any(dots => dots.amount == corner.earnings and dots.open.has(corner.change))
    }

    for i in 1..run.size {
      (left, right) = (run[i - 1], run[i])
      width = right.earnings - left.earnings
      expect width > 0
      for earnings in left.earnings + 1..right.earnings {
        drawn = left.change * width + (right.change - left.change) * (earnings - left.earnings)
        expect (drawn * 1_000_000 - model_gap(sample, earnings) * width).abs() < width * 1_000_000
      }

      // Both ends follow the same brackets, so this piece doesn't slope across a jump.
      expect [left.earnings, right.earnings, left.earnings + width / 2].any(like => {
        left.change == model_change_as(sample, like, left.earnings)
          and right.change == model_change_as(sample, like, right.earnings)
      })
    }
  }

  expect reached == span.last
}

fn check_line(sample: Sample, span: Span) {
  traced = ChangeLine(sample, span)
  check_runs(sample, span, traced)
  expect traced.jumps == model_jumps(sample, span)
}

test "the runs and dots match a walk over every cent" (
  before: Drawn,
  after: Drawn,
  first: Earnings,
  width: Earnings,
) {
  under_new = Drawn { ..after, price: before.price }.budget()
  span = Span { first: each(0, first), last: first + width + 1 }
  check_line(Sample { under_old: before.budget(), under_new }, span)
}

test "a generated file's runs and dots match a walk over every cent" (seed: Int) {
  for scale in short_scales {
    meant = office(seed, scale).plan
    check_line(meant.samples[0], meant.span)
  }
}

import ./fees { Copay, Reduction }
import ./models/comparisons { model_change, model_changes, model_gap, model_pays, most }
import ./offices { Scale, office }
import ./samples { Drawn, bracket, budget_of, cutoff, flat, percent, sample_of }

// Each range's kind, its first and last cents, and where it's largest.
fn outline(sample: Sample) -> List<(Pays, Int, Int, Int)> {
  find(sample).map(each => (each.pays, Int(each.first), Int(each.last), Int(each.largest_at)))
}

test "a gap counts from exactly one cent, whichever way it goes" {
  free = [flat(:from, 0, 0)]
  slight = [bracket(:from, 0, Copay { of_income: 1 })]
  expect outline(sample_of(free, slight, most)) == [(:more, 10_000_00, most, most)]
  expect outline(sample_of(slight, free, most)) == [(:less, 10_000_00, most, most)]
}

test "charges that are both over the price are no change" {
  expect find(sample_of([flat(:from, 0, 950_00)], [flat(:from, 0, 990_00)])) == []
  expect find(sample_of([cutoff(:from, 0)], [flat(:from, 0, 990_00)])) == []
}

test "a range may be just the first cent, or just the last" {
  before = [flat(:from, 0, 5), flat(:over, 0, 0), cutoff(:over, most)]
  after = [flat(:from, 0, 0), cutoff(:from, most)]
  expect outline(sample_of(before, after)) == [(:less, 0, 0, 0), (:more, most, most, most)]
}

test "a steep slope goes from less to more with no cent between" {
  steep = [bracket(:from, 0, Copay { of_income: percent(1000) })]
  expect outline(sample_of([flat(:from, 0, 25)], steep))
    == [(:less, 0, 2, 0), (:more, 3, most, 90_00)]
}

test "a gap that stops growing is largest where it stops" {
  free = [flat(:from, 0, 0)]
  reduction = Reduction { rate: percent(10), start: 1000_00, end: 2000_00 }
  sample = Sample {
    under_old: budget_of(900_00, free),
    under_new: budget_of(900_00, free, [reduction]),
  }

  expect outline(sample) == [(:more, 1000_10, most, 2000_00)]
}

// The model can't walk to the largest amount, so a range that goes past its walk is compared only
// by its kind and its start.
fn check_against_walk(sample: Sample) {
  limit = 600
  found = find(sample).filter(range => range.first <= limit)
  walked = model_changes(sample, limit)
  expect found.map(range => (range.pays, range.first, min(range.last, limit)))
    == walked.map(range => (range.pays, range.first, Int(range.last)))
  for index, range in found {
    if range.largest_at <= limit { expect range == Change { ..walked[index], last: range.last } }
  }

  for earnings in 0..=limit {
    change = model_change(sample, earnings)
    expect match found.first_where(range => range.first <= earnings <= range.last)?.pays {
      some(:more) => change > 0
      some(:less) => change < 0
      none => change.abs() <= 1
    }
  }
}

test "the ranges match a walk over every cent" (before: Drawn, after: Drawn, seed: Int) {
  under_new = Drawn { ..after, price: before.price }.budget()
  check_against_walk(Sample { under_old: before.budget(), under_new })
  check_against_walk(office(seed, each(Scale.few_cents, Scale.few_dollars)).plan.samples[0])
}

test "at any size of amount, a range ends at its exact cents" (seed: Int, scale: Scale) {
  sample = office(seed, scale).plan.samples[0]
  for range in find(sample) {
    for earnings in [range.first, range.largest_at, range.last] {
      expect model_pays(sample, earnings) == range.pays
      expect model_gap(sample, earnings).abs() <= model_gap(sample, range.largest_at).abs()
    }

    expect range.first == 0 or model_pays(sample, range.first - 1) != range.pays
    expect range.last == most or model_pays(sample, range.last + 1) != range.pays
  }
}

// What the ranges have to hold, for the claims in changes.stet.
part of changes

// New less old before rounding, in millionths of a cent.
spec fn true_gap(sample: Sample, earnings: Int) -> Int {
  unrounded(sample.under_new, earnings) - unrounded(sample.under_old, earnings)
}

// New less old as they're really paid, which is how much less the family has left.
pub spec fn real_change(sample: Sample, earnings: Int) -> Int {
  money_left(sample.under_old, earnings) - money_left(sample.under_new, earnings)
}

spec fn is_under_a_cent(sample: Sample, earnings: Int) -> Bool {
  -1_000_000 < true_gap(sample, earnings) < 1_000_000
}

spec fn verdict(sample: Sample, earnings: Int) -> Pays? {
  if is_under_a_cent(sample, earnings) { return none }
  if true_gap(sample, earnings) > 0 { :more } else { :less }
}

spec fn really_pays(sample: Sample, pays: Pays, earnings: Int) -> Bool {
  match pays {
    :more => real_change(sample, earnings) > 0
    :less => real_change(sample, earnings) < 0
  }
}

spec fn are_alike(sample: Sample, first: Int, last: Int) -> Bool {
  every earnings in first..=last { verdict(sample, earnings) == verdict(sample, first) }
}

// No gap from `first` to `last` is wider than the one at `at`, and none below it is as wide.
spec fn is_widest(sample: Sample, at: Int, first: Int, last: Int) -> Bool {
  every earnings in first..=last {
    if earnings < at {
      true_gap(sample, earnings).abs() < true_gap(sample, at).abs()
    } else {
      true_gap(sample, earnings).abs() <= true_gap(sample, at).abs()
    }
  }
}

// All of the range is of its kind, and the cent on either side of it isn't. Its payments are the
// real ones, where the gap is widest.
spec fn is_correct(range: Change, sample: Sample) -> Bool {
  range.first <= range.largest_at <= range.last
    and verdict(sample, range.first) == range.pays
    and are_alike(sample, range.first, range.last)
    and (range.first == 0 or verdict(sample, range.first - 1) != range.pays)
    and (range.last == promised_limit or verdict(sample, range.last + 1) != range.pays)
    and is_widest(sample, range.largest_at, range.first, range.last)
    and range.old_payment == range.largest_at - money_left(sample.under_old, range.largest_at)
    and range.new_payment == range.largest_at - money_left(sample.under_new, range.largest_at)
}

spec fn is_listed(ranges: [Change], earnings: Int) -> Bool {
  any range in ranges { range.first <= earnings <= range.last }
}

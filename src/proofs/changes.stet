// Why the gap only rises, only falls or stays level along a stretch of both schedules, and
// why rounding can't turn it around.
part of changes

spec fn is_steady(sample: Sample, first: Int, last: Int) -> Bool {
  rise = true_gap(sample, last) - true_gap(sample, first)
  every low in first..=last {
    every high in low + 1..=last {
      (true_gap(sample, high) - true_gap(sample, low)).sign() == rise.sign()
    }
  }
}

proof fn gap_is_steady(sample: Sample, first: Int, old_end: Int, new_end: Int) {
  require first <= old_end and grows_evenly(sample.under_old, first, old_end)
  require first <= new_end and grows_evenly(sample.under_new, first, new_end)
  claim is_steady(sample, first, min(old_end, new_end))

  last = min(old_end, new_end)
  step = true_gap(sample, first + 1) - true_gap(sample, first)
  prove every earnings in first..=last {
    true_gap(sample, earnings) == true_gap(sample, first) + step * (earnings - first)
  }

  prove every low in first..=last {
    every high in low + 1..=last {
      (true_gap(sample, high) - true_gap(sample, low)).sign() == step.sign()
    }
  } by {
    // The gap moves by the same step at each cent, so it can't turn or pause.
    prove true_gap(sample, high) - true_gap(sample, low) == step * (high - low)
  }
}

// Each payment is rounded by half a cent at most, and a tie goes the same way in both.
proof fn rounding_moves_little(sample: Sample, earnings: Int) {
  require earnings >= 0
  claim -1_000_000
    < real_change(sample, earnings) * 1_000_000 - true_gap(sample, earnings)
    < 1_000_000
}

proof fn ranges_survive_rounding(ranges: [Change], sample: Sample) {
  require every range in ranges { is_correct(range, sample) }
  claim every range in ranges {
    every earnings in range.first..=range.last {
      really_pays(sample, range.pays, earnings)
        and real_change(sample, earnings).abs() <= (range.new_payment - range.old_payment).abs() + 1
    }
  } by {
    rounding_moves_little(sample, earnings)
    rounding_moves_little(sample, range.largest_at)
  }
}

// Finds the ranges of earnings where a household pays more, or less, under the new schedule.
//
// It compares the payments before rounding, since rounded ones flicker by a cent where the
// schedules are close. Within a stretch of both schedules, the gap between them is a straight line.
// So each search looks at the ends of those stretches, and bisects the one that holds its answer.
import ./fees { grows_evenly, money_left, unrounded }
import ./money { Cents, max_cents, promised_limit, whole }
import ./plan { Sample }

part specs/changes, proofs/changes

pub type Pays = more | less

pub data Change {
  pays: Pays,
  first: Cents,
  last: Cents,
  largest_at: Cents,  // the lowest earnings at which the gap is widest
  old_payment: Int,   // what's really paid at `largest_at`
  new_payment: Int,
}

// Returns the ranges at all earnings, in order.
pub fn find(sample: Sample) -> List<Change> {
  claim every range in result { is_correct(range, sample) }
  claim every i in 1..result.size { result[i - 1].last < result[i].first }
  claim every earnings in 0..=promised_limit {
    is_listed(result, earnings) or is_under_a_cent(sample, earnings)
  }

  // Nobody is told that they'll pay more, or less, unless they really will.
  claim every range in result {
    every earnings in range.first..=range.last { really_pays(sample, range.pays, earnings) }
  }

  // And nobody else's payment changes by more than a cent.
  claim every earnings in 0..=promised_limit {
    is_listed(result, earnings) or -1 <= real_change(sample, earnings) <= 1
  }

  // Rounding can make the change larger elsewhere in a range than the table says, but only a cent.
  claim every range in result {
    every earnings in range.first..=range.last {
      real_change(sample, earnings).abs() <= (range.new_payment - range.old_payment).abs() + 1
    }
  }

  claim terminates
  claim never panics

  var found = List<Change>(), first: Cents = 0
  loop {
    invariant every range in found { is_correct(range, sample) and range.last < first }
    invariant every earnings in 0..first {
      is_listed(found, earnings) or is_under_a_cent(sample, earnings)
    }

    invariant first == 0 or verdict(sample, first - 1) != verdict(sample, first)
    decreases max_cents - first

    last = alike_until(sample, first)
    if pays_at(sample, first) is some(pays) {
      largest_at = widest_between(sample, first, last)
      old_payment = sample.under_old.payment(largest_at)
      new_payment = sample.under_new.payment(largest_at)
      found.push(Change { pays, first, last, largest_at, old_payment, new_payment })
    }

    if last == max_cents {
      proof ranges_survive_rounding(found, sample)
      return found
    }

    first = last + 1
  }
}

// The new payment less the old, in millionths of a cent.
fn gap(sample: Sample, earnings: Cents) -> Int {
  claim result == true_gap(sample, earnings)

  sample.under_new.unrounded_payment(earnings) - sample.under_old.unrounded_payment(earnings)
}

// Returns none if the payments are less than a cent apart.
fn pays_at(sample: Sample, earnings: Cents) -> Pays? {
  claim result == verdict(sample, earnings)

  extra = gap(sample, earnings)
  if extra >= whole { :more } else if extra <= -whole { :less } else { none }
}

// Returns the last cent, up to `limit`, before either schedule bends or jumps.
fn shared_stretch_end(sample: Sample, first: Cents, limit: Cents) -> Cents {
  require first <= limit
  claim first <= result <= limit
  claim is_steady(sample, first, result)

  old_end = sample.under_old.stretch_end(first, limit)
  new_end = sample.under_new.stretch_end(first, limit)
  proof gap_is_steady(sample, first, old_end, new_end)
  min(old_end, new_end)
}

// Returns the last cent of the unbroken run of earnings that compare as `start` does.
fn alike_until(sample: Sample, start: Cents) -> Cents {
  claim start <= result and are_alike(sample, start, result)
  claim result == promised_limit or verdict(sample, result + 1) != verdict(sample, start)

  pays = pays_at(sample, start)
  var first = start
  loop {
    invariant start <= first and are_alike(sample, start, first)
    decreases max_cents - first

    last = shared_stretch_end(sample, first, max_cents)
    if pays_at(sample, last) != pays { return last_alike(sample, first, last) }
    if last == max_cents or pays_at(sample, last + 1) != pays { return last }
    first = last + 1
  }
}

// The two ends of a stretch compare differently. Returns the last cent that's like `first`.
fn last_alike(sample: Sample, first: Cents, last: Cents) -> Cents {
  proved require first < last and verdict(sample, first) != verdict(sample, last)
  claim first <= result < last
  claim verdict(sample, result) == verdict(sample, first)
  claim verdict(sample, result + 1) != verdict(sample, first)

  pays = pays_at(sample, first)
  var before = first, after = last
  while after - before > 1 {
    invariant first <= before < after <= last

    middle = before + (after - before) / 2
    if pays_at(sample, middle) == pays { before = middle } else { after = middle }
  }

  before
}

// Returns the lowest earnings from `start` to `limit` at which the gap is widest.
fn widest_between(sample: Sample, start: Cents, limit: Cents) -> Cents {
  require start <= limit
  claim start <= result <= limit and is_widest(sample, result, start, limit)

  var widest_at = start, first = start
  loop {
    invariant start <= widest_at <= first <= limit
      and is_widest(sample, widest_at, start, first - 1)
    decreases limit - first

    last = shared_stretch_end(sample, first, limit)
    if gap(sample, first).abs() > gap(sample, widest_at).abs() { widest_at = first }
    if gap(sample, last).abs() > gap(sample, widest_at).abs() { widest_at = last }
    if last == limit { return widest_at }
    first = last + 1
  }
}

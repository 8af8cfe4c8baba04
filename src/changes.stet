// Finds the ranges of earnings where a household pays more, or less, under the new schedule.
//
// It compares the payments before rounding, since rounded ones flicker by a cent where the
// schedules are close. Within a stretch of both schedules, the gap between them is a straight line.
// So each search looks at the ends of those stretches, and bisects the one that holds its answer.
import ./money { Cents, max_cents, whole }
import ./plan { Sample }

pub type Pays = more | less

pub data Change {
  pays: Pays,
  first: Cents,
  last: Cents,
  largest_at: Cents,  // the lowest earnings at which the gap is widest
  old_payment: Int,   // what's really paid at `largest_at`
  new_payment: Int,
}

// Returns the ranges at all earnings, in order.
pub fn find(sample: Sample) -> List<Change> {
  var found = List<Change>(), first: Cents = 0
  loop {
    last = alike_until(sample, first)
    if pays_at(sample, first) is some(pays) {
      largest_at = widest_between(sample, first, last)
      old_payment = sample.under_old.payment(largest_at)
      new_payment = sample.under_new.payment(largest_at)
      found.push(Change { pays, first, last, largest_at, old_payment, new_payment })
    }

    if last == max_cents { return found }
    first = last + 1
  }
}

// The new payment less the old, in millionths of a cent.
fn gap(sample: Sample, earnings: Cents) -> Int {
  sample.under_new.exact_payment(earnings) - sample.under_old.exact_payment(earnings)
}

// Returns none if the payments are less than a cent apart.
fn pays_at(sample: Sample, earnings: Cents) -> Pays? {
  extra = gap(sample, earnings)
  if extra >= whole { :more } else if extra <= -whole { :less } else { none }
}

// Returns the last cent, up to `limit`, before either schedule bends or jumps.
fn shared_stretch_end(sample: Sample, first: Cents, limit: Cents) -> Cents {
  require first <= limit

  min(sample.under_old.stretch_end(first, limit), sample.under_new.stretch_end(first, limit))
}

// Returns the last cent of the unbroken run of earnings that compare as `start` does.
fn alike_until(sample: Sample, start: Cents) -> Cents {
  pays = pays_at(sample, start)
  var first = start
  loop {
    last = shared_stretch_end(sample, first, max_cents)
    if pays_at(sample, last) != pays { return last_alike(sample, first, last) }
    if last == max_cents or pays_at(sample, last + 1) != pays { return last }
    first = last + 1
  }
}

// The two ends of a stretch compare differently. Returns the last cent that's like `first`.
fn last_alike(sample: Sample, first: Cents, last: Cents) -> Cents {
  pays = pays_at(sample, first)
  var before = first, after = last
  while after - before > 1 {
    middle = before + (after - before) / 2
    if pays_at(sample, middle) == pays { before = middle } else { after = middle }
  }

  before
}

// Returns the lowest earnings from `start` to `limit` at which the gap is widest.
fn widest_between(sample: Sample, start: Cents, limit: Cents) -> Cents {
  require start <= limit

  var widest_at = start, first = start
  loop {
    last = shared_stretch_end(sample, first, limit)
    if gap(sample, first).abs() > gap(sample, widest_at).abs() { widest_at = first }
    if gap(sample, last).abs() > gap(sample, widest_at).abs() { widest_at = last }
    if last == limit { return widest_at }
    first = last + 1
  }
}

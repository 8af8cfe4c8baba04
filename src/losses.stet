// Finds the ranges of earnings where a household would keep more by earning less.
//
// Within a stretch, what's kept only rises or only falls. So each search looks at the ends of the
// stretches, and bisects the one that holds its answer.
import ./fees { Budget, money_left, never_falls, never_rises }
import ./money { Cents }

pub data Loss {
  first: Cents,      // the lowest earnings that leave the household short
  last: Cents,       // the highest, as far as the search went
  runs_off: Bool,    // whether the search ended before the best was regained
  best: Int,         // what's kept one cent before `first`
  lowest: Int,       // the least that's kept in the range
  lowest_at: Cents,  // earnings that leave that little
}

// The earnings at which the household first has its earlier best again.
pub fn Loss.regained_at(self) -> Int? {
  if @runs_off { none } else { @last + 1 }
}

// All of the range leaves less than its best, which no lower earnings beat. It ends on the cent
// before that best is regained, or else it's marked as running off at the limit.
pub spec fn is_correct(loss: Loss, budget: Budget, limit: Int) -> Bool {
  0 < loss.first <= loss.lowest_at <= loss.last <= limit
    and loss.best == money_left(budget, loss.first - 1)
    and loss.lowest == money_left(budget, loss.lowest_at)
    and every lower in 0..loss.first { money_left(budget, lower) <= loss.best }
    and every earnings in loss.first..=loss.last {
      loss.lowest <= money_left(budget, earnings) < loss.best
    }
    and loss.runs_off == (loss.last == limit)
    and (loss.runs_off or money_left(budget, loss.last + 1) >= loss.best)
}

pub spec fn is_shaded(found: [Loss], earnings: Int) -> Bool {
  any loss in found { loss.first <= earnings <= loss.last }
}

pub spec fn beats_all_lower(budget: Budget, earnings: Int) -> Bool {
  every lower in 0..earnings { money_left(budget, lower) <= money_left(budget, earnings) }
}

// Returns the ranges between no earnings and `limit`, in order.
pub fn find(budget: Budget, limit: Cents) -> List<Loss> {
  claim every loss in result { is_correct(loss, budget, limit) }
  claim every i in 1..result.size { result[i - 1].last < result[i].first }

  // No raise costs a household money without a warning.
  claim every earnings in 0..=limit {
    is_shaded(result, earnings) or beats_all_lower(budget, earnings)
  }

  // Nothing is lost below the first range.
  claim never_falls(budget, 0, if result.is_empty() { limit } else { result[0].first - 1 })

  var found = List<Loss>(), best_at: Cents = 0
  loop {
    invariant best_at <= limit and beats_all_lower(budget, best_at)
    invariant never_falls(budget, 0, if found.is_empty() { best_at } else { found[0].first - 1 })
    invariant every loss in found { is_correct(loss, budget, limit) and loss.last < best_at }
    invariant every earnings in 0..=best_at {
      is_shaded(found, earnings) or beats_all_lower(budget, earnings)
    }

    first = first_drop(budget, best_at, limit) else return found
    best = budget.kept(first - 1)
    regained = first_reaching(budget, best, first, limit)
    last = if regained is some(at) { at - 1 } else { limit }
    lowest_at = lowest_between(budget, first, last)
    lowest = budget.kept(lowest_at)
    found.push(Loss { first, last, runs_off: regained is none, best, lowest, lowest_at })
    best_at = regained else return found
  }
}

// Returns the first earnings above `start` that leave less than the cent before them does.
pub fn first_drop(budget: Budget, start: Cents, limit: Cents) -> Cents? {
  require start <= limit
  claim match result {
    some(drop) => start < drop <= limit
      and never_falls(budget, start, drop - 1)
      and money_left(budget, drop) < money_left(budget, drop - 1)
    none => never_falls(budget, start, limit)
  }

  var first = start
  loop {
    invariant start <= first <= limit and never_falls(budget, start, first)

    last = budget.stretch_end(first, limit)
    level = budget.kept(first)
    if budget.kept(last) < level { return crossing(budget, level, first, last) }
    if last == limit { return none }
    if budget.kept(last + 1) < budget.kept(last) { return last + 1 }
    first = last + 1
  }
}

// Returns the first earnings from `start` on that leave at least `level`.
fn first_reaching(budget: Budget, level: Int, start: Cents, limit: Cents) -> Cents? {
  require start <= limit
  claim if result is some(at) { start <= at <= limit and money_left(budget, at) >= level }
  claim every earnings in start..=limit {
    (result is some(at) and at <= earnings) or money_left(budget, earnings) < level
  }

  var first = start
  loop {
    if budget.kept(first) >= level { return first }
    last = budget.stretch_end(first, limit)
    if budget.kept(last) >= level { return crossing(budget, level, first, last) }
    if last == limit { return none }
    first = last + 1
  }
}

// What's kept is below `level` at just one of `first` and `last`. Returns the cent where that
// changes.
fn crossing(budget: Budget, level: Int, first: Cents, last: Cents) -> Cents {
  proved require first < last
  proved require (money_left(budget, first) < level) != (money_left(budget, last) < level)
  claim first < result <= last
  claim (money_left(budget, result - 1) < level) == (money_left(budget, first) < level)
  claim (money_left(budget, result) < level) == (money_left(budget, last) < level)

  starts_below = budget.kept(first) < level
  var before = first, after = last
  while after - before > 1 {
    invariant first <= before < after <= last

    middle = before + (after - before) / 2
    if (budget.kept(middle) < level) == starts_below { before = middle } else { after = middle }
  }

  after
}

// Returns earnings from `start` to `limit` that leave the least.
fn lowest_between(budget: Budget, start: Cents, limit: Cents) -> Cents {
  require start <= limit
  claim start <= result <= limit
  claim every earnings in start..=limit {
    money_left(budget, result) <= money_left(budget, earnings)
  }

  var lowest_at = start, first = start
  loop {
    invariant start <= lowest_at <= first <= limit
    invariant every earnings in start..first {
      money_left(budget, lowest_at) <= money_left(budget, earnings)
    }

    last = budget.stretch_end(first, limit)
    if budget.kept(first) < budget.kept(lowest_at) { lowest_at = first }
    if budget.kept(last) < budget.kept(lowest_at) { lowest_at = last }
    if last == limit { return lowest_at }
    first = last + 1
  }
}

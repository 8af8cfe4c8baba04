// Finds the ranges of earnings where a household would keep more by earning less.
//
// Within a stretch, what's kept only rises or only falls. So each search looks at the ends of the
// stretches, and bisects the one that holds its answer.
import ./fees { Budget }
import ./money { Cents }

pub data Loss {
  first: Cents,      // the lowest earnings that leave the household short
  last: Cents,       // the highest, as far as the search went
  runs_off: Bool,    // whether the search ended before the best was regained
  best: Int,         // what's kept one cent before `first`
  lowest_at: Cents,  // the earnings that leave the least
}

// The earnings at which the household first has its earlier best again.
pub fn Loss.regained_at(self) -> Int? {
  if @runs_off { none } else { @last + 1 }
}

// Returns the ranges between no earnings and `limit`, in order.
pub fn find(budget: Budget, limit: Cents) -> List<Loss> {
  var found = List<Loss>(), best_at: Cents = 0
  loop {
    first = first_drop(budget, best_at, limit) else return found
    best = budget.kept(first - 1)
    regained = first_reaching(budget, best, first, limit)
    last = if regained is some(at) { at - 1 } else { limit }
    lowest_at = lowest_between(budget, first, last)
    found.push(Loss { first, last, runs_off: regained is none, best, lowest_at })
    best_at = regained else return found
  }
}

// Returns the first earnings above `start` that leave less than the cent before them does.
fn first_drop(budget: Budget, start: Cents, limit: Cents) -> Cents? {
  require start <= limit

  var first = start
  loop {
    last = budget.stretch_end(first, limit)
    level = budget.kept(first)
    if budget.kept(last) < level { return crossing(budget, level, first, last) }
    if last == limit { return none }
    if budget.kept(last + 1) < budget.kept(last) { return last + 1 }
    first = last + 1
  }
}

// Returns the first earnings from `start` on that leave at least `level`.
fn first_reaching(budget: Budget, level: Int, start: Cents, limit: Cents) -> Cents? {
  require start <= limit

  var first = start
  loop {
    if budget.kept(first) >= level { return first }
    last = budget.stretch_end(first, limit)
    if budget.kept(last) >= level { return crossing(budget, level, first, last) }
    if last == limit { return none }
    first = last + 1
  }
}

// What's kept is below `level` at just one of `first` and `last`. Returns the cent where that
// changes.
fn crossing(budget: Budget, level: Int, first: Cents, last: Cents) -> Cents {
  starts_below = budget.kept(first) < level
  var before = first, after = last
  while after - before > 1 {
    middle = before + (after - before) / 2
    if (budget.kept(middle) < level) == starts_below { before = middle } else { after = middle }
  }

  after
}

// Returns earnings from `start` to `limit` that leave the least.
fn lowest_between(budget: Budget, start: Cents, limit: Cents) -> Cents {
  require start <= limit

  var lowest_at = start, first = start
  loop {
    last = budget.stretch_end(first, limit)
    if budget.kept(first) < budget.kept(lowest_at) { lowest_at = first }
    if budget.kept(last) < budget.kept(lowest_at) { lowest_at = last }
    if last == limit { return lowest_at }
    first = last + 1
  }
}

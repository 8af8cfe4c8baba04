import ./fees { Copay, Reduction }
import ./models/payments { model_kept }
import ./samples { Drawn, Earnings, bracket, budget_of, cutoff, flat, percent }

// Each range's first cent, and where its best is regained.
fn ranges(budget: Budget, limit: Cents) -> List<(Int, Int?)> {
  find(budget, limit).map(loss => (Int(loss.first), loss.regained_at()))
}

fn one_cliff() -> Budget {
  budget_of(900_00, [flat(:from, 0, 100_00), cutoff(:over, 3000_00)])
}

test "a range runs from the cliff to where the best is regained" {
  expect find(one_cliff(), 6000_00) == [
    Loss {
      first: 3000_01,
      last: 3799_99,
      runs_off: false,
      best: 2900_00,
      lowest: 2100_01,
      lowest_at: 3000_01,
    },
  ]

  from = budget_of(900_00, [flat(:from, 0, 100_00), cutoff(:from, 3000_00)])
  expect ranges(from, 6000_00) == [(3000_00, 3799_99)]
}

test "a range runs off the chart only if its best isn't regained by the last cent" {
  expect ranges(one_cliff(), 3800_00) == [(3000_01, 3800_00)]
  expect ranges(one_cliff(), each(3799_99, 3000_01)) == [(3000_01, none)]
  expect ranges(one_cliff(), 3000_00).is_empty()
}

test "a second cliff before the best is regained is part of the same range" {
  tiers = [flat(:from, 0, 0), flat(:over, 1000_00, 200_00), cutoff(:over, 1100_00)]
  expect find(budget_of(900_00, tiers), 6000_00) == [
    Loss {
      first: 1000_01,
      last: 1899_99,
      runs_off: false,
      best: 1000_00,
      lowest: 200_01,
      lowest_at: 1100_01,
    },
  ]
}

test "a jump up can end a range" {
  tiers = [flat(:from, 0, 0), flat(:over, 1000_00, 500_00), flat(:over, 1100_00, 0)]
  expect ranges(budget_of(900_00, tiers), 6000_00) == [(1000_01, 1100_01)]
}

test "reductions that add up to over 100% lose money with no jump" {
  reductions = [
    Reduction { rate: percent(75), start: 1000_00 },
    Reduction { rate: percent(75), start: 1000_00 },
  ]
  expect find(budget_of(900_00, [flat(:from, 0, 0)], reductions), 6000_00) == [
    Loss {
      first: 1000_01,
      last: 1899_99,
      runs_off: false,
      best: 1000_00,
      lowest: 700_00,
      lowest_at: 1600_00,
    },
  ]
}

test "rates that add up to 100% or less never lose money, even by rounding" {
  tiers = [bracket(:from, 0, Copay { of_income: percent(7) })]
  reduction = Reduction { rate: percent(each(30, 93)), start: 1000_03 }
  expect find(budget_of(900_00, tiers, [reduction]), 99_999_999_999).is_empty()
}

test "a fee that rises by one cent only cancels a one-cent raise" {
  tiers = [flat(:from, 0, 0), flat(:over, 1000_00, 1), flat(:over, 2000_00, 3)]
  expect ranges(budget_of(900_00, tiers), 6000_00) == [(2000_01, 2000_02)]
}

test "the ranges match a walk over every cent" (drawn: Drawn, limit: Earnings) {
  budget = drawn.budget()
  var expected = List<Loss>(), best = model_kept(budget, 0)
  for earnings in 1..=limit {
    kept = model_kept(budget, earnings)
    is_open = expected.last()?.runs_off else false
    if kept >= best {
      best = kept
      if is_open { expected[expected.size - 1].runs_off = false }
    } else if is_open {
      edit loss = expected[expected.size - 1]
      loss.last = earnings
      loss.lowest = min(loss.lowest, kept)
    } else {
      expected.push(Loss {
        first: earnings,
        last: earnings,
        runs_off: true,
        best,
        lowest: kept,
        lowest_at: earnings,
      })
    }
  }

  found = find(budget, limit)
  expect found.size == expected.size
  for index, loss in found {
    // Several cents may tie for the lowest.
    expect loss == Loss { ..expected[index], lowest_at: loss.lowest_at }
    expect loss.first <= loss.lowest_at <= loss.last
    expect model_kept(budget, loss.lowest_at) == loss.lowest
  }
}

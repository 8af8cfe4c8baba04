import ./line { Line }
import ./models/payments { model_kept }
import ./offices { dollars }
import ./samples { Drawn, Earnings, budget_of, cutoff, flat }

test "a range that runs off the chart doesn't pass for milder than it is" {
  // The cutoff is just past the chart, and takes this range's worst loss to $799.99.
  tiers = [flat(:from, 0, 100_00), flat(:over, 2900_00, 300_00), cutoff(:over, 3000_00)]
  ranges = Line(budget_of(1000_00, tiers), Span { first: 0, last: 2950_00 }).losses
  expect loss_table(ranges)[1]
    == ["1", "$2,900.01", "off the chart", "$2,800.00", "at least $199.99", "$2,900.01"]
  expect describe(ranges[0])
    == "Up to $199.99 worse off, from $2,900.01 to the end of the chart, and maybe more beyond it"
}

test "a worst loss is true of the whole range, wherever the chart ends" (
  drawn: Drawn,
  first: Earnings,
  width: Earnings,
) {
  budget = drawn.budget()
  ranges = Line(budget, Span { first, last: first + width + 1 }).losses
  for index, loss in ranges {
    // This goes on to where the best is regained, even if that's off the chart.
    var worst = 0, earnings = Int(loss.first)
    while model_kept(budget, earnings) < loss.best {
      worst = max(worst, loss.best - model_kept(budget, earnings))
      earnings += 1
    }

    cell = loss_table(ranges)[index + 1][4]
    if cell.strip_prefix("at least ") is some(floor) {
      expect loss.runs_off and money.read_cents(floor) is some(cents) and cents <= worst
      expect describe(loss).contains("maybe more")
    } else {
      expect cell == dollars(worst)
      expect describe(loss).starts_with("Up to {dollars(worst)} worse off")
    }
  }
}

import ./line { Line }
import ./samples { budget_of, cutoff, flat }

test "a range that runs off the chart doesn't pass for milder than it is" {
  // The cutoff is just past the chart, and takes this range's worst loss to $799.99.
  tiers = [flat(:from, 0, 100_00), flat(:over, 2900_00, 300_00), cutoff(:over, 3000_00)]
  ranges = Line(budget_of(1000_00, tiers), Span { first: 0, last: 2950_00 }).losses
  expect loss_table(ranges)[1]
    == ["1", "$2,900.01", "off the chart", "$2,800.00", "at least $199.99", "$2,900.01"]
  expect describe(ranges[0])
    == "Up to $199.99 worse off, from $2,900.01 to the end of the chart, and maybe more beyond it"
}

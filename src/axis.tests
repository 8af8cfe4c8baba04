import ./money { Cents }

fn labels(low: Int, high: Int, steps: Int) -> List<Text> {
  ticks(low, high, steps).map(tick => tick.label)
}

test "amounts are placed in proportion, either way up" {
  expect Axis { low: 100, high: 500, start: 10.0, end: 50.0 }.place(200) == 20.0
  expect Axis { low: -100, high: 300, start: 400.0, end: 0.0 }.place(0) == 300.0
}

test "ticks are round, and show cents only if they need to" {
  expect labels(0, 6000_00, 4) == ["$0", "$2,000", "$4,000", "$6,000"]
  expect labels(-130_00, 130_00, 3) == ["-$100", "$0", "$100"]
  expect labels(99, 101, 8) == ["$0.99", "$1.00", "$1.01"]
}

test "every range gets a few ticks, all inside it" (start: Cents, length: Cents, is_debt: Bool) {
  low = if is_debt { -start } else { start }
  high = low + length + 1
  found = ticks(low, high, 5)
  expect 2 <= found.size <= 6
  expect found.all(tick => low <= tick.cents <= high)
}

test "amounts are read to the cent" {
  expect read_cents("$1,500.25") == 150_025
  expect read_cents("1500") == 150_000
  expect read_cents("$0.5") == 50
  expect read_cents("$999,999,999.99") == 99_999_999_999
}

test "a doubtful amount is refused" {
  expect read_cents(each("", "$", "$$5", "-5", "+5", "$-5", "5.", ".5", "1e3", "5%", "1.2.3"))
    is none
  expect read_cents(each("1,50", "1,5000", "1500,000", ",500", "0,500", "500,", "1.500")) is none
  expect read_cents(each("$1,000,000,000", "99999999999999999999999")) is none
}

test "percentages are read to four places" {
  expect read_rate("100%") == whole
  expect read_rate("2.125%") == 21_250
  expect read_rate("0.0001%") == 1
  expect read_rate("1,000%") == 10 * whole
  expect read_rate(each("7", "%", "-7%", "$7%", "0.00001%", "1000.0001%")) is none
}

test "amounts are written with their cents" {
  expect in_dollars(0) == "$0.00"
  expect in_dollars(150_001) == "$1,500.01"
  expect in_dollars(-5) == "-$0.05"
}

test "an amount reads back as it was written" (cents: Cents) {
  expect read_cents(in_dollars(cents)) == cents
}

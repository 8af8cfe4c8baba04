import ./samples { bracket, cutoff, flat, percent }

fn refusal(text: Str) -> Text {
  _ = read(text) catch e { return e.message }
  "accepted"
}

test "blank lines and comments say nothing" {
  expect read(each("", " \t", "# cutoff over $5", "  #x")) is none
}

test "a comment can't hide a rule that an editor would show on the next line" {
  ending = each("\r", "\u{b}", "\u{c}", "\u{85}", "\u{2028}", "\u{2029}")
  expect refusal("# The limit{ending}cutoff over $5")
    == "this comment has an unusual line break, which could hide a rule"
  expect read("# The limit{ending}") is none
}

test "brackets and cutoffs keep their side" {
  expect read("bracket over $1,500 copay $60") == :tier(flat(:over, 1500_00, 60_00))
  expect read("  Bracket\tFROM 1500.01  copay\u{a0}60") == :tier(flat(:from, 1500_01, 60_00))
  expect read("cutoff over $4,000") == :tier(cutoff(:over, 4000_00))
  expect read("cutoff from $4,000") == :tier(cutoff(:from, 4000_00))
}

test "a copay may have a part of each kind" {
  parts = Copay { flat: 5_00, per_child: 25_00, of_income: percent(7), of_price: percent(10) }
  expect read("bracket from $0 copay 7% of income + $25 per child+$5 + 10% of price")
    == :tier(bracket(:from, 0, parts))
  expect refusal("bracket from $0 copay $5 + $6") == "a copay can have only one part of each kind"
  expect refusal(each("bracket from $0 copay 7%", "bracket from $0 copay $5 +"))
    .starts_with(`expected "$60", "$25 per child"`)
}

test "a reduction may have an end" {
  open = Reduction { rate: percent(25), start: 3000_00 }
  expect read("reduce by 25% of income over $3,000") == :reduction(open)
  expect read("reduce by 25% of income over $3,000 up to $4,000")
    == :reduction(Reduction { ..open, end: 4000_00 })
  expect refusal("reduce by 25% of income over $3,000 up to $3,000")
    == "a reduction has to end above where it starts"
}

test "a minimum fee is one amount, and nothing else" {
  expect read(each("minimum fee $50", " Minimum\tFEE 50.00")) == :minimum(50_00)
  expect read("minimum fee $999,999,999.99") == :minimum(999_999_999_99)
  for amount in ["5%", "-$1", "$1.005", "$1,000,000,000"] {
    expect refusal("minimum fee {amount}")
      == "expected an amount from $0 to $999,999,999.99, in whole cents, but found \"{amount}\""
  }

  for rest in ["$50", "fee", "fee $50 per child", "fee 5% of income", "fee $5 + $6"] {
    expect refusal("minimum {rest}") == `expected a line like "minimum fee $50"`
  }
}

test "rules may be for one size or several" {
  expect read("for 2 people") == :sizes(Sizes { least: 2, most: 2 })
  expect read("for 3 to 4 people") == :sizes(Sizes { least: 3, most: 4 })
  expect read("for 5 or more people") == :sizes(Sizes { ..every_size, least: 5 })
  expect refusal("for 4 to 3 people") == "the smaller size has to come first"
}

test "names keep their spelling" {
  expect read("household Núñez  Family #2") == :household("Núñez Family #2")
  expect read("new schedule Plan B") == :schedule(:new, "Plan B")
  expect refusal(each("title a\u{1b}b", "title a\u{0}", "title \u{ffff}"))
    == "this line has a control character"
}

test "a refusal says what was expected" {
  expect refusal("cutoff at $4,000") == `expected "from" or "over", but found "at"`
  expect refusal("cutoff $4,000")
    == `expected a line like "cutoff from $4,000" or "cutoff over $4,000"`
  expect refusal("price $1.005")
    == `expected an amount from $0 to $999,999,999.99, in whole cents, but found "$1.005"`
  expect refusal("reduce by 25 of income over $5")
    == `expected a percentage from 0% to 1,000%, with at most four places, but found "25"`
  expect refusal("children 0") == `expected a whole number that's at least 1, but found "0"`
  expect refusal("chart $5 to $5") == "the chart has to end above where it starts"
  expect refusal("period day").starts_with(`expected a line like "period week"`)
  expect refusal("cutof over $5").starts_with(`a line can't begin with "cutof". These can: title,`)
}

import random
import ./offices { Scale, line_stepping_out, office }
import ./samples { cutoff, flat }

const valid = """
  chart $0 to $6,000
  old schedule Current
    bracket from $0 copay $100
    cutoff over $3,000
  new schedule Proposed
    for 2 people
      cutoff from $0
    for 3 to 4 people
      bracket from $0 copay $50
  household Ann
    people 3
    children 2
    price $900
  """

// What's wrong with the valid file once `from` is changed to `to`.
fn mistake_with(from: Str, to: Str) -> Text {
  _ = read(valid.replace(from, to)) catch e { return "{e.line_number else 0}: {e.message}" }
  "accepted"
}

test "a household gets each schedule's rules for its size" {
  plan = read(valid)
  [sample] = plan.samples else panic("there's one household")
  expect (plan.old_name, plan.new_name, plan.period) == ("Current", "Proposed", :month)
  expect sample.under_old.household
    == Household { name: "Ann", people: 3, children: 2, price: 900_00 }
  expect sample.under_old.rules.tiers == [flat(:from, 0, 100_00), cutoff(:over, 3000_00)]
  expect sample.under_new.rules.tiers == [flat(:from, 0, 50_00)]
  expect read(valid.replace("people 3", "people 2")).samples[0].under_new.rules.tiers
    == [cutoff(:from, 0)]
  expect mistake_with("people 3", "people 5")
    == "10: the new schedule has no rules for a household of 5"
  expect mistake_with("schedule Current", "schedule Current\nfor 4 or more people")
    == "11: the old schedule has no rules for a household of 3"
}

test "a file from Windows reads the same" {
  expect read("\u{feff}" + valid.replace("\n", "\r\n")) == read(valid)
}

test "tiers have to start at $0 and rise" {
  expect mistake_with("from $0 copay $100", "over $0 copay $100")
    == `3: the first bracket has to be "from $0"`
  expect mistake_with("cutoff over $3,000", "bracket over $5 copay $1\ncutoff from $5.01")
    == "5: this has to start above the bracket before it, whose first cent is $5.01"
  expect mistake_with("cutoff over $3,000", "bracket from $5 copay $1\ncutoff over $5")
    == "accepted"
  expect mistake_with("over $3,000", "over $3,000\nbracket from $4,000 copay $1")
    == "5: no bracket or cutoff can follow a cutoff"
  expect mistake_with("cutoff from $0", "") == "6: this needs a bracket or a cutoff under it"
}

test "it's never in doubt which rules a size gets" {
  expect mistake_with("for 3 to 4", "for 2 to 4")
    == `8: an earlier "for" line already covers one of these sizes`
  expect mistake_with("for 2 people", "")
    == `7: this schedule has "for" lines, so each rule has to be under one`
}

test "a line that's repeated or misplaced isn't skipped" {
  expect mistake_with("price $900", "price $900\nprice $1") == "14: the price was already given"
  expect mistake_with("new schedule", "old schedule") == "5: the old schedule was already given"
  expect mistake_with("price $900", "cutoff over $1") == "13: this line belongs under a schedule"
  expect mistake_with("cutoff over $3,000", "price $1") == "4: this line belongs under a household"
  expect mistake_with("price $900", "title T")
    == "13: this line belongs above the schedules and households"
  expect mistake_with("children 2", "children two")
    == `12: expected a whole number that's at least 1, but found "two"`
}

test "a minimum is only for its own schedule and sizes" {
  text = valid
    .replace("for 2 people", "for 2 people\nminimum fee $20")
    .replace("copay $50", "copay $50\n    minimum fee $30")
  (people, minimum) = each((2, 20_00), (3, 30_00))
  sample = read(text.replace("people 3", "people {people}")).samples[0]
  expect sample.under_old.rules.minimum == 0
  expect sample.under_new.rules.minimum == minimum
}

test "a second minimum is refused, even after one of $0" {
  twice = "minimum fee {each("$0", "$5", "$9")}\ncutoff over $3,000\nminimum fee $5"
  expect mistake_with("cutoff over $3,000", twice) == "6: the minimum fee was already given"
}

test "a minimum has to stand with a bracket or a cutoff" {
  expect mistake_with("chart", "minimum fee $5\nchart") == "1: this line belongs under a schedule"
  expect mistake_with("price $900", "price $900\nminimum fee $5")
    == "14: this line belongs under a schedule"
  expect mistake_with("for 2 people", "minimum fee $5\nfor 2 people")
    == `6: this schedule has "for" lines, so each rule has to be under one`
  expect mistake_with("bracket from $0 copay $100\n  cutoff over $3,000", "minimum fee $5")
    == "2: this needs a bracket or a cutoff under it"
  expect mistake_with("cutoff from $0", "minimum fee $5")
    == "6: this needs a bracket or a cutoff under it"
}

test "a minimum of $0 reads the same as none" {
  expect read(valid.replace("copay $50", "copay $50\n    minimum fee $0")) == read(valid)
}

test "a line that can't be read is reported before lines that don't fit together" {
  expect mistake_with("cutoff from $0", "cutoff over $0\ncutoff at $5\nprice")
    == `8: expected "from" or "over", but found "at"`
}

test "a file has to be complete" {
  expect mistake_with("chart $0 to $6,000", "")
    == `0: the file needs a line like "chart $0 to $6,000"`
  expect mistake_with("price $900", "") == `10: this household needs a line like "price $1,100"`
  expect mistake_with("children 2", "children 4")
    == "10: this household has more children than people"
  expect read(valid.cut_text("household").0) fails Mistake {
    message: "the file needs a household",
    ..,
  }

  expect read("chart $0 to $1") fails Mistake { message: "the file needs an old schedule", .. }
  expect read(valid.cut_text("new").0) fails Mistake {
    message: "the file needs a new schedule",
    ..,
  }

  expect mistake_with("people 3", "") == `10: this household needs a line like "people 3"`
  expect mistake_with("children 2", "") == `10: this household needs a line like "children 2"`
}

test "any order of lines is read or refused, without a panic" (picks: List<u8>) {
  lines = valid.lines()
  _ = read(picks.map(pick => lines[Int(pick) % lines.size]).join("\n")) catch e {
    if e.line_number is some(number) { expect 1 <= number <= picks.size }
  }
}

test "every amount, side and size is read as it was meant" (seed: Int, scale: Scale) {
  written = office(seed, scale)
  expect read(written.text()) == written.plan
}

fn refused_line(lines: [Text]) -> Int? {
  _ = read(lines.join("\n") + "\n") catch e { return e.line_number }
  none
}

// The position and the words of each line that states something, but for those with a name, which
// can be any words.
fn fixed_lines(lines: [Text]) -> List<(Int, List<Text>)> {
  var found = List<(Int, List<Text>)>()
  for index, written in lines {
    words = written.words().map(word => Text(word))
    first = words.first() else continue
    if not ["#", "title", "old", "new", "household"].has(first) { found.push((index, words)) }
  }

  found
}

type Slip = wrong_word | extra_word | missing_word

test "a slip in any word is refused with its line" (seed: Int, scale: Scale, slip: Slip) {
  lines = office(seed, scale).lines
  var rng = random.new(seed)
  for (index, written) in fixed_lines(lines) {
    var words = copy written, damaged = copy lines
    match slip {
      :wrong_word => words[rng.below(words.size)] += "x"
      :extra_word => words.insert(rng.between(0, words.size), "x")
      :missing_word => _ = words.remove(rng.below(words.size))
    }

    damaged[index] = words.join(" ")
    expect refused_line(damaged) == index + 1
  }
}

test "a line that's given twice is refused" (seed: Int, scale: Scale) {
  lines = office(seed, scale).lines
  for (index, words) in fixed_lines(lines) {
    var damaged = copy lines
    damaged.insert(index, lines[index])
    expect refused_line(damaged) == match words[0] {
      "reduce" => none    // Reductions add up.
      "for" => index + 1  // The first of the two has no rules under it.
      else => index + 2
    }
  }
}

test "no two tables of a schedule can share a size" {
  (low, high, least, most) = (each(1..=4), each(1..=4), each(1..=4), each(1..=4))
  if low > high or least > most { return }
  found = mistake_with(
    "for 2 people\n    cutoff from $0\n  for 3 to 4 people",
    "for {low} to {high} people\ncutoff from $0\nfor {least} to {most} people",
  )
  expect found
    == if [1, 2, 3, 4].any(size => low <= size <= high and least <= size <= most) {
      `8: an earlier "for" line already covers one of these sizes`
    } else if low <= 3 <= high or least <= 3 <= most {
      "accepted"
    } else {
      "10: the new schedule has no rules for a household of 3"
    }
}

// Counting these by their bytes, or by how wide they look, would put them in other orders.
const indents: List<Text> = ["", " ", "\t", "\u{3000}", "  ", "\u{a0}\t", "   ", " \t  "]

test "an indent changes nothing, but that a rule which steps out is refused" (
  seed: Int,
  scale: Scale,
) {
  written = office(seed, scale)
  var rng = random.new(seed), lines = copy written.lines
  for index, words in written.lines {
    lines[index] = indents[rng.below(indents.size)] + words.trim_start()
    if line_stepping_out(lines) is some(number) {
      expect refused_line(lines) == number
      lines[index] = words
    } else {
      expect read(lines.join("\n") + "\n") == written.plan
    }
  }
}

test "a line that steps out, but isn't a rule, is still told where it belongs" {
  expect mistake_with("copay $50", "copay $50\nprice $1")
    == "10: this line belongs under a household"
}

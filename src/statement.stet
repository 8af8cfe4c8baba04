// Reads one line of a rules file, without regard to the lines around it.
import unicode
import ./fees { Copay, Count, Reduction, Side, Threshold, Tier }
import ./line { Span }
import ./money { Cents, Rate }

// The time that every amount covers. It only labels the output.
pub type Period = week | month | year

pub type Version = old | new

// The sizes of household that some rules are for.
pub data Sizes { least: Count, most: Count } where least <= most

pub const every_size = Sizes { least: 1, most: Int.max_value() }

pub type Statement =
  | title(Text)
  | period(Period)
  | chart(Span)
  | schedule(Version, Text)
  | sizes(Sizes)
  | tier(Tier)
  | reduction(Reduction)
  | minimum(Cents)
  | household(Text)
  | people(Count)
  | children(Count)
  | price(Cents)

pub data Unreadable { message: Text }

// The word that begins each kind of line, and what to suggest if the rest of it is wrong.
table Keyword | forms: Str {
  title       | `"title Fees for 2027"`
  period      | `"period week", "period month" or "period year"`
  chart       | `"chart $0 to $6,000"`
  old         | `"old schedule Current fees"`
  new         | `"new schedule Proposed fees"`
  for         | `"for 2 people", "for 3 to 4 people" or "for 5 or more people"`
  bracket     | `"bracket from $1,500 copay $60" or "bracket over $1,500 copay $60"`
  reduce      | `"reduce by 25% of income over $3,000", which may end with "up to $4,000"`
  minimum     | `"minimum fee $50"`
  cutoff      | `"cutoff from $4,000" or "cutoff over $4,000"`
  household   | `"household Parent with a toddler"`
  people      | `"people 3"`
  children    | `"children 2"`
  price       | `"price $1,100"`
}

// Returns none for a blank line or a comment.
pub fn read(text: Str) -> Statement? {
  written = unicode.words(text)
  if (try written.first()).starts_with("#") {
    if not unicode.trim(text).chars.any(c => is_line_break(c)) { return none }
    fail Unreadable { message: "this comment has an unusual line break, which could hide a rule" }
  }

  if text.chars.any(c => is_unprintable(c)) {
    fail Unreadable { message: "this line has a control character" }
  }

  lowered = written.map(word => word.lower_ascii())
  words = lowered.map(word => word[..])
  match words {
    ["title", _, ..] => :title(written[1..].join(" "))
    ["period", name] if Period.from_name(name) is some(period) => :period(period)
    ["chart", first, "to", last] => :chart(span(first, last))
    [name, "schedule", _, ..] if Version.from_name(name) is some(version) =>
      :schedule(version, written[2..].join(" "))
    ["for", size, "people"] => :sizes(sizes(count(size), count(size)))
    ["for", least, "to", most, "people"] => :sizes(sizes(count(least), count(most)))
    ["for", least, "or", "more", "people"] => :sizes(sizes(count(least), every_size.most))
    ["bracket", side, amount, "copay", _, ..] =>
      :tier(Tier { start: threshold(side, amount), kind: :copay(copay(words[4..].join(" "))) })
    ["cutoff", side, amount] => :tier(Tier { start: threshold(side, amount), kind: :cutoff })
    ["reduce", "by", share, "of", "income", "over", start] =>
      :reduction(reduction(rate(share), cents(start), none))
    ["reduce", "by", share, "of", "income", "over", start, "up", "to", end] =>
      :reduction(reduction(rate(share), cents(start), cents(end)))
    ["minimum", "fee", amount] => :minimum(cents(amount))
    ["household", _, ..] => :household(written[1..].join(" "))
    ["people", number] => :people(count(number))
    ["children", number] => :children(count(number))
    ["price", amount] => :price(cents(amount))
    else => fail Unreadable { message: suggestion(words[0]) }
  }
}

// Only LF and CR LF end a line here, but some editors start a new one at each of these.
fn is_line_break(c: Char) -> Bool { Int(c) is 0x0b..=0x0d | 0x85 | 0x2028 | 0x2029 }

// An SVG file can't hold these, and a terminal would act on some of them.
fn is_unprintable(c: Char) -> Bool {
  (c.is_unsafe_to_print() and c != '\t') or Int(c) is 0xfffe | 0xffff
}

fn suggestion(first_word: Str) -> Text {
  if Keyword.from_name(first_word) is some(keyword) {
    return "expected a line like {keyword.forms}"
  }

  keywords = Keyword.all.map(keyword => keyword.name).join(", ")
  "a line can't begin with \"{first_word}\". These can: {keywords}"
}

fn misread(word: Str, expected: Str) -> Unreadable {
  Unreadable { message: "expected {expected}, but found \"{word}\"" }
}

fn cents(word: Str) -> Cents {
  money.read_cents(word)
    else fail misread(word, "an amount from $0 to $999,999,999.99, in whole cents")
}

fn rate(word: Str) -> Rate {
  money.read_rate(word)
    else fail misread(word, "a percentage from 0% to 1,000%, with at most four places")
}

fn count(word: Str) -> Count {
  if word.to_int() is some(number) and number >= 1 { return number }
  fail misread(word, "a whole number that's at least 1")
}

fn span(first_word: Str, last_word: Str) -> Span {
  first = cents(first_word)
  last = cents(last_word)
  if first >= last {
    fail Unreadable { message: "the chart has to end above where it starts" }
  }

  Span { first, last }
}

fn sizes(least: Count, most: Count) -> Sizes {
  if least > most {
    fail Unreadable { message: "the smaller size has to come first" }
  }

  Sizes { least, most }
}

fn threshold(side_word: Str, amount: Str) -> Threshold {
  side = Side.from_name(side_word) else fail misread(side_word, `"from" or "over"`)
  Threshold { side, amount: cents(amount) }
}

fn reduction(share: Rate, start: Cents, end: Cents?) -> Reduction {
  if end is some(last) and last <= start {
    fail Unreadable { message: "a reduction has to end above where it starts" }
  }

  Reduction { rate: share, start, end }
}

fn copay(text: Str) -> Copay {
  var sum = Copay {}, kinds = Set<Text>()
  for term in text.split('+') {
    words = term.words().list()
    match words {
      [amount] if not amount.ends_with("%") => sum.flat = cents(amount)
      [amount, "per", "child"] => sum.per_child = cents(amount)
      [share, "of", "income"] => sum.of_income = rate(share)
      [share, "of", "price"] => sum.of_price = rate(share)
      else => fail misread(term.trim(), `"$60", "$25 per child", "7% of income" or "10% of price"`)
    }

    kind = words[1..].join(" ")
    if kinds.has(kind) {
      fail Unreadable { message: "a copay can have only one part of each kind" }
    }

    kinds.add(kind)
  }

  sum
}

// Makes up rules files, written as staff might, along with the Plan that each one means.
import random { Rng }
import unicode
import ./fees { Budget, TierKind, Copay, Household, Reduction, Rules, Side, Threshold, Tier }
import ./line { Span }
import ./plan { Plan, Sample }
import ./statement { Period }

// Thresholds are from `base` to about `base + reach` cents, and prices are up to half of `reach`.
// With a short reach, rules often meet, and a model can try every cent.
pub table Scale | base: Int      | reach: Int {
  few_cents     | 0              | 24
  few_dollars   | 0              | 300
  near_thousand | 999_00         | 300
  near_billion  | 99_999_999_000 | 300
  monthly       | 0              | 8000_00
  millions      | 0              | 300_000_000_00
}

pub const short_scales: List<Scale> = [:few_cents, :few_dollars, :near_thousand, :near_billion]

pub data Office { lines: List<Text>, plan: Plan }

pub fn Office.text(self) -> Text { @lines.join("\n") + "\n" }

// An amount as the program should print it. This doesn't call the program's code.
pub fn dollars(cents: Int) -> Text {
  sign = if cents < 0 { "-" } else { "" }
  "{sign}${(cents.abs() / 100).with_commas()}.{(cents.abs() % 100).zero_pad(2)}"
}

const largest_household = 6

// A schedule's lines, and its rules for each size of household from one person up.
data Schedule { lines: List<Text>, by_size: List<Rules> }

type Writer { rng: Rng, scale: Scale }

pub fn office(seed: Int, scale: Scale) -> Office {
  var writer = Writer { rng: random.new(seed), scale }
  writer.office()
}

// For a test that's too slow to try every short scale with each seed. The seed chooses one.
pub fn short_office(seed: Int) -> Office {
  office(seed, short_scales[seed.floor_mod(short_scales.size)])
}

fn Writer.office(edit self) -> Office {
  first = @scale.base + if @rng.chance(0.3) { 0 } else { @step(2) }
  span = Span { first, last: first + 1 + @step(1) }
  title = @rng.chance(0.5)
  period = if @rng.chance(0.7) { @rng.choice(Period.all) } else { none }
  var settings: List<Text> = ["chart {@amount(span.first)} to {@amount(span.last)}"]
  if title { settings.push("title Fees & Co") }
  if period is some(length) { settings.push("period {length.name}") }
  @rng.shuffle(edit settings)

  before = @schedule("old schedule Current")
  after = @schedule("new schedule Plan B")
  var sections = List<List<Text>>(), samples = List<Sample>()
  for number in 1..=@rng.between(1, 2) {
    (lines, household) = @household("Family {number}")
    sections.push(lines)
    samples.push(Sample {
      under_old: Budget { household, rules: before.by_size[household.people - 1] },
      under_new: Budget { household, rules: after.by_size[household.people - 1] },
    })
  }

  sections.insert(@rng.between(0, sections.size), before.lines)
  sections.insert(@rng.between(0, sections.size), after.lines)
  Office {
    lines: @untidy(settings + sections.flat_map(section => section)),
    plan: Plan {
      title: if title { "Fees & Co" } else { "What a family keeps after childcare" },
      period: period else :month,
      span,
      old_name: "Current",
      new_name: "Plan B",
      samples,
    },
  }
}

// The number of the first rule that steps back out of an indented "for" block. This doesn't call
// the program's code.
pub fn line_stepping_out(lines: [Text]) -> Int? {
  var block = List<Int>()  // the indents of a "for" line, and of the rules under it so far
  for index, written in lines {
    words = unicode.words(written)
    keyword = words.first() else continue
    indent = written.cut_text(keyword).0.char_count()
    match keyword {
      "#" => {}
      "for" => block = [indent]
      "bracket" | "cutoff" | "reduce" | "minimum" => if not block.is_empty() {
        block.push(indent)
        if indent <= block[0] < block[1] { return index + 1 }
      }
      else => block.clear()
    }
  }

  none
}

// Adds indents, blank lines and comments, which leave the meaning as it was.
fn Writer.untidy(edit self, lines: [Text]) -> List<Text> {
  var written = List<Text>()
  for words in lines {
    if @rng.chance(0.1) { written.push(@one_of(["", "# cutoff from $0", " #"])) }
    written.push(@one_of(["", "  ", "\t"]) + words + @one_of(["", "", " ", "\r"]))
    while line_stepping_out(written) is some(number) { written[number - 1].insert(0, " ") }
  }

  written
}

fn Writer.household(edit self, name: Str) -> (List<Text>, Household) {
  people = @rng.between(1, largest_household)
  children = @rng.between(1, people)
  price = @rng.between(0, @scale.reach / 2)
  var lines: List<Text> = ["people {people}", "children {children}", "price {@amount(price)}"]
  @rng.shuffle(edit lines)
  lines.insert(0, "household {name}")
  (lines, Household { name, people, children, price })
}

fn Writer.schedule(edit self, heading: Str) -> Schedule {
  var tables = List<List<Text>>(), by_size = List<Rules>()
  has_sizes = @rng.chance(0.6)
  while by_size.size < largest_household {
    least = by_size.size + 1
    most = if has_sizes { @rng.between(least, largest_household) } else { largest_household }
    (lines, rules) = @rules()
    by_size.grow_to(most, rules)
    tables.push(if has_sizes { [@sizes(least, most)] + lines } else { lines })
  }

  @rng.shuffle(edit tables)
  tables.insert(0, [heading])
  Schedule { lines: tables.flat_map(lines => lines), by_size }
}

fn Writer.sizes(edit self, least: Int, most: Int) -> Text {
  if most == largest_household and @rng.chance(0.5) { return "for {least} or more people" }
  if least == most { "for {least} people" } else { "for {least} to {most} people" }
}

fn Writer.rules(edit self) -> (List<Text>, Rules) {
  var lines = List<Text>(), tiers = List<Tier>(), reductions = List<Reduction>()
  var first_cent = 0
  count = @rng.between(1, 5)
  for index in 0..count {
    side = if index > 0 and @rng.chance(0.5) { Side.over } else { Side.from }
    amount = if side == :over { first_cent - 1 } else { first_cent }
    start = Threshold { side, amount }
    place = "{if side == :over { "over" } else { "from" }} {@amount(amount)}"
    if index == count - 1 and @rng.chance(0.6) {
      lines.push("cutoff {place}")
      tiers.push(Tier { start, kind: :cutoff })
    } else {
      (words, copay) = @copay()
      lines.push("bracket {place} copay {words}")
      tiers.push(Tier { start, kind: :copay(copay) })
    }

    first_cent = max(first_cent, @scale.base) + 1 + @step(3)
  }

  // A reduction may come anywhere among the brackets.
  var after = 0
  for _ in 0..@rng.below(3) {
    (words, reduction) = @reduction()
    after = @rng.between(after, lines.size) + 1
    lines.insert(after - 1, words)
    reductions.push(reduction)
  }

  // So may a minimum, which is sometimes more than a household's price.
  var minimum = 0
  if @rng.chance(0.4) {
    minimum = @step(6)
    lines.insert(@rng.between(0, lines.size), "minimum fee {@amount(minimum)}")
  }

  (lines, Rules { tiers, reductions, minimum })
}

fn Writer.copay(edit self) -> (Text, Copay) {
  var copay = Copay {}, terms = List<Text>()
  if @rng.chance(0.4) {
    copay.per_child = @step(40)
    terms.push("{@amount(copay.per_child)} per child")
  }

  if @rng.chance(0.3) {
    copay.of_income = @rate(20)
    terms.push("{@percentage(copay.of_income)} of income")
  }

  if @rng.chance(0.3) {
    copay.of_price = @rate(40)
    terms.push("{@percentage(copay.of_price)} of price")
  }

  if terms.is_empty() or @rng.chance(0.5) {
    copay.flat = @step(8)
    terms.push(@amount(copay.flat))
  }

  @rng.shuffle(edit terms)
  (terms.join(@one_of([" + ", "+"])), copay)
}

fn Writer.reduction(edit self) -> (Text, Reduction) {
  rate = @rate(160)
  start = @scale.base + @step(1)
  words = "reduce by {@percentage(rate)} of income over {@amount(start)}"
  if @rng.chance(0.4) { return (words, Reduction { rate, start }) }
  end = start + 1 + @step(3)
  ("{words} up to {@amount(end)}", Reduction { rate, start, end })
}

// Up to one part of the scale's reach. It's sometimes zero, so that rules touch.
fn Writer.step(edit self, parts: Int) -> Int {
  if @rng.chance(0.1) { 0 } else { @rng.between(0, @scale.reach / parts) }
}

// In millionths. Half of them are whole percentages.
fn Writer.rate(edit self, most_percent: Int) -> Int {
  rate = @rng.between(0, most_percent * 10_000)
  if @rng.chance(0.5) { rate - rate % 10_000 } else { rate }
}

fn Writer.amount(edit self, cents: Int) -> Text {
  @one_of(["$", ""]) + @number(cents / 100, (cents % 100).zero_pad(2))
}

fn Writer.percentage(edit self, rate: Int) -> Text {
  @number(rate / 10_000, (rate % 10_000).zero_pad(4)) + "%"
}

// It may have commas, and may leave off the zeros at the end of its places.
fn Writer.number(edit self, integer: Int, places: Str) -> Text {
  var digits = Text(places)
  if @rng.chance(0.6) {
    while digits.ends_with("0") { _ = digits.pop() }
  }

  front = if @rng.chance(0.5) { integer.with_commas() } else { "{integer}" }
  if digits.is_empty() { front } else { "{front}.{digits}" }
}

fn Writer.one_of(edit self, choices: [Str]) -> Text { choices[@rng.below(choices.size)] }

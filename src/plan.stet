// Reads a whole rules file, and checks that its lines make sense together.
import unicode
import ./fees { Budget, Count, Household, Reduction, Rules, Tier }
import ./line { Span }
import ./money { Cents }
import ./statement { Period, Sizes, Statement, Version, every_size }

// A sample household under each of the two schedules.
pub data Sample { under_old: Budget, under_new: Budget }

pub data Plan {
  title: Text,
  period: Period,
  span: Span,
  old_name: Text,
  new_name: Text,
  samples: List<Sample>,
}

// It has no line number if it's about something that the file lacks.
pub data Mistake { line_number: Int?, message: Text }

// The indent is a count of characters, so a tab is one.
data Entry { line_number: Int, indent: Int, statement: Statement }

// The rules for some sizes of household. No two tables of a schedule share a size.
data Table { sizes: Sizes, rules: Rules }
data Schedule { name: Text, tables: List<Table> }

pub fn read(text: Str) -> Plan {
  entries = entries_of(text)
  var title: Text? = none, period: Period? = none, span: Span? = none
  var old_schedule: Schedule? = none, new_schedule: Schedule? = none
  var households = List<(Entry, Household)>()
  for section in sections(entries, entry => entry.statement is :schedule(_, _) | :household(_)) {
    heading = section[0]
    match heading.statement {
      :schedule(:old, name) =>
        heading.set(edit old_schedule, schedule(name, section), "old schedule")
      :schedule(:new, name) =>
        heading.set(edit new_schedule, schedule(name, section), "new schedule")
      :household(name) => households.push((heading, household(name, section)))
      else => for entry in section {
        match entry.statement {
          :title(words) => entry.set(edit title, words, "title")
          :period(length) => entry.set(edit period, length, "period")
          :chart(shown) => entry.set(edit span, shown, "chart")
          else => fail entry.misplaced()
        }
      }
    }
  }

  chart = span else fail missing(`a line like "chart $0 to $6,000"`)
  before = old_schedule else fail missing("an old schedule")
  after = new_schedule else fail missing("a new schedule")
  if households.is_empty() { fail missing("a household") }

  Plan {
    title: title else "What a family keeps after childcare",
    period: period else :month,
    span: chart,
    old_name: before.name,
    new_name: after.name,
    samples: households.map(((heading, each)) => Sample {
      under_old: before.budget(each) else fail heading.uncovered(:old, each),
      under_new: after.budget(each) else fail heading.uncovered(:new, each),
    }),
  }
}

fn entries_of(text: Str) -> List<Entry> {
  var entries = List<Entry>()
  for index, words in text.trim_prefix("\u{feff}").lines() {
    line_number = index + 1
    found = statement.read(words) catch e { fail Mistake { line_number, message: e.message } }
    indent = unicode.split_prefix_where(words, c => c.is_space()).0.char_count()
    if found is some(stated) {
      entries.push(Entry { line_number, indent, statement: stated })
    }
  }

  entries
}

// Splits the entries before each heading. Only the first section can lack one.
fn sections(entries: [Entry], is_heading: fn(Entry) -> Bool) -> List<List<Entry>> {
  var found = List<List<Entry>>()
  for entry in entries {
    if found.is_empty() or is_heading(entry) { found.push([]) }
    found[found.size - 1].push(entry)
  }

  found
}

fn schedule(name: Str, section: [Entry]) -> Schedule {
  if not section.any(entry => entry.statement is :sizes(_)) {
    return Schedule { name, tables: [Table { sizes: every_size, rules: rules(section) }] }
  }

  var tables = List<Table>()
  for group in sections(section[1..], entry => entry.statement is :sizes(_)) {
    :sizes(sizes) = group[0].statement
      else fail group[0].mistake(`this schedule has "for" lines, so each rule has to be under one`)
    if tables.any(other => other.sizes.least <= sizes.most and sizes.least <= other.sizes.most) {
      fail group[0].mistake(`an earlier "for" line already covers one of these sizes`)
    }

    tables.push(Table { sizes, rules: rules(group) })
  }

  Schedule { name, tables }
}

// Reads the rules under a schedule's heading, or under a "for" line.
fn rules(section: [Entry]) -> Rules {
  var tiers = List<Tier>(), reductions = List<Reduction>(), minimum: Cents? = none
  for entry in section[1..] {
    if entry.steps_out_of(section) {
      fail entry.mistake(
        `this rule isn't indented like those above it. Put it under each "for" line that it's meant for`
      )
    }

    match entry.statement {
      :tier(tier) => {
        if why_not_next(tiers, tier) is some(reason) { fail entry.mistake(reason) }
        tiers.push(tier)
      }
      :reduction(reduction) => reductions.push(reduction)
      :minimum(amount) => entry.set(edit minimum, amount, "minimum fee")
      else => fail entry.misplaced()
    }
  }

  if tiers.is_empty() {
    fail section[0].mistake("this needs a bracket or a cutoff under it")
  }

  Rules { tiers, reductions, minimum: minimum else 0 }
}

// A rule that steps back out of an indented "for" block looks as if it were for every size.
fn Entry.steps_out_of(self, section: [Entry]) -> Bool {
  heading = section[0]
  heading.statement is :sizes(_)
    and @statement is :tier(_) | :reduction(_) | :minimum(_)
    and @indent <= heading.indent < section[1].indent
}

fn why_not_next(tiers: [Tier], tier: Tier) -> Text? {
  first_cent = tier.start.first_cent()
  previous = tiers.last() else {
    return if first_cent == 0 { none } else { `the first bracket has to be "from $0"` }
  }

  if previous.kind == :cutoff { return "no bracket or cutoff can follow a cutoff" }
  if first_cent > previous.start.first_cent() { return none }
  "this has to start above the bracket before it, whose first cent is {money.in_dollars(previous.start.first_cent())}"
}

fn household(name: Str, section: [Entry]) -> Household {
  var people: Count? = none, children: Count? = none, price: Cents? = none
  for entry in section[1..] {
    match entry.statement {
      :people(count) => entry.set(edit people, count, "number of people")
      :children(count) => entry.set(edit children, count, "number of children")
      :price(amount) => entry.set(edit price, amount, "price")
      else => fail entry.misplaced()
    }
  }

  heading = section[0]
  whole = Household {
    name,
    people: people else fail heading.mistake(`this household needs a line like "people 3"`),
    children: children else fail heading.mistake(`this household needs a line like "children 2"`),
    price: price else fail heading.mistake(`this household needs a line like "price $1,100"`),
  }

  if whole.children > whole.people {
    fail heading.mistake("this household has more children than people")
  }

  whole
}

fn Schedule.budget(self, take family: Household) -> Budget? {
  found = try @tables.first_where(each => each.sizes.least <= family.people <= each.sizes.most)
  Budget { household: family, rules: found.rules }
}

// Fills in something that may be given only once.
fn Entry.set<T>(self, edit slot: T?, take value: T, what: Str) {
  if slot is not none { fail @mistake("the {what} was already given") }
  slot = value
}

fn Entry.mistake(self, message: Str) -> Mistake { Mistake { line_number: @line_number, message } }

fn Entry.misplaced(self) -> Mistake {
  place = match @statement {
    :title(_) | :period(_) | :chart(_) => "above the schedules and households"
    :sizes(_) | :tier(_) | :reduction(_) | :minimum(_) => "under a schedule"
    :people(_) | :children(_) | :price(_) => "under a household"
    :schedule(_, _) | :household(_) => panic("a heading starts its own section")
  }

  @mistake("this line belongs {place}")
}

fn Entry.uncovered(self, version: Version, family: Household) -> Mistake {
  @mistake("the {version.name} schedule has no rules for a household of {family.people}")
}

fn missing(what: Str) -> Mistake {
  Mistake { line_number: none, message: "the file needs {what}" }
}

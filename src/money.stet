// Dollar amounts and percentages, as staff write them and as the program prints them.

type Dollars = Decimal(2)
type Percent = Decimal(4)

// The largest amount that the code reads or searches to: $999,999,999.99.
pub const max_cents = 999_999_999_99

// The same amount, as README.md promises it. Only claims use this one. If they used `max_cents`,
// lowering it by mistake would shrink the searches and the claims together, and still be proved.
pub const promised_limit = 999_999_999_99

claim max_cents == promised_limit

// An amount in the rules. It's under a billion dollars, so that the arithmetic on it stays exact.
pub type Cents = Int where 0 <= it <= max_cents

// A share of an amount, in millionths, from 0% to 1,000%.
pub type Rate = Int where 0 <= it <= 10_000_000

// The Rate that means 100%.
pub const whole = 1_000_000

// Reads an amount such as $1,500.25, $60 or 1500. It never rounds.
pub fn read_cents(word: Str) -> Cents? {
  digits = try plain_number(word.trim_prefix("$"), max_places: 2)
  Cents.of((try Dollars.read(digits)).units)
}

// Reads a percentage such as 7% or 2.125%. It never rounds.
pub fn read_rate(word: Str) -> Rate? {
  digits = try plain_number(try word.strip_suffix("%"), max_places: 4)
  Rate.of((try Percent.read(digits)).units)
}

// Returns an unsigned number without its commas. They have to separate thousands, since 1,50 is
// more likely a slip for 1.50 than a way to write 150.
fn plain_number(number: Str, max_places: Int) -> Text? {
  (integer, fraction) = number.cut('.')
  if fraction is some(places) and not (is_digits(places) and places.size <= max_places) {
    return none
  }

  groups = integer.split(',').list()
  if not groups.all(group => is_digits(group)) { return none }
  if groups.size > 1 {
    is_grouped = groups[0].size <= 3 and groups[1..].all(group => group.size == 3)
    if not is_grouped or integer.starts_with("0") { return none }
  }

  number.replace(",", "")
}

fn is_digits(text: Str) -> Bool {
  not text.is_empty() and text.bytes.all(byte => byte.is_digit())
}

// Writes an amount with its cents, as in $1,500.00.
pub fn in_dollars(cents: Int) -> Text {
  sign = if cents < 0 { "-" } else { "" }
  "{sign}${Dollars.units(cents.abs()).text().with_commas()}"
}

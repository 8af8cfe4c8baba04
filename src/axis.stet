// Maps amounts to positions in the picture, and chooses round amounts to mark.
import ./money

// `low` is drawn at `start` and `high` at `end`, which is the smaller on an axis that points up.
pub data Axis { low: Int, high: Int, start: F64, end: F64 } where low < high

pub data Tick { cents: Int, label: Text }

pub fn Axis.place(self, cents: Int) -> F64 {
  @start + (@end - @start) * F64(cents - @low) / F64(@high - @low)
}

// The smallest of 1, 2, 5, 10, 20 and so on that covers `length` in at most `steps` steps.
fn round_step(length: Int, steps: Int) -> Int {
  require steps > 0

  var power = 1
  loop {
    for digit in [1, 2, 5] {
      if digit * power * steps >= length { return digit * power }
    }

    power *= 10
  }
}

// Returns the round amounts from `low` to `high`, at most `steps` steps apart from first to last.
pub fn ticks(low: Int, high: Int, steps: Int) -> List<Tick> {
  step = round_step(high - low, steps)
  var found = List<Tick>()
  for multiple in low.ceil_div(step)..=high.floor_div(step) {
    cents = multiple * step
    label = money.in_dollars(cents)
    found.push(Tick { cents, label: if step >= 100 { label.trim_suffix(".00") } else { label } })
  }

  found
}

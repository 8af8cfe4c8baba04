import ./fees { Budget, Side }
import ./models/payments { model_kept }
import ./samples { Drawn, Earnings, budget_of, cutoff, flat }
import ./viewer { Picture }

// Draws at one unit to the cent, so that a shape's coordinates are its amounts.
fn drawing(budget: Budget, first: Int, last: Int) -> Picture {
  plot = Plot {
    frame: Frame { left: F64(first), top: -1000.0, width: F64(last - first), height: 2000.0 },
    across: Axis { low: first, high: last, start: F64(first), end: F64(last) },
    up: Axis { low: -1000, high: 1000, start: -1000.0, end: 1000.0 },
  }

  viewer.read(plot.draw(Line(budget, Span { first, last }), []).xml())
}

// The corners of each line that has this class, as they're written.
fn points(picture: Picture, class: Str) -> List<Text> {
  picture.all(class).map(shape => shape.get("points"))
}

fn cents(coordinate: Str) -> Int {
  coordinate.trim_suffix(".00").to_int() else panic("it's at a whole cent")
}

fn centers(picture: Picture, class: Str) -> List<(Int, Int)> {
  picture.all(class).map(dot => (cents(dot.get("cx")), cents(dot.get("cy"))))
}

fn cliff(side: Side) -> Budget { budget_of(90, [flat(:from, 0, 10), cutoff(side, 300)]) }

test "a jump is a gap between two lines, with a dot on each" {
  over = drawing(cliff(:over), 0, 600)
  expect points(over, "run")
    == ["0.00,-10.00 300.00,290.00", "300.00,210.00 301.00,211.00 600.00,510.00"]
  expect (centers(over, "closed"), centers(over, "open")) == ([(300, 290)], [(300, 210)])

  from = drawing(cliff(:from), 0, 600)
  expect (centers(from, "closed"), centers(from, "open")) == ([(300, 210)], [(300, 290)])
}

test "closed dots are at what's kept, and no line crosses a threshold" (drawn: Drawn) {
  budget = drawn.budget()
  picture = drawing(budget, 0, 300)
  for (earnings, kept) in centers(picture, "closed") { expect kept == model_kept(budget, earnings) }
  for corners in points(picture, "run") {
    across = corners.split(' ').map(point => cents(point.cut(',').0))
    expect across.is_sorted()
    expect not budget.rules.tiers.any(
      tier => across[0] < tier.start.amount < across[across.size - 1]
    )
  }
}

// Where each band starts and ends.
fn bands(picture: Picture) -> List<(Int, Int)> {
  picture.all("band").map(band => {
    left = cents(band.get("x"))
    (left, left + cents(band.get("width")))
  })
}

test "a band ends where the best is regained, or is marked as running off" {
  ending = drawing(cliff(:over), 0, 380)
  expect bands(ending) == [(301, 380)]
  expect points(ending, "best") == ["301.00,290.00 380.00,290.00"]
  expect not ending.words().contains("off the chart")

  running_off = drawing(cliff(:over), 0, 379)
  expect bands(running_off) == [(301, 379)]
  expect running_off.words().contains("runs off the chart")

  begun = drawing(cliff(:over), 350, 600)
  expect bands(begun) == [(350, 380)]
  expect begun.words().contains("starts off the chart")
}

test "earnings are shaded just when earning less would leave more" (drawn: Drawn, first: Earnings) {
  budget = drawn.budget()
  last = first + 100
  picture = drawing(budget, first, last)
  shaded = bands(picture)
  var best = model_kept(budget, 0)
  for earnings in 0..last {
    kept = model_kept(budget, earnings)
    best = max(best, kept)
    if earnings >= first {
      expect shaded.any(((start, end)) => start <= earnings < end) == (kept < best)
    }
  }

  expect picture.words().contains("runs off the chart") == (model_kept(budget, last) < best)
}

test "bands are numbered, but for a number that has no room" {
  tiers = [flat(:from, 0, 0), flat(:over, 100, 2), flat(:over, 104, 4), flat(:over, 200, 6)]
  picture = drawing(budget_of(90, tiers), 0, 600)
  expect bands(picture) == [(101, 102), (105, 106), (201, 202)]
  expect picture.all("warning").map(label => label.words) == ["1", "3"]
}

test "an edge is left out if it's less than 4 pixels after the last that was drawn" {
  starts = [0, 100, 103, 106, 110, 113]
  budget = budget_of(90, List.filled_by(starts.size, i => flat(:from, starts[i], 3 * i)))

  // A range that starts off the chart has no edge, so it doesn't crowd out the next.
  (first, expected) = each((0, "100.00 106.00 110.00"), (101, "103.00 110.00"))
  picture = drawing(budget, first, 600)
  expect points(picture, "brink").map(ends => ends.cut(',').0).join(" ") == expected
  expect bands(picture).size == 5 and points(picture, "best").size == 5
}

// What a user sees in the finished picture: which dots are hollow, and what's shaded how darkly.
import ./fees { Budget }
import ./line { Span }
import ./models/comparisons { model_pays }
import ./models/findings { shortfalls }
import ./models/payments { model_kept }
import ./offices { Scale, office, short_office }
import ./painter { Canvas, Color, distance, fill_of, properties_of, white }
import ./pictures { example, picture_of }
import ./viewer { Half, Panel, Picture, Place, Shape }

// The shape that the legend has just before these words. It's drawn around the origin.
fn Picture.symbol(self, meaning: Str) -> Shape {
  @shapes[(@shapes.find_where(shape => shape.words == meaning) else panic("the legend has it")) - 1]
}

const origin = Place { x: 0.0, y: 0.0 }

// The color at the middle of a symbol in the legend.
fn Picture.key(self, meaning: Str) -> Color { Canvas([@symbol(meaning)], @style).color_at(origin) }

const line_key = "Money left after childcare"
const pale_key = "Earning less would leave more"
const dark_key = "How far short of that it falls"

test "the legend's symbols can be told apart" {
  picture = picture_of(example)
  ink = picture.key(line_key)
  expect ink.lightness() < 128.0
  expect picture.key("Kept at exactly this amount") == ink
  expect picture.key("The other side of the jump") == white
  expect ink.lightness() < picture.key("The old line, behind the new").lightness() < 200.0
  expect picture.key("The family's earlier best").lightness() < 128.0
  expect picture.key(pale_key).lightness() < 245.0
  expect picture.key(dark_key).lightness() < picture.key(pale_key).lightness() - 20.0

  for (class, meaning) in [
    ("open", "The other side of the jump"),
    ("closed", "Kept at exactly this amount"),
    ("former", "The old line, behind the new"),
    ("best", "The family's earlier best"),
  ] {
    expect picture.symbol(meaning).is(class)
  }
}

test "words and warnings are dark, and labels are anchored as their classes say" {
  picture = picture_of(example.replace("$1,500 to", "$2,050 to"))
  for shape in picture.shapes {
    properties = properties_of(shape, picture.style)
    if shape.is("end") { expect properties.get("text-anchor") == "end" }
    if shape.is("middle") { expect properties.get("text-anchor") == "middle" }
    if shape.tag == "text" or shape.is("runs-on") or shape.is("runs-off") {
      expect fill_of(shape, picture.style).lightness() < 128.0
    }

    // This edge is all that shows of a range that's narrower than a pixel.
    if shape.is("brink") {
      expect Canvas([shape], picture.style).color_at(shape.place()).lightness() < 200.0
    }
  }
}

fn check_dots(picture: Picture, panel: Panel) {
  canvas = Canvas(panel.shapes, picture.style)
  ink = picture.key(line_key)
  dots = panel.all("open") + panel.all("closed")

  // Nothing covers a closed dot, even at the smallest jump.
  for dot in panel.all("closed") { expect canvas.color_at(dot.place()) == ink }

  // An open dot is a hollow ring, and even the line stops short of its middle.
  for dot in panel.all("open") {
    center = dot.place()
    if dots.count(other => distance(other.place(), center) < 10.0) > 1 { continue }
    expect canvas.color_at(center) == white
    expect canvas.color_at(Place { ..center, y: center.y - dot.number("r") }) == ink
    expect dot.number("r") > panel.all("closed")[0].number("r")
  }

  for run in panel.all("run") {
    corners = run.places()
    if distance(corners[0], corners[corners.size - 1]) < 1.0 { continue }
    for corner in corners {
      if dots.any(dot => distance(dot.place(), corner) < 6.0) { continue }
      expect canvas.color_at(corner) == ink
    }
  }
}

test "closed dots are solid, open dots are hollow, and the line shows" (seed: Int, scale: Scale) {
  picture = picture_of(office(seed, scale).text())
  for half in Half.all { check_dots(picture, picture.panel(0, half)) }
}

fn check_shading(picture: Picture, panel: Panel, budget: Budget, span: Span) {
  canvas = Canvas(panel.shapes, picture.style)
  pale = picture.key(pale_key)
  dark =
    Canvas([picture.symbol(dark_key), picture.symbol(pale_key)], picture.style).color_at(origin)
  bests = Map.of(shortfalls(budget, span), short => (short.earnings, short.best))
  cent = panel.up.place(0) - panel.up.place(1)
  for earnings in span.first + 1..span.last {
    // On the very edge of a band or a jump, either side's color would do.
    if bests.has(earnings) != bests.has(earnings - 1) { continue }
    if budget.rules.tiers.any(tier => tier.start.amount == earnings) { continue }

    // The line may be up to a cent from what's kept, so this looks a little further from it.
    kept = panel.at(earnings, model_kept(budget, earnings))
    best = bests.get(earnings).map(amount => panel.up.place(amount))
    (top, bottom) = (panel.top_left.y + 0.1, panel.bottom_right.y - 0.1)
    for y in [
      top,
      (best else top) - 0.1,
      (best else top) + 0.1,
      kept.y - 1.2 * cent,
      kept.y + 1.2 * cent,
      bottom,
    ] {
      if y < top or y > bottom or (y - kept.y).abs() < 1.1 * cent { continue }
      expect canvas.shade_at(Place { ..kept, y }) == match best {
        some(level) => if level < y < kept.y { dark } else { pale }
        none => white
      }
    }
  }
}

test "a loss is shaded, and more darkly between the line and the earlier best" (seed: Int) {
  written = short_office(seed)
  picture = picture_of(written.text())
  sample = written.plan.samples[0]
  check_shading(picture, picture.panel(0, :left), sample.under_old, written.plan.span)
  check_shading(picture, picture.panel(0, :right), sample.under_new, written.plan.span)
}

test "600 small steps don't look darker than a real cliff" {
  steps = List.filled_by(600, step => "bracket from ${step * 100} copay ${step * 10}")
  picture = picture_of("""
    chart $0 to $90,000
    old schedule Now
      bracket from $0 copay $0
    new schedule Proposed
      {steps.join("\n")}
      cutoff over $65,000
    household Ann
      people 2
      children 1
      price $14,000
    """)

  panel = picture.panel(0, :right)
  expect panel.all("band").size == 600 and panel.all("best").size == 600

  // The eye blends thin stripes, so this takes the average over a hundred pixels.
  canvas = Canvas(panel.all("band") + panel.all("brink"), picture.style)
  start = panel.at(10_000_00, 0)
  seen = List.filled_by(1000, i => canvas.color_at(Place { ..start, x: start.x + F64(i) / 10.0 }))
  cliff = canvas.color_at(panel.at(70_000_00, 0))
  expect seen.sum(color => color.lightness()) / 1000.0 > cliff.lightness()
}

// The colors of a band's symbol in the legend, which is the band and then its tab.
fn Picture.band_key(self, meaning: Str) -> (Color, Color) {
  at = @shapes.find_where(shape => shape.words == meaning) else panic("the legend has it")
  (fill_of(@shapes[at - 2], @style), fill_of(@shapes[at - 1], @style))
}

const more_key = "The family pays more"
const less_key = "The family pays less"

// How far apart two colors are, in the channel that differs most.
fn contrast(a: Color, b: Color) -> F64 {
  var most = 0.0
  for i in 0..3 { most = max(most, (a.channels[i] - b.channels[i]).abs()) }
  most
}

test "more and less look different from each other, the paper and the loss shading" {
  picture = picture_of(example, with_changes: true)
  (more, more_tab) = picture.band_key(more_key)
  (less, less_tab) = picture.band_key(less_key)
  expect contrast(more, less) > 25.0 and contrast(more_tab, less_tab) > 80.0
  for other in [white, picture.key(pale_key), picture.key(dark_key)] {
    expect contrast(more, other) > 25.0 and contrast(less, other) > 25.0
  }

  expect more_tab.lightness() < 128.0 and less_tab.lightness() < 128.0
}

test "the change's line and dots show as the legend has them, and so does the line at $0" {
  picture = picture_of(example, with_changes: true)
  panel = picture.change_panel(0)
  canvas = Canvas(panel.shapes, picture.style)
  ink = picture.key("The change in payment")
  expect ink.lightness() < 128.0
  expect picture.key("At exactly this amount") == ink
  expect picture.key("Just to one side of it") == white

  expect canvas.color_at(panel.at(2100_00, -120_00)) == ink
  expect canvas.color_at(panel.at(3600_00, 112_00)) == ink
  open = panel.at(3600_00, -788_00)
  expect canvas.color_at(open) == white
  expect canvas.color_at(Place { ..open, y: open.y - 4.25 }) == ink
  expect canvas.color_at(panel.at(each(2500_00, 4100_00), 0)).lightness() < 128.0
}

test "a range of one cent shows, even beside another or at the chart's edge" {
  text = """
    chart {each("$0 to $999,999,999.99", "$0 to $2,000.01", "$2,000 to $6,000")}
    old schedule Now
      bracket from $0 copay $50
    new schedule Proposed
      bracket from $0 copay $50
      bracket from $2,000 copay $60
      bracket over $2,000 copay $40
      bracket over $2,000.01 copay $70
    household Ann
      people 2
      children 1
      price $900
    """

  picture = picture_of(text, with_changes: true)
  panel = picture.change_panel(0)
  canvas = Canvas(panel.shapes, picture.style)
  (top, bottom) = (panel.top_left.y, panel.bottom_right.y)
  x = panel.across.place(2000_00).clamp(panel.top_left.x + 1.0, panel.bottom_right.x - 1.0)
  expect canvas.shade_at(Place { x, y: top + 3.0 }) == picture.band_key(more_key).1
  expect canvas.shade_at(Place { x, y: bottom - 3.0 }) == picture.band_key(less_key).1
  expect canvas.shade_at(Place { x, y: top + 10.0 }) == picture.band_key(less_key).0
}

test "each cent is shaded as the legend says for more or less, or else not at all" (seed: Int) {
  written = short_office(seed)
  picture = picture_of(written.text(), with_changes: true)
  panel = picture.change_panel(0)
  canvas = Canvas(panel.shapes, picture.style)
  (more, more_tab) = picture.band_key(more_key)
  (less, less_tab) = picture.band_key(less_key)
  (top, bottom) = (panel.top_left.y, panel.bottom_right.y)
  (sample, span) = (written.plan.samples[0], written.plan.span)
  for earnings in span.first + 1..span.last {
    // On the very edge of a band, either side's color would do.
    pays = model_pays(sample, earnings)
    if [earnings - 1, earnings + 1].any(next => model_pays(sample, next) != pays) { continue }

    x = panel.across.place(earnings)
    heights = [top + 3.0, (top + bottom) / 2.0, bottom - 3.0]
    expect heights.map(y => canvas.shade_at(Place { x, y })) == match pays {
      some(:more) => [more_tab, more, more]
      some(:less) => [less, less, less_tab]
      none => [white, white, white]
    }
  }
}

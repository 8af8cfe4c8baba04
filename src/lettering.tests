// Whether the picture's words can be read, in the font that its style sheet asks for.
import ./fees { Side }
import ./offices { Scale, dollars, office }
import ./painter { Canvas, fill_of, white }
import ./pictures { picture_of }
import ./samples { Earnings }
import ./viewer { Half, Picture, Place, Shape }

// The widths of ' ' to '~' in Helvetica and Arial, in thousandths of the font's size.
const regular_widths: [Int; 95] = [
  278, 278, 355, 556, 556, 889, 667, 191, 333, 333, 389, 584, 278, 333, 278, 278, 556, 556, 556,
  556, 556, 556, 556, 556, 556, 556, 278, 278, 584, 584, 584, 556, 1015, 667, 667, 722, 722, 667,
  611, 778, 722, 278, 500, 667, 556, 833, 722, 778, 667, 778, 722, 667, 611, 722, 667, 944, 667,
  667, 611, 278, 278, 278, 469, 556, 333, 556, 556, 500, 556, 556, 278, 556, 556, 222, 222, 500,
  222, 833, 556, 556, 556, 556, 333, 500, 278, 556, 500, 722, 500, 500, 500, 334, 260, 334, 584,
]

const bold_widths: [Int; 95] = [
  278, 333, 474, 556, 556, 889, 722, 238, 333, 333, 389, 584, 278, 333, 278, 278, 556, 556, 556,
  556, 556, 556, 556, 556, 556, 556, 333, 333, 584, 584, 584, 611, 975, 722, 722, 722, 722, 667,
  611, 778, 722, 278, 556, 722, 611, 833, 722, 778, 667, 778, 722, 667, 611, 722, 667, 944, 667,
  667, 611, 333, 278, 333, 584, 556, 333, 556, 611, 556, 611, 556, 333, 611, 611, 278, 278, 556,
  278, 889, 611, 611, 611, 611, 389, 556, 333, 611, 556, 778, 556, 556, 500, 389, 280, 389, 584,
]

// The room that a text takes.
data Extent { words: Text, left: F64, right: F64, top: F64, bottom: F64 }

fn extent_of(text: Shape) -> Extent {
  size = text.number("font-size")
  widths = if text.is("bold") { bold_widths } else { regular_widths }
  width = F64(text.words.bytes.sum(byte => widths[Int(byte) - 32])) * size / 1000.0
  anchor = text.place()
  left = anchor.x
    - if text.is("end") { width } else if text.is("middle") { width / 2.0 } else { 0.0 }
  Extent {
    words: text.words,
    left,
    right: left + width,
    top: anchor.y - 0.75 * size,
    bottom: anchor.y + 0.25 * size,
  }
}

// Words that are less than two pixels apart read as one.
fn Extent.touches(self, other: Extent) -> Bool {
  @left < other.right + 2.0
    and other.left < @right + 2.0
    and @top < other.bottom
    and other.top < @bottom
}

// The words that run off the page, or into other words.
fn crowded(picture: Picture) -> List<Text> {
  texts = picture.shapes.filter(shape => shape.tag == "text").map(text => extent_of(text))
  var found = List<Text>()
  for index, text in texts {
    is_on_page = 0.0 < text.left
      and text.right < picture.width
      and 0.0 < text.top
      and text.bottom < picture.height
    if not is_on_page or texts[..index].any(other => text.touches(other)) { found.push(text.words) }
  }

  found
}

const rules = """
  chart $0 to $6,000
  old schedule Current
    bracket from $0 copay $100
    cutoff over $3,000
  new schedule Proposed
    bracket from $0 copay $50
  household Ann
    people 2
    children 1
    price $900
  """

test "a long name in wide letters stays in its place" {
  name = "WORKWOMAN ".repeat(12)
  expect crowded(picture_of(rules.replace(each("Current", "Proposed", "Ann"), name))) == []
}

test "the longest amounts along an axis stay apart" {
  span = "$633,652,722.80 to $633,652,723.80"
  expect crowded(picture_of(rules.replace("$0 to $6,000", span).replace("$900", "$0"))) == []
}

// A name that's all one character is the widest that it can make.
test "a name in any letters stays in its place" {
  name = "{Char(u8(each(33..=126)))}".repeat(120)
  named =
    "title {name}\n" + rules.replace("Current", name).replace("Proposed", name).replace("Ann", name)
  expect crowded(picture_of(named)) == []
}

test "any chart's words are on the page, and apart" (seed: Int, scale: Scale) {
  expect crowded(picture_of(office(seed, scale).text())) == []
}

test "the labels stay apart at any size of amount, however narrow the chart" {
  first = 8 * Int(10).pow(each(0..=10))
  span = "{dollars(first)} to {dollars(first + each(1, 5, 8, 16, 40, 250, 500, 800, 8000_00))}"
  expect crowded(picture_of(rules.replace("$0 to $6,000", span).replace("$900", "$0"))) == []
}

test "any chart's words are on the page, and apart, with its changes" (seed: Int, scale: Scale) {
  expect crowded(picture_of(office(seed, scale).text(), with_changes: true)) == []
}

test "the largest changes stay on the page and apart, however narrow the chart" {
  first = each(0, 999_999_999_98, 999_999_999_91, 999_999_997_99, 999_000_000_00)
  text = """
    chart {dollars(first)} to $999,999,999.99
    old schedule Current
      bracket from $0 copay $0
      bracket from $999,999,999.97 copay $999,999,999.99
    new schedule Proposed
      bracket from $0 copay $0
      bracket from $999,999,999.95 copay $999,999,999.99
      bracket from $999,999,999.97 copay {each("$0", "$999,999,999.98", "$999,999,999.99")}
    household Ann
      people 2
      children 1
      price $999,999,999.99
    """
  expect crowded(picture_of(text, with_changes: true)) == []
}

test "the warning is as large and bold as the all-clear, and in its column, at any amount" {
  cutoff = "cutoff from {dollars(each(6000_01, 100_000_00, 999_999_999_99))}"
  picture = picture_of(
    rules
      .replace("cutoff over $3,000", "bracket over $3,000 copay $200\n{cutoff}")
      .replace("copay $50", "copay $50\n{cutoff}")
  )
  expect crowded(picture) == []

  all_clear = picture.shapes.first_where(shape => shape.words.starts_with("No raise"))
    else panic("the new schedule has no range")
  for half in Half.all {
    panel = picture.panel(0, half)
    [warning] = panel.shapes.filter(shape => shape.words.starts_with("Past this chart"))
      else panic("each schedule has one warning")
    expect warning.number("font-size") >= all_clear.number("font-size")
    expect warning.is("bold") and fill_of(warning, picture.style).lightness() < 100.0

    above = if half == :left { "Loss range" } else { all_clear.words }
    expect panel.shapes.any(shape => shape.words == above and shape.place().x == warning.place().x)
    expect extent_of(warning).right < panel.bottom_right.x
  }
}

test "a warning of a loss before the chart looks like the other, and is directly above it" {
  at = each(1, 100_000_00, 999_999_999_90)
  steps = "bracket from {dollars(at)} copay $100.02\ncutoff from $999,999,999.99"
  picture = picture_of(
    rules
      .replace("$0 to $6,000", "{dollars(at + 1)} to {dollars(at + 5)}")
      .replace("cutoff over $3,000", steps)
      .replace("copay $50", "copay $100\n{steps}")
  )
  expect crowded(picture) == []

  for half in Half.all {
    panel = picture.panel(0, half)
    [all_clear, before, past] = panel.shapes.filter(shape => shape.words.ends_with("loses money."))
      else panic("each schedule has no range, and both warnings")
    expect before.words.starts_with("Before this chart")
    expect all_clear.place().y < before.place().y < past.place().y
    expect before.attributes.all((name, value) => name == "y" or past.attributes.get(name) == value)
    expect extent_of(before).right < panel.bottom_right.x
  }
}

// The words and the arrow that mark a range as going off the chart.
fn marks(picture: Picture) -> List<Extent> {
  var found = List<Extent>()
  for shape in picture.shapes.filter(shape => shape.is_plotted) {
    if shape.words.ends_with("off the chart") { found.push(extent_of(shape)) }
    if shape.is("runs-on") or shape.is("runs-off") {
      [top, tip, bottom] = shape.places() else panic("an arrowhead has three corners")
      found.push(Extent {
        words: "an arrow",
        left: min(top.x, tip.x),
        right: max(top.x, tip.x),
        top: top.y,
        bottom: bottom.y,
      })
    }
  }

  found
}

// The marks that a line of amounts, a range's edge or a dot is drawn through.
fn struck_out(picture: Picture) -> List<Text> {
  classes = ["run", "former", "best", "open", "closed"]
  drawn = picture.shapes.filter(shape => shape.is_plotted and classes.any(class => shape.is(class)))
  ink = Canvas(drawn, picture.style)

  // An edge is thinner than a pixel, so looking for its ink could miss it.
  edges = picture.shapes.filter(shape => shape.is("brink")).map(edge => {
    [top, foot] = edge.places() else panic("an edge has two ends")
    Extent { words: "an edge", left: top.x, right: top.x, top: top.y, bottom: foot.y }
  })

  marks(picture)
    .filter(mark => mark.has_ink(ink) or edges.any(edge => mark.touches(edge)))
    .map(mark => mark.words)
}

// Looks at about every pixel.
fn Extent.has_ink(self, ink: Canvas) -> Bool {
  var x = @left
  while x <= @right {
    var y = @top
    while y <= @bottom {
      if ink.color_at(Place { x, y }) != white { return true }
      y += 1.0
    }

    x += 1.0
  }

  false
}

test "a close look at a cliff doesn't strike out the marks at the chart's edges" {
  picture = picture_of(rules.replace("$0 to $6,000", each("$2,999 to $3,001", "$3,001 to $3,002")))
  expect not marks(picture).is_empty()
  expect struck_out(picture) == []
}

test "another range's edge doesn't strike out a mark" {
  text = rules
    .replace("$0 to $6,000", each("$0 to $4,000", "$3,949 to $4,400"))
    .replace("cutoff over $3,000", "bracket over $2,950 copay $1,100\ncutoff from $4,000")
    .replace("$900", "$2,000")
  picture = picture_of(text)
  expect not marks(picture).is_empty()
  expect struck_out(picture) == [] and crowded(picture) == []
}

test "no line or dot is drawn through a mark on any chart" (seed: Int, scale: Scale) {
  expect struck_out(picture_of(office(seed, scale).text())) == []
}

// Generated files seldom have a line that's level with the plot's top or bottom, as these do.
test "no line or dot is drawn through a mark on a chart that's near a cliff" (
  side: Side,
  offset: Earnings,
  width: Earnings,
) {
  first = 2999_00 + offset
  text = rules
    .replace("$0 to $6,000", "{dollars(first)} to {dollars(first + width + 1)}")
    .replace("cutoff over", "cutoff {side.name}")
    .replace("$50", each("$50", "$100", "$900"))
  expect struck_out(picture_of(text)) == []
}

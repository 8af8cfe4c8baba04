// Reads the finished SVG as a person would: by where things are, and by what the axes' labels say.
// It calls none of the program's code.

pub data Place { x: F64, y: F64 }

pub data Shape {
  tag: Text,
  attributes: Map<Text, Text>,
  words: Text,       // what a text says
  hint: Text,        // what's shown when the pointer rests on it
  is_plotted: Bool,  // whether it's part of a plot, and not of the page around it
}

// The shapes are in the order that they're painted.
pub data Picture { width: F64, height: F64, style: Text, shapes: List<Shape> }

data Open { tag: Text, is_plot: Bool, hint: Text = "" }

pub fn read(source: Str) -> Picture {
  var picture = Picture { width: 0.0, height: 0.0, style: "", shapes: [] }, open = List<Open>()
  pieces = source.split('<').list()
  for piece in pieces[1..] {
    (inside, some(words)) = piece.cut('>') else panic("a tag ends")
    if inside.strip_prefix("/") is some(closed) {
      expect open.pop()?.tag == Text(closed)
      continue
    }

    (tag, rest) = inside.cut(' ')
    shape = Shape {
      tag,
      attributes: attributes_of(rest else ""),
      words: unescaped(words),
      hint: open.last()?.hint else "",
      is_plotted: open.any(each => each.is_plot),
    }

    match tag {
      "svg" => {
        (picture.width, picture.height) = (shape.number("width"), shape.number("height"))
        expect shape.get("viewBox") == "0 0 {shape.get("width")} {shape.get("height")}"
      }
      "style" => picture.style.add(words)
      "title" => open[open.size - 1].hint = words
      // Only the legend's symbols may be moved from where their coordinates say.
      "g" => expect not shape.attributes.has("transform")
        or not (shape.is_plotted or shape.is("plot"))
      else => picture.shapes.push(shape)
    }

    if not inside.ends_with("/") { open.push(Open { tag, is_plot: shape.is("plot") }) }
  }

  expect open.is_empty()
  picture
}

fn unescaped(source: Str) -> Text {
  source
    .replace("&#39;", "'")
    .replace("&quot;", `"`)
    .replace("&lt;", "<")
    .replace("&gt;", ">")
    .replace("&amp;", "&")
}

fn attributes_of(source: Str) -> Map<Text, Text> {
  parts = source.split('\'').list()
  var found = Map<Text, Text>()
  for i in 1..parts.size by 2 { found[parts[i - 1].trim().trim_suffix("=")] = parts[i] }
  found
}

pub fn Shape.get(self, name: Str) -> Text { @attributes.get(name) else "" }

fn to_number(digits: Str) -> F64 { digits.to_float() else panic("it's a number") }

pub fn Shape.number(self, name: Str) -> F64 { to_number(@get(name)) }

pub fn Shape.is(self, class: Str) -> Bool { @get("class").words().has(class) }

// A line's or a polygon's corners, a rectangle's top left and bottom right, a circle's center, or
// where a text is anchored.
pub fn Shape.places(self) -> List<Place> {
  match @tag {
    "circle" => [Place { x: @number("cx"), y: @number("cy") }]
    "text" => [Place { x: @number("x"), y: @number("y") }]
    "rect" => {
      (x, y) = (@number("x"), @number("y"))
      [Place { x, y }, Place { x: x + @number("width"), y: y + @number("height") }]
    }
    else => @get("points").words().map(pair => {
      (x, some(y)) = pair.cut(',') else panic("a point is a pair")
      Place { x: to_number(x), y: to_number(y) }
    })
  }
}

pub fn Shape.place(self) -> Place { @places()[0] }

// The picture's words, in order, with a bar between the pieces.
pub fn Picture.words(self) -> Text {
  @shapes.filter(shape => shape.tag == "text").map(shape => shape.words).join("|")
}

pub fn Picture.all(self, class: Str) -> List<Shape> { @shapes.filter(shape => shape.is(class)) }

// Turns amounts into positions, going by an axis's first and last labels.
pub data Ruler { marks: List<(Int, F64)> }

pub fn Ruler.place(self, cents: Int) -> F64 {
  (low, start) = @marks[0]
  (high, end) = @marks[@marks.size - 1]
  start + (end - start) / F64(high - low) * F64(cents - low)
}

// Coordinates are written to a hundredth of a pixel, and a Ruler adds up a few such errors.
pub fn is_near(a: F64, b: F64) -> Bool { (a - b).abs() < 0.05 }

fn cents_of(label: Str) -> Int {
  (dollars, cents) = label.replace("$", "").replace(",", "").cut('.')
  "{dollars}{cents else "00"}".to_int() else panic("a label is an amount")
}

// A label belongs to the grid line that's level with its middle. They all have to agree.
fn ruler(labels: [(Text, F64)], grid: [F64]) -> Ruler {
  marks = labels.map(((words, middle)) => {
    nearest = grid.min_by(at => (at - middle).abs()) else panic("there's a grid")
    expect (nearest - middle).abs() < 2.0
    (cents_of(words), nearest)
  })

  found = Ruler { marks }
  expect marks.size >= 2 and marks.all(((cents, at)) => is_near(found.place(cents), at))
  found
}

pub type Half = left | right

// One plot, with the words around it. Its grid fills the corners' rectangle.
pub data Panel {
  shapes: List<Shape>,
  top_left: Place,
  bottom_right: Place,
  across: Ruler,
  up: Ruler,
}

// Each household's part starts at a rule that goes across both halves, and isn't in a plot or under
// a table's last heading.
pub fn Picture.dividers(self) -> List<F64> {
  var found = List<F64>()
  for index, shape in @shapes {
    if not shape.is("rule") or shape.is_plotted or @shapes[index - 1].words == "Change" { continue }
    if shape.places()[1].x - shape.place().x > @width / 2.0 { found.push(shape.place().y) }
  }

  found
}

pub fn Picture.panel(self, row: Size, half: Half) -> Panel {
  edges = @dividers() + [@height]
  (from, to) = if half == :left { (0.0, @width / 2.0) } else { (@width / 2.0, @width) }
  panel_of(@shapes.filter(shape => {
    at = shape.place()
    from < at.x < to and edges[row] < at.y < edges[row + 1]
  }))
}

// All of a household's part from the heading of its changes on down.
pub fn Picture.change_panel(self, row: Size) -> Panel {
  edges = @dividers() + [@height]
  own = @shapes.filter(shape => edges[row] < shape.place().y < edges[row + 1])
  [heading] = own.filter(shape => shape.words.starts_with("Change from old to new"))
    else panic("a household has one such heading")
  panel_of(own.filter(shape => shape.place().y >= heading.place().y))
}

fn panel_of(shapes: [Shape]) -> Panel {
  plotted = shapes.filter(shape => shape.is_plotted)
  grid = plotted.filter(shape => shape.is("grid") or shape.is("rule")).map(shape => shape.places())
  (xs, ys) =
    (grid.flat_map(ends => ends.map(at => at.x)), grid.flat_map(ends => ends.map(at => at.y)))
  top_left = Place { x: xs.sorted_by(x => x)[0], y: ys.sorted_by(y => y)[0] }
  bottom_right = Place { x: xs.sorted_by(x => -x)[0], y: ys.sorted_by(y => -y)[0] }

  labels = plotted.filter(shape => shape.tag == "text" and shape.words.contains("$"))
  beside = labels.filter(label => label.is("end") and label.place().x < top_left.x)
  below = labels.filter(label => label.is("middle") and label.place().y > bottom_right.y)
  expect beside.size + below.size == labels.size
  Panel {
    shapes,
    top_left,
    bottom_right,
    across: ruler(
      below.map(label => (label.words, label.place().x)),
      grid.filter(ends => ends[0].x == ends[1].x).map(ends => ends[0].x),
    ),
    up: ruler(
      beside.map(label => (label.words, label.place().y - label.number("font-size") / 3.0)),
      grid.filter(ends => ends[0].y == ends[1].y).map(ends => ends[0].y),
    ),
  }
}

// Where the labels say that these amounts are.
pub fn Panel.at(self, earnings: Int, kept: Int) -> Place {
  Place { x: @across.place(earnings), y: @up.place(kept) }
}

pub fn Panel.holds(self, at: Place) -> Bool {
  @top_left.x - 0.05 < at.x < @bottom_right.x + 0.05 and @top_left.y < at.y < @bottom_right.y
}

pub fn Panel.all(self, class: Str) -> List<Shape> {
  @shapes.filter(shape => shape.is_plotted and shape.is(class))
}

// The words above and below the plot, a line at a time.
pub fn Panel.rows(self) -> List<List<Text>> {
  @shapes
    .filter(shape => shape.tag == "text" and not shape.is_plotted)
    .sorted_by(shape => (shape.place().y, shape.place().x))
    .chunks_by(shape => shape.get("y"))
    .map(row => row.map(shape => shape.words))
}

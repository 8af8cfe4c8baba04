// Works out the color that a viewer would show at a point of the picture, from its shapes, their
// order and its style sheet. It leaves out the letters, and the gaps in a dashed line.
import ./viewer { Picture, Place, Shape }

// Red, green and blue, each from 0 to 255.
pub data Color { channels: [F64; 3] }

pub const white = Color { channels: [255.0; 3] }

pub fn Color.lightness(self) -> F64 { (@channels[0] + @channels[1] + @channels[2]) / 3.0 }

// A shape, with the properties that the style sheet gives it.
data Styled { shape: Shape, corners: List<Place>, properties: Map<Text, Text> }

pub type Canvas { layers: List<Styled> }

// Any other property or attribute might hide a shape or move it, so this would have to learn it.
const known_properties: List<Text> = [
  "fill", "fill-opacity", "stroke", "stroke-opacity", "stroke-width", "stroke-dasharray",
  "stroke-linejoin", "font-family", "font-weight", "text-anchor",
]

const known_attributes: List<Text> = [
  "class", "points", "x", "y", "width", "height", "cx", "cy", "r", "font-size",
]

// What the style sheet says of this shape. A class outranks a tag, and a later rule an earlier one.
pub fn properties_of(shape: Shape, style: Str) -> Map<Text, Text> {
  expect shape.attributes.all((name, _) => known_attributes.has(name))
  var by_tag = List<(Text, Text)>(), by_class = List<(Text, Text)>()
  for rule in style.split('}') {
    (selectors, some(body)) = rule.cut('{') else continue
    for selector in selectors.split(',').map(name => name.trim()) {
      expect selector.trim_prefix(".").bytes.all(byte => byte.is_letter() or byte == '-')
      if selector == shape.tag { by_tag.append(declarations(body)) }
      if selector.strip_prefix(".") is some(class) and shape.is(class) {
        by_class.append(declarations(body))
      }
    }
  }

  var found = Map<Text, Text>()
  for (name, value) in by_tag + by_class { found[name] = value }
  found
}

fn declarations(body: Str) -> List<(Text, Text)> {
  var found = List<(Text, Text)>()
  for declaration in body.split(';') {
    (name, some(value)) = declaration.cut(':') else continue
    expect known_properties.has(name.trim())
    found.push((name.trim(), value.trim()))
  }

  found
}

fn styled(shape: Shape, style: Str) -> Styled {
  Styled { shape, corners: shape.places(), properties: properties_of(shape, style) }
}

pub fn fill_of(shape: Shape, style: Str) -> Color { styled(shape, style).filled_over(white) }

pub fn Canvas.new(shapes: [Shape], style: Str) -> Canvas {
  Canvas { layers: shapes.filter(shape => shape.tag != "text").map(shape => styled(shape, style)) }
}

pub fn Canvas.color_at(self, at: Place) -> Color {
  var color = white
  for layer in @layers {
    if layer.encloses(at) { color = layer.filled_over(color) }
    if layer.distance_to_edge(at) <= layer.number("stroke-width") / 2.0 {
      color = layer.painted_over(color, "stroke", "none")
    }
  }

  color
}

// The same, but without the lines, dots and arrows that may cross that point.
pub fn Canvas.shade_at(self, at: Place) -> Color {
  var color = white
  for layer in @layers {
    is_mark = layer.shape.tag == "circle" or layer.shape.is("runs-on") or layer.shape.is("runs-off")
    if not is_mark and layer.encloses(at) { color = layer.filled_over(color) }
  }

  color
}

// Widths and opacities are 1 unless they're given.
fn Styled.number(self, name: Str) -> F64 {
  digits = @properties.get(name) else return 1.0
  digits.to_float() else panic("it's a number")
}

fn Styled.filled_over(self, under: Color) -> Color { @painted_over(under, "fill", "#000000") }

fn Styled.painted_over(self, under: Color, property: Str, default: Str) -> Color {
  paint = @properties.get(property) else default
  if paint == "none" { return under }
  expect paint.size == 7 and paint.starts_with("#")
  opacity = @number("{property}-opacity")
  var color = under
  for i in 0..3 {
    channel = paint[1 + 2 * i..3 + 2 * i].parse_digits(16) else panic("a color is in hex")
    color.channels[i] = F64(channel) * opacity + under.channels[i] * (1.0 - opacity)
  }

  color
}

pub fn distance(a: Place, b: Place) -> F64 { ((a.x - b.x).powi(2) + (a.y - b.y).powi(2)).sqrt() }

fn Styled.encloses(self, at: Place) -> Bool {
  first = @corners[0]
  if @shape.tag == "circle" { return distance(first, at) <= @shape.number("r") }
  if @shape.tag == "rect" {
    return first.x <= at.x < @corners[1].x and first.y <= at.y < @corners[1].y
  }

  // It's inside if the edges that pass above it don't cancel out.
  var winding = 0
  for i, from in @corners {
    to = @corners[(i + 1) % @corners.size]
    if (from.x <= at.x) == (to.x <= at.x) { continue }
    y = from.y + (to.y - from.y) * (at.x - from.x) / (to.x - from.x)
    if y < at.y {
      winding += if from.x < to.x { 1 } else { -1 }
    }
  }

  winding != 0
}

fn Styled.distance_to_edge(self, at: Place) -> F64 {
  if @shape.tag == "circle" {
    return (distance(@corners[0], at) - @shape.number("r")).abs()
  }

  if @shape.tag != "polyline" {
    expect not @properties.has("stroke")
    return F64.infinity()
  }

  var nearest = F64.infinity()
  for i in 1..@corners.size {
    (from, to) = (@corners[i - 1], @corners[i])
    (dx, dy) = (to.x - from.x, to.y - from.y)
    if dx == 0.0 and dy == 0.0 { continue }
    share = (((at.x - from.x) * dx + (at.y - from.y) * dy) / (dx * dx + dy * dy)).clamp(0.0, 1.0)
    nearest = min(nearest, distance(Place { x: from.x + share * dx, y: from.y + share * dy }, at))
  }

  nearest
}

// The few shapes that the picture is made of. Their classes are styled in style.svg.
import markup
import unicode

pub data Spot { x: F64, y: F64 }

pub data Frame { left: F64, top: F64, width: F64, height: F64 }

pub fn Frame.right(self) -> F64 { @left + @width }

pub fn Frame.bottom(self) -> F64 { @top + @height }

pub fn number(value: F64) -> Text { value.to_fixed(2) }

// A coordinate just as it's written, in hundredths of a pixel, so that distances compare exactly.
pub fn hundredths(value: F64) -> Int {
  number(value).replace(".", "").to_int() else panic("a coordinate is finite")
}

// A generous guess, since the viewer chooses the font.
pub fn text_width(words: Str, size: F64) -> F64 {
  size * words.char_list().sum(c => letter_width(c))
}

// As a share of the font's size.
fn letter_width(c: Char) -> F64 {
  if c is 'M' | 'W' | 'm' | 'w' | '@' | '%' { return 1.02 }
  if unicode.is_upper(c) or c == '&' { return 0.8 }
  0.64 * F64(unicode.char_width(c))
}

pub fn text(class: Str, x: F64, y: F64, words: Str, size: F64 = 12.0) -> Html {
  "<text class='{class}' x='{number(x)}' y='{number(y)}' font-size='{number(size)}'>{words}</text>\n"
}

pub fn segment(class: Str, from: Spot, to: Spot) -> Html { polyline(class, [from, to]) }

fn points(spots: [Spot]) -> Text {
  spots.map(spot => "{number(spot.x)},{number(spot.y)}").join(" ")
}

pub fn polyline(class: Str, spots: [Spot]) -> Html {
  "<polyline class='{class}' points='{points(spots)}'/>\n"
}

pub fn polygon(class: Str, spots: [Spot]) -> Html {
  "<polygon class='{class}' points='{points(spots)}'/>\n"
}

// It points right if `length` is positive, and left if it's negative.
pub fn arrowhead(class: Str, base: Spot, length: F64) -> Html {
  tip = Spot { ..base, x: base.x + length }
  polygon(class, [Spot { ..base, y: base.y - 6.0 }, tip, Spot { ..base, y: base.y + 6.0 }])
}

pub fn rectangle(class: Str, frame: Frame) -> Html {
  corner = Spot { x: frame.left, y: frame.top }
  "<rect class='{class}' x='{number(corner.x)}' y='{number(corner.y)}' width='{number(frame.width)}' height='{number(frame.height)}'/>\n"
}

pub fn circle(class: Str, center: Spot, radius: F64) -> Html {
  "<circle class='{class}' cx='{number(center.x)}' cy='{number(center.y)}' r='{number(radius)}'/>\n"
}

// A browser shows the hint when the pointer rests on the shape.
pub fn hinted(hint: Str, shape: Html) -> Html { "<g><title>{hint}</title>{shape}</g>\n" }

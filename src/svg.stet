// The few SVG shapes that the picture is made of. Their classes are styled in style.html.
import markup

pub data Point { x: F64, y: F64 }

pub data Area { left: F64, top: F64, width: F64, height: F64 }

pub fn Area.right(self) -> F64 { @left + @width }

pub fn Area.bottom(self) -> F64 { @top + @height }

// The rectangle with these opposite corners.
pub fn between(a: Point, b: Point) -> Area {
  Area {
    left: min(a.x, b.x),
    top: min(a.y, b.y),
    width: (a.x - b.x).abs(),
    height: (a.y - b.y).abs(),
  }
}

// Rounds a coordinate to keep the file small.
pub fn short(length: F64) -> F64 { length.round_to(2) }

pub fn text(class: Str, x: F64, y: F64, words: Str) -> Html {
  "<text class='{class}' x='{short(x)}' y='{short(y)}'>{words}</text>\n"
}

pub fn line(class: Str, from: Point, to: Point) -> Html {
  "<path class='{class}' d='M{short(from.x)} {short(from.y)}L{short(to.x)} {short(to.y)}'/>\n"
}

// A browser shows `tip` when the pointer is over the rectangle.
pub fn tile(area: Area, fill: Str, tip: Str) -> Html {
  (x, y) = (short(area.left), short(area.top))

  // These come from the rounded edges, so that neighbors meet without a seam.
  (width, height) = (short(short(area.right()) - x), short(short(area.bottom()) - y))
  "<rect x='{x}' y='{y}' width='{width}' height='{height}' fill='{fill}'><title>{tip}</title></rect>\n"
}

// Returns the smallest of 1, 2, 3, 4, 5, 6 and 8, times a power of ten, that's at least `value`.
pub fn round_up(value: F64) -> F64 {
  require value > 0.0

  exponent = value.log10().floor().to_int() else panic("the value is finite")
  [1, 2, 3, 4, 5, 6, 8, 10, 20]
      .map(digits => F64.from_decimal(digits, exponent))
      .first_where(round => round >= value)
    else panic("the value is below the next power of ten")
}

// Shows a rate or a ratio to about three digits.
pub fn number(value: F64) -> Text {
  if value <= 0.0 { return "0" }
  magnitude = value.log10().floor().to_int() else panic("the value is finite")
  value.round_to((2 - magnitude).clamp(0, 15)).without_exponent()
}

expect [0.0123, 0.3, 1.0, 7.0, 81.0].map(value => round_up(value)) == [0.02, 0.3, 1.0, 8.0, 100.0]
expect [0.0, 0.012345, 2.5, 1234.5].map(value => number(value)) == ["0", "0.0123", "2.5", "1235"]

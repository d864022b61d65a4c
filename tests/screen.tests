// A model of what a platform draws for a gradient's text. It has its own reader, for just the forms
// that the tests and the library write, and it neither rounds nor crops nor unrolls. It shares no
// logic with the library, so that one slip can't change both.

import ../dialects/dialect { Dialect }
import ../gradient/direction { BoxSize }

// Red, green, blue and opacity, each from 0 to 255.
pub type Shade = [F64; 4]

// A stop, at a share of its line.
pub data Pin { shade: Shade, at: F64 }

pub type Beyond = padded | repeated | reflected

// A gradient in one box. The share of its line is `origin` at the box's top left, and grows by
// `across` to the right side and by `down` to the bottom.
pub data Picture { origin: F64, across: F64, down: F64, pins: List<Pin>, beyond: Beyond }

pub fn Picture.of(text: Str, dialect: Dialect, box: BoxSize) -> Picture {
  if dialect == :xaml { from_xaml(text) } else { from_flutter(text, box) }
}

// The shares of the line at the box's first corner and at its last.
pub fn Picture.range(self) -> (F64, F64) {
  (@origin + min(@across, 0.0) + min(@down, 0.0), @origin + max(@across, 0.0) + max(@down, 0.0))
}

// The shares of the line where the color may jump or turn, in order, from before the box to after.
pub fn Picture.breaks(self) -> List<F64> {
  (low, high) = @range()
  var shares = List<F64>(), start = low.floor() - 1.0
  while start <= high + 1.0 {
    shares.push(start)
    for pin in @pins.filter(pin => 0.0 < pin.at < 1.0) {
      shares.extend([start + pin.at, start + 1.0 - pin.at])
    }

    start += 1.0
  }

  shares = shares.map(share => share.round_to(10)).sorted_by(share => share)
  shares.dedup()
  shares
}

// The color at a share of the line, which mustn't be just on a hard edge.
pub fn Picture.shade_at(self, share: F64) -> Shade {
  at = match @beyond {
    :padded => share.clamp(-1e-12, 1.0 + 1e-12)
    :repeated => share.floor_mod(1.0)
    :reflected => 1.0 - (1.0 - share.floor_mod(2.0)).abs()
  }

  next = @pins.find_where(pin => pin.at > at) else return @pins[@pins.size - 1].shade
  if next == 0 { return @pins[0].shade }

  (from, to) = (@pins[next - 1], @pins[next])
  fade(from.shade, to.shade, (at - from.at) / (to.at - from.at))
}

fn fade(from: Shade, to: Shade, share: F64) -> Shade {
  var shade = from
  for index in 0..4 { shade[index] += share * (to[index] - from[index]) }
  shade
}

// The points are shares of the box, which is drawn at this width and height.
fn between(ends: [F64], size: (F64, F64), take pins: List<Pin>, beyond: Beyond) -> Picture {
  (x, y) = ((ends[2] - ends[0]) * size.0, (ends[3] - ends[1]) * size.1)
  (across, down) = (x * size.0 / (x * x + y * y), y * size.1 / (x * x + y * y))
  Picture { origin: -ends[0] * across - ends[1] * down, across, down, pins, beyond }
}

// WPF draws in a unit square, and sorts its stops.
fn from_xaml(text: Str) -> Picture {
  points = attribute(text, "StartPoint") + "," + attribute(text, "EndPoint")
  pins = text.split_text("<GradientStop ").list()[1..].map(tag => {
    Pin { shade: shade_of(attribute(tag, "Color"), :xaml), at: number(attribute(tag, "Offset")) }
  })

  between(numbers(points), (1.0, 1.0), pins.sorted_by(pin => pin.at), beyond_of(text))
}

// Flutter draws in pixels, and spaces its colors evenly unless it's given stops.
fn from_flutter(text: Str, box: BoxSize) -> Picture {
  var plain = copy text
  for row, vertical in ["top", "center", "bottom"] {
    for column, horizontal in ["Left", "Center", "Right"] {
      plain = plain.replace(".{vertical}{horizontal}", "({column - 1}, {row - 1})")
    }
  }

  points = inside(plain, "begin: Alignment(", ")") + "," + inside(plain, "end: Alignment(", ")")
  colors = inside(text, "colors: [", "]").split_text(", ").list()
  var pins = List<Pin>()
  for index, color in colors {
    at = if text.contains("stops") {
      numbers(inside(text, "stops: [", "]"))[index]
    } else {
      F64(index) / F64(colors.size - 1)
    }

    pins.push(Pin { shade: shade_of(color, :flutter), at: max(at, pins.last()?.at else at) })
  }

  ends = numbers(points).map(alignment => (alignment + 1.0) / 2.0)
  between(ends, (F64(box.width), F64(box.height)), pins, beyond_of(text))
}

fn beyond_of(text: Str) -> Beyond {
  if text.contains("Reflect") or text.contains("mirror") { return :reflected }
  if text.lower_ascii().contains("repeat") { :repeated } else { :padded }
}

// Reads six or eight hexadecimal digits.
pub fn shade_of(color: Str, dialect: Dialect) -> Shade {
  digits = color.trim_prefix("#").trim_prefix("Color(0x").trim_suffix(")")
  levels = digits.bytes.chunks(2).map(pair => F64(pair.parse_digits(16) else panic("not a digit")))
  match levels {
    [red, green, blue] => [red, green, blue, 255.0]
    [red, green, blue, alpha] if dialect == :css => [red, green, blue, alpha]
    [alpha, red, green, blue] => [red, green, blue, alpha]
    else => panic("not a color")
  }
}

fn inside(text: Str, start: Str, end: Str) -> Str {
  (text.cut_text(start).1 else panic("a part is missing")).cut_text(end).0
}

fn attribute(text: Str, name: Str) -> Text { inside(text, "{name}=\"", "\"") }

fn number(text: Str) -> F64 { text.trim().to_float() else panic("not a number") }

fn numbers(text: Str) -> List<F64> { text.split(',').map(part => number(part)) }

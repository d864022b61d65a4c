// A color is the nearest that eight bits can hold, and any rounding or clamping is listed.

import ../dialects/dialect { Dialect }
import ../outcome { Converted, Loss }
import ../tint { convert, read_color, write_color }
import ./samples { AndroidRamp, Paint, Shape }
import ./screen { shade_of }

type Notation = rgb | hsl | hsv | hwb

// From a little under none to a little over all.
type Twentieths = Int where -2 <= it <= 22

// The exact levels, by the formulas in CSS Color 4 and the usual one for HSV. The first number is
// red's share, or else the hue's share of a turn.
fn exact_shade(notation: Notation, shares: [F64]) -> List<F64> {
  [first, second, third, alpha] = shares.map(share => share.clamp(0.0, 1.0)) else panic("four")
  channels = [(0.0, first), (8.0, second), (4.0, third)].map(((offset, plain)) => {
    step = (offset + 12.0 * shares[0]).floor_mod(12.0)
    wave = min(step - 3.0, 9.0 - step).clamp(-1.0, 1.0)
    match notation {
      :rgb => plain
      :hsl => third - second * min(third, 1.0 - third) * wave
      :hsv => third - third * second * (wave + 1.0) / 2.0
      :hwb if second + third >= 1.0 => second / (second + third)
      :hwb => (1.0 - wave) / 2.0 * (1.0 - second - third) + second
    }
  })

  (channels + [alpha]).map(share => 255.0 * share)
}

test "a color is the nearest one, and is listed just when it's rounded or clamped" (
  notation: Notation,
  parts: [Twentieths; 4],
  from: Dialect,
  to: Dialect,
) {
  first = if notation == :rgb { "{5 * parts[0]}%" } else { "{18 * parts[0]}deg" }
  text = "{notation.name}({first} {5 * parts[1]}% {5 * parts[2]}% / {F64(parts[3]) / 20.0})"
  converted = convert(text, from, to)
  exact = exact_shade(notation, parts.map(part => F64(part) / 20.0))
  written = shade_of(converted.text, to)
  for index, level in written { expect level.is_near(exact[index], 0.500001) }

  is_exact = (4).all_below(index => written[index].is_near(exact[index], 0.000001))
  is_in_range = parts[if notation == :rgb { 0 } else { 1 }..].all(part => 0 <= part <= 20)
  expect converted.losses.has(:color_rounded) == not is_exact
  expect converted.losses.has(:color_clamped) == not is_in_range
}

test "a color's loss is listed wherever it is in a gradient" {
  (color, loss) = each(("rgb(0.4 0 0)", Loss.color_rounded), ("rgb(-1 0 0)", Loss.color_clamped))
  (from, to) = (each(Dialect.all), each(Dialect.all))
  ramp = AndroidRamp { start: :red, center: :teal, end: :smoke }
  shape = Shape { eighth: 0, ramp, center_at: 2 }
  plain = convert(shape.text(), :android, from).text
  (stop, _) = read_color(each(Paint.red, :teal, :smoke).text(from), from)
  expect convert(plain.replace(write_color(stop, from), color), from, to).losses.has(loss)
}

test "Flutter's opacity is listed when it's rounded or clamped" {
  expect convert("Color.fromRGBO(1, 2, 3, 0.5)", :flutter, :css)
    == Converted { text: "#01020380", losses: [:color_rounded] }
  expect convert("Color.fromRGBO(1, 2, 3, 50)", :flutter, :css)
    == Converted { text: "#010203", losses: [:color_clamped] }
}

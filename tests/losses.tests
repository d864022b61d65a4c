// Rule 6: what's written draws the source's picture, apart from what its losses say. With no loss
// listed, that means the same picture in a box of any size.

import ../dialects/dialect { Dialect }
import ../gradient/direction { BoxSize }
import ../outcome { Converted, Loss }
import ../tint { Gradient, Options, convert, read_color, write_color }
import ./samples { Css, CssStop, Heading, Paint, Shape, Stroke }
import ./screen { Picture, light, shade_of }

type Side = Int where 40 <= it <= 400

// The size that's given to the library, and another that the result might be drawn at.
data Boxes { given: BoxSize, other: BoxSize }

fn Boxes.new(sides: [Side; 4]) -> Boxes {
  Boxes {
    given: BoxSize { width: sides[0], height: sides[1] },
    other: BoxSize { width: sides[2], height: sides[3] },
  }
}

// How far a color may move, as a share of the way across the box. Rounding an angle for CSS moves
// one by up to 0.00009.
const slack = 0.0001

// Places on the diagonal that the fade runs along, just to each side of every stop and between
// them, and then a grid over the whole box.
fn probes(picture: Picture) -> List<(F64, F64)> {
  (low, high) = picture.range()
  breaks = picture.breaks().map(share => (share - low) / (high - low))
  var places = List<(F64, F64)>()
  for index in 1..breaks.size {
    (from, to) = (breaks[index - 1], breaks[index])
    for part in [from + 2.0 * slack, (2.0 * from + to) / 3.0, to - 2.0 * slack] {
      if not slack < part < 1.0 - slack { continue }
      x = if picture.across < 0.0 { 1.0 - part } else { part }
      places.push((x, if picture.down < 0.0 { 1.0 - part } else { part }))
    }
  }

  for x in [0.001, 0.37, 0.999] { places.extend([(x, 0.001), (x, 0.61), (x, 0.999)]) }
  places
}

fn expect_same_picture(source: Picture, written: Picture, tolerance: F64) {
  (low, high) = source.range()
  (reach, breaks) = (slack * (high - low), source.breaks())
  for place in probes(source) + probes(written) {
    share = source.share_at(place)
    var nearby: List<F64> = [share - reach, share + reach]
    for at in breaks[breaks.partition_point(at => at < share - reach)..] {
      if at > share + reach { break }
      nearby.extend([at - 1e-9, at + 1e-9])
    }

    expected = nearby.map(at => light(source.shade_at(at)))
    for index, level in light(written.shade_at(written.share_at(place))) {
      expect expected.any(shade => shade[index] <= level + tolerance)
      expect expected.any(shade => shade[index] >= level - tolerance)
    }
  }
}

// Each loss excuses only its own kind of difference. Cropping and unrolling excuse none.
fn expect_only_listed_losses(text: Str, from: Dialect, to: Dialect, boxes: Boxes) -> List<Loss> {
  Converted { text: written, losses } = convert(text, from, to, Options { box_size: boxes.given })
  if losses.has(:hint_approximated) or losses.has(:angle_rounded) { return losses }

  // A color can be rounded twice, at a hint or a line's end and then at the box's, and each time
  // both its channels and its opacity move by up to half a level.
  tolerance = if losses.has(:color_rounded) { 2.0 } else { 0.001 }
  is_tied = losses.has(:slant_tied_to_box) or losses.has(:pixels_tied_to_box)
  for box in [boxes.given, if is_tied { boxes.given } else { boxes.other }] {
    source = Picture.of(text, from, box)
    var picture = Picture.of(written, to, box)
    if losses.has(:blend_differs) { picture.is_premultiplied = source.is_premultiplied }
    expect_same_picture(source, picture, tolerance)
  }

  losses
}

// Only Android may refuse, and only for want of room.
fn expect_faithful_everywhere(text: Str, from: Dialect, boxes: Boxes) {
  stops = Gradient.read(text, from, boxes.given).stops()
  for to in Dialect.all {
    if to == :android and stops.count(stop => 0 < stop.at < 1_000_000) > 1 {
      expect expect_only_listed_losses(text, from, to, boxes) fails :too_many_stops(_, 3)
    } else {
      _ = expect_only_listed_losses(text, from, to, boxes)
    }
  }
}

test "a gradient from CSS draws the same, apart from its losses" (css: Css, sides: [Side; 4]) {
  boxes = Boxes(sides)
  box = boxes.given
  pins = Picture.of(Css { ..css, is_repeating: false }.text(), :css, box).pins
  if css.is_repeating and pins[pins.size - 1].at < 1e-9 {
    expect Gradient.read(css.text(), :css, box) fails :empty_repeat
  } else {
    expect_faithful_everywhere(css.text(), :css, boxes)
  }
}

test "a line between two points draws the same, apart from its losses" (
  stroke: Stroke,
  sides: [Side; 4],
) {
  boxes = Boxes(sides)
  if not stroke.has_length() { return }
  for dialect in [Dialect.xaml, :flutter] {
    expect_faithful_everywhere(stroke.text(dialect), dialect, boxes)
  }
}

test "a shape from Android draws the same, apart from its losses" (shape: Shape, sides: [Side; 4]) {
  boxes = Boxes(sides)
  expect_faithful_everywhere(shape.text(), :android, boxes)
}

// In hundred-millionths, which is about the noise in a design tool's 32-bit floats.
type Noise = Int where -60 <= it <= 60

test "positions that are a float's noise apart draw the same" (
  noise: [Noise; 2],
  sides: [Side; 4],
) {
  [first, second] = noise.map(count => (0.5 + F64(count) * 1e-8).to_fixed(8)) else panic("two")
  css = "linear-gradient(to right, #ff0000 {first}e2%, #0000ff {second}e2%)"
  brush = `<LinearGradientBrush StartPoint="0,0" EndPoint="1,0">`
    + "<GradientStop Color=\"#ff0000\" Offset=\"{first}\"/>"
    + "<GradientStop Color=\"#0000ff\" Offset=\"{second}\"/></LinearGradientBrush>"
  shape = `<gradient android:angle="0" android:startColor="#000000" android:centerColor="#ff0000" `
    + "android:endColor=\"#ffffff\" android:centerX=\"{first}\" android:centerY=\"0.1\"/>"
  call = "LinearGradient(begin: Alignment.centerLeft, end: Alignment.centerRight, "
    + "colors: [Color(0xffff0000), Color(0xff0000ff)], stops: [{first}, {second}])"
  for (text, from) in [
    (css, Dialect.css),
    (brush, Dialect.xaml),
    (shape, Dialect.android),
    (call, Dialect.flutter),
  ] {
    expect_faithful_everywhere(text, from, Boxes(sides))
  }
}

type Long = Int where 1 <= it <= 2000
type Thin = Int where 1 <= it <= 8

test "a slant is drawn the same in a long, thin box" (
  heading: Heading,
  stroke: Stroke,
  long: Long,
  thin: Thin,
) {
  stops = [Paint.red, :teal].map(paint => CssStop { paint, spot: :percent(1), hint: none })
  var sources: List<(Text, Dialect)> = [(Css { heading, stops, is_repeating: false }.text(), :css)]
  for from in [Dialect.xaml, :flutter] {
    if stroke.has_length() { sources.push((stroke.text(from), from)) }
  }

  for (text, from) in sources {
    for box in [BoxSize { width: long, height: thin }, BoxSize { width: thin, height: long }] {
      for to in [Dialect.css, :xaml, :flutter] {
        _ = expect_only_listed_losses(text, from, to, Boxes { given: box, other: box })
      }
    }
  }
}

// A library that listed every loss every time would pass the tests above.
test "a fade that every platform can draw has no loss between any two of them" {
  boxes = Boxes([360, 48, 50, 400])
  shape = Shape { eighth: each(0, 2, 4, 6), start: :red, center: (:teal, each(1, 5)), end: :red }
  (from, to) = (each(Dialect.all), each(Dialect.all))
  source = convert(shape.text(), :android, from).text
  expect expect_only_listed_losses(source, from, to, boxes).is_empty()
}

test "a short pattern in pixels that's written far from the box doesn't drift" {
  text = "repeating-linear-gradient(to top right, #141ec880 140%, #32bcad 119px)"
  expect_faithful_everywhere(text, :css, Boxes([126, 45, 40, 40]))
}

type Notation = rgb | hsl | hsv | hwb

// From a little under none to a little over all.
type Twentieths = Int where -2 <= it <= 22

// The exact levels, by the formulas in CSS Color 4 and the usual one for HSV. The first number is
// red's share, or else the hue's share of a turn.
fn exact_shade(notation: Notation, shares: [F64]) -> List<F64> {
  [first, second, third, alpha] = shares.map(share => share.clamp(0.0, 1.0)) else panic("four")
  channels = [(0.0, first), (8.0, second), (4.0, third)].map(((offset, plain)) => {
    step = (offset + 12.0 * shares[0]).floor_mod(12.0)
    wave = min(step - 3.0, 9.0 - step).clamp(-1.0, 1.0)
    match notation {
      :rgb => plain
      :hsl => third - second * min(third, 1.0 - third) * wave
      :hsv => third - third * second * (wave + 1.0) / 2.0
      :hwb if second + third >= 1.0 => second / (second + third)
      :hwb => (1.0 - wave) / 2.0 * (1.0 - second - third) + second
    }
  })

  (channels + [alpha]).map(share => 255.0 * share)
}

test "a color is the nearest one, and is listed just when it's rounded or clamped" (
  notation: Notation,
  parts: [Twentieths; 4],
  from: Dialect,
  to: Dialect,
) {
  first = if notation == :rgb { "{5 * parts[0]}%" } else { "{18 * parts[0]}deg" }
  text = "{notation.name}({first} {5 * parts[1]}% {5 * parts[2]}% / {F64(parts[3]) / 20.0})"
  converted = convert(text, from, to)
  exact = exact_shade(notation, parts.map(part => F64(part) / 20.0))
  written = shade_of(converted.text, to)
  for index, level in written { expect level.is_near(exact[index], 0.500001) }

  is_exact = (4).all_below(index => written[index].is_near(exact[index], 0.000001))
  is_in_range = parts[if notation == :rgb { 0 } else { 1 }..].all(part => 0 <= part <= 20)
  expect converted.losses.has(:color_rounded) == not is_exact
  expect converted.losses.has(:color_clamped) == not is_in_range
}

test "a color's loss is listed wherever it is in a gradient" {
  (color, loss) = each(("rgb(0.4 0 0)", Loss.color_rounded), ("rgb(-1 0 0)", Loss.color_clamped))
  (from, to) = (each(Dialect.all), each(Dialect.all))
  shape = Shape { eighth: 0, start: :red, center: (:teal, 2), end: :smoke }
  plain = convert(shape.text(), :android, from).text
  (stop, _) = read_color(each(Paint.red, :teal, :smoke).text(from), from)
  expect convert(plain.replace(write_color(stop, from), color), from, to).losses.has(loss)
}

test "Flutter's opacity is listed when it's rounded or clamped" {
  expect convert("Color.fromRGBO(1, 2, 3, 0.5)", :flutter, :css)
    == Converted { text: "#01020380", losses: [:color_rounded] }
  expect convert("Color.fromRGBO(1, 2, 3, 50)", :flutter, :css)
    == Converted { text: "#010203", losses: [:color_clamped] }
}

// Rule 6: what's written draws the source's picture, apart from what its losses say. With no loss
// listed, that means the same picture in a box of any size.

import ../dialects/dialect { Dialect }
import ../gradient/direction { BoxSize }
import ../outcome { Converted, Loss }
import ../tint { Gradient, Options, convert }
import ./samples { Css, Paint, Shape, Stroke }
import ./screen { Picture, light }

type Side = Int where 40 <= it <= 400

// The size that's given to the library, and another that the result might be drawn at.
data Boxes { given: (Side, Side), other: (Side, Side) }

fn box_of(sides: (Side, Side)) -> BoxSize { BoxSize { width: sides.0, height: sides.1 } }

// How far a color may move, as a share of the way across the box. An angle that's kept to 0.001
// degrees moves one by up to 0.00009 in a box that's ten times as wide as it's high.
const slack = 0.0001

// Places on the diagonal that the fade runs along, just to each side of every stop and between
// them, and then a grid over the whole box.
fn probes(picture: Picture) -> List<(F64, F64)> {
  (low, high) = picture.range()
  breaks = picture.breaks().map(share => (share - low) / (high - low))
  var places = List<(F64, F64)>()
  for index in 1..breaks.size {
    (from, to) = (breaks[index - 1], breaks[index])
    for part in [from + 2.0 * slack, (2.0 * from + to) / 3.0, to - 2.0 * slack] {
      if not slack < part < 1.0 - slack { continue }
      x = if picture.across < 0.0 { 1.0 - part } else { part }
      places.push((x, if picture.down < 0.0 { 1.0 - part } else { part }))
    }
  }

  for x in [0.001, 0.37, 0.999] { places.extend([(x, 0.001), (x, 0.61), (x, 0.999)]) }
  places
}

fn expect_same_picture(source: Picture, written: Picture, tolerance: F64) {
  (low, high) = source.range()
  (reach, breaks) = ((slack + source.drift()) * (high - low), source.breaks())
  for place in probes(source) + probes(written) {
    share = source.share_at(place)
    var nearby: List<F64> = [share - reach, share + reach]
    for at in breaks[breaks.partition_point(at => at < share - reach)..] {
      if at > share + reach { break }
      nearby.extend([at - 1e-9, at + 1e-9])
    }

    expected = nearby.map(at => light(source.shade_at(at)))
    for index, level in light(written.shade_at(written.share_at(place))) {
      expect expected.any(shade => shade[index] <= level + tolerance)
      expect expected.any(shade => shade[index] >= level - tolerance)
    }
  }
}

// Each loss excuses only its own kind of difference. Cropping and unrolling excuse none.
fn expect_only_listed_losses(text: Str, from: Dialect, to: Dialect, boxes: Boxes) -> List<Loss> {
  Converted { text: written, losses } =
    convert(text, from, to, Options { box_size: box_of(boxes.given) })
  if losses.has(:hint_approximated) or losses.has(:angle_rounded) { return losses }

  // A color can be rounded twice, at a hint or a line's end and then at the box's, and each time
  // both its channels and its opacity move by up to half a level.
  tolerance = if losses.has(:color_rounded) { 2.0 } else { 0.001 }
  is_tied = losses.has(:slant_tied_to_box) or losses.has(:pixels_tied_to_box)
  for sides in [boxes.given, if is_tied { boxes.given } else { boxes.other }] {
    source = Picture.of(text, from, box_of(sides))
    var picture = Picture.of(written, to, box_of(sides))
    if losses.has(:blend_differs) { picture.is_premultiplied = source.is_premultiplied }
    expect_same_picture(source, picture, tolerance)
  }

  losses
}

// Only Android may refuse, and only for want of room.
fn expect_faithful_everywhere(text: Str, from: Dialect, boxes: Boxes) {
  stops = Gradient.read(text, from, box_of(boxes.given)).stops()
  for to in Dialect.all {
    if to == :android and stops.count(stop => 0 < stop.at < 1_000_000) > 1 {
      expect expect_only_listed_losses(text, from, to, boxes) fails :too_many_stops(_, 3)
    } else {
      _ = expect_only_listed_losses(text, from, to, boxes)
    }
  }
}

test "a gradient from CSS draws the same, apart from its losses" (css: Css, boxes: Boxes) {
  box = box_of(boxes.given)
  pins = Picture.of(Css { ..css, is_repeating: false }.text(), :css, box).pins
  if css.is_repeating and pins[pins.size - 1].at < 1e-9 {
    expect Gradient.read(css.text(), :css, box) fails :empty_repeat
  } else {
    expect_faithful_everywhere(css.text(), :css, boxes)
  }
}

test "a line between two points draws the same, apart from its losses" (
  stroke: Stroke,
  boxes: Boxes,
) {
  if not stroke.has_length() { return }
  for dialect in [Dialect.xaml, :flutter] {
    expect_faithful_everywhere(stroke.text(dialect), dialect, boxes)
  }
}

test "a shape from Android draws the same, apart from its losses" (shape: Shape, boxes: Boxes) {
  expect_faithful_everywhere(shape.text(), :android, boxes)
}

// A library that listed every loss every time would pass the tests above.
test "a fade that every platform can draw has no loss between any two of them" {
  boxes = Boxes { given: (360, 48), other: (50, 400) }
  shape = Shape { eighth: each(0, 2, 4, 6), start: :red, center: (:teal, each(1, 5)), end: :red }
  (from, to) = (each(Dialect.all), each(Dialect.all))
  source = convert(shape.text(), :android, from).text
  expect expect_only_listed_losses(source, from, to, boxes).is_empty()
}

test "a short pattern in pixels that's written far from the box drifts by no more than its repeats" {
  text = "repeating-linear-gradient(to top right, #141ec880 140%, #32bcad 119px)"
  expect_faithful_everywhere(text, :css, Boxes { given: (126, 45), other: (40, 40) })
}

// Rule 6: what's written draws the source's picture, apart from what its losses say. With no loss
// listed, that means the same picture in a box of any size.

import ../dialects/dialect { Dialect }
import ../gradient/direction { BoxSize }
import ../outcome { Converted, Loss, Problem }
import ../tint { Gradient, Options, convert, read_color, write_color }
import ./boxes { Side }
import ./joining_model { joined }
import ./samples {
  AndroidRamp, Css, CssRamp, CssStop, Extent, Fifths, Glow, Heading, Paint, Painted, Quarters, Ramp,
  Shape, Stroke, android_circle,
}
import ./screen { Beyond, Picture, corners, light, shade_of }

// The size that's given to the library, and another that the result might be drawn at.
data Boxes { given: BoxSize, other: BoxSize }

fn Boxes.new(sides: [Side; 4]) -> Boxes {
  Boxes {
    given: BoxSize { width: sides[0], height: sides[1] },
    other: BoxSize { width: sides[2], height: sides[3] },
  }
}

// How far a color may move, as a share of the way across the box. Rounding an angle for CSS moves
// one by up to 0.00009.
const slack = 0.0001

// Places on the diagonal or the ray that the fade runs along, just to each side of every stop and
// between them, and then a grid over the whole box.
fn probes(picture: Picture) -> List<(F64, F64)> {
  (low, high) = picture.range()
  breaks = picture.breaks().map(share => (share - low) / (high - low))
  var places = List<(F64, F64)>()
  for index in 1..breaks.size {
    (from, to) = (breaks[index - 1], breaks[index])
    for part in [from + 2.0 * slack, (2.0 * from + to) / 3.0, to - 2.0 * slack] {
      if not slack < part < 1.0 - slack { continue }
      if picture.rings is not none {
        places.extend(on_ring(picture, low + part * (high - low)))
        continue
      }

      x = if picture.across < 0.0 { 1.0 - part } else { part }
      places.push((x, if picture.down < 0.0 { 1.0 - part } else { part }))
    }
  }

  for x in [0.001, 0.37, 0.999] { places.extend([(x, 0.001), (x, 0.61), (x, 0.999)]) }
  if picture.rings is not none { places.extend(corners) }
  places
}

// The places in the box that have this share, on the way from the center to each corner.
fn on_ring(picture: Picture, share: F64) -> List<(F64, F64)> {
  center = picture.rings else panic("it's radial")
  places = corners.map(((x, y)) => {
    part = (share - picture.origin) / (picture.share_at((x, y)) - picture.origin)
    (center.x + part * (x - center.x), center.y + part * (y - center.y))
  })

  places.filter(((x, y)) => 0.0 <= x <= 1.0 and 0.0 <= y <= 1.0)
}

// The circle of the same area and center.
fn as_circle(picture: Picture, box: BoxSize) -> Picture {
  (width, height) = (F64(box.width), F64(box.height))
  per_pixel = (picture.across / width * picture.down / height).sqrt()
  Picture { ..picture, across: per_pixel * width, down: per_pixel * height }
}

fn expect_same_picture(source: Picture, written: Picture, tolerance: F64) {
  (low, high) = source.range()
  (reach, breaks) = (slack * (high - low), source.breaks())
  for place in probes(source) + probes(written) {
    // Only an ellipse that became a circle shows more than its ray, and keeps its last color there.
    share = if source.rings is none {
      source.share_at(place)
    } else {
      min(source.share_at(place), high)
    }

    var nearby: List<F64> = [share - reach, share + reach]
    for at in breaks[breaks.partition_point(at => at < share - reach)..] {
      if at > share + reach { break }
      nearby.extend([at - 1e-9, at + 1e-9])
    }

    expected = nearby.map(at => light(source.shade_at(at)))
    for index, level in light(written.shade_at(written.share_at(place))) {
      expect expected.any(shade => shade[index] <= level + tolerance)
      expect expected.any(shade => shade[index] >= level - tolerance)
    }
  }
}

// Rules 10 and 11. The loss about tint never excuses a fade to transparent from CSS or Android.
fn expect_tint_listed_exactly(source: Picture, written: Picture, losses: [Loss]) {
  is_same_blend = source.is_premultiplied == written.is_premultiplied
  tinted = written.tinted_fades().filter(_ => not is_same_blend)
  expect losses.has(:blend_differs) == not tinted.is_empty()
  if source.is_premultiplied {
    expect tinted.all(((from, to)) => from[3] > 0.0 and to[3] > 0.0)
  }
}

fn premultiplied(text: Str, dialect: Dialect, box: BoxSize) -> Picture {
  Picture { ..Picture.of(text, dialect, box), is_premultiplied: true }
}

// Each loss excuses only its own kind of difference. Cropping and unrolling excuse none.
fn expect_only_listed_losses(text: Str, from: Dialect, to: Dialect, boxes: Boxes) -> List<Loss> {
  Converted { text: written, losses } = convert(text, from, to, Options { box_size: boxes.given })

  // Android may respell a fade's transparent end. Then the fades inside the box are taken from the
  // source's own dialect, which is checked against the source when it's the target.
  stops = Gradient.read(text, from, boxes.given).stops()
  may_be_joined = to == :android and from is :xaml | :flutter and joined(stops) != stops
  own = convert(text, from, from, Options { box_size: boxes.given }).text
  expect_tint_listed_exactly(
    Picture.of(text, from, boxes.given),
    if may_be_joined {
      premultiplied(own, from, boxes.given)
    } else {
      Picture.of(written, to, boxes.given)
    },
    losses,
  )

  if losses.has(:hint_approximated) or losses.has(:angle_rounded) { return losses }

  // A color can be rounded twice, at a hint or a line's end and then at the box's, and each time
  // both its channels and its opacity move by up to half a level.
  tolerance = if losses.has(:color_rounded) { 2.0 } else { 0.001 }
  is_tied = losses.has(:slant_tied_to_box)
    or losses.has(:pixels_tied_to_box)
    or losses.has(:radii_tied_to_box)
  for box in [boxes.given, if is_tied { boxes.given } else { boxes.other }] {
    is_retinted = may_be_joined and losses.has(:blend_differs)
    var source = if is_retinted {
      premultiplied(own, from, box)
    } else {
      Picture.of(text, from, box)
    }

    if losses.has(:ellipse_made_circle) { source = as_circle(source, box) }
    var picture = Picture.of(written, to, box)
    if losses.has(:blend_differs) { picture.is_premultiplied = source.is_premultiplied }
    expect_same_picture(source, picture, tolerance)
  }

  losses
}

// Only Android may refuse, and only for want of room.
fn expect_faithful_everywhere(text: Str, from: Dialect, boxes: Boxes) {
  stops = joined(Gradient.read(text, from, boxes.given).stops())
  for to in Dialect.all {
    if to == :android and stops.count(stop => 0 < stop.at < 1_000_000) > 1 {
      expect expect_only_listed_losses(text, from, to, boxes) fails :too_many_stops(_, 3)
    } else {
      _ = expect_only_listed_losses(text, from, to, boxes)
    }
  }
}

test "a gradient from CSS draws the same, apart from its losses" (css: Css, sides: [Side; 4]) {
  boxes = Boxes(sides)
  box = boxes.given
  once = Css { ..css, ramp: CssRamp { ..css.ramp, is_repeating: false } }
  pins = Picture.of(once.text(), :css, box).pins
  if css.ramp.is_repeating and pins[pins.size - 1].at < 1e-9 {
    expect Gradient.read(css.text(), :css, box) fails :empty_repeat
  } else {
    expect_faithful_everywhere(css.text(), :css, boxes)
  }
}

test "a line between two points draws the same, apart from its losses" (
  stroke: Stroke,
  sides: [Side; 4],
) {
  boxes = Boxes(sides)
  if not stroke.has_length() { return }
  for dialect in [Dialect.xaml, :flutter] {
    expect_faithful_everywhere(stroke.text(dialect), dialect, boxes)
  }
}

test "a shape from Android draws the same, apart from its losses" (shape: Shape, sides: [Side; 4]) {
  boxes = Boxes(sides)
  expect_faithful_everywhere(shape.text(), :android, boxes)
}

// Both are in millionths of the ray.
fn is_halfway(middle: Int, end: Int) -> Bool {
  middle < end and (F64(middle) - F64(end) / 2.0).abs() <= max(0.0001 * F64(end), 1.0)
}

// Whether the source has no stop or hint of its own at these millionths of the ray, in any repeat.
fn is_within_a_fade(picture: Picture, millionths: Int) -> Bool {
  (low, high) = picture.range()
  share = low + F64(millionths) / 1e6 * (high - low)
  own = picture.pins.map(pin => pin.at) + picture.pins.filter_map(pin => pin.hint)
  copies = own.flat_map(at => match picture.beyond {
    :padded => [at, at]
    :repeated => [at + (share - at).round(), at]
    :reflected => [at, -at].map(first => first + 2.0 * ((share - first) / 2.0).round())
  })

  not copies.any(at => at.is_near(share, 0.51e-6 * (high - low)))
}

// Says from the model's radii, and the stops that were read, just which targets have to refuse.
fn expect_radial_faithful_everywhere(text: Str, from: Dialect, boxes: Boxes) {
  picture = Picture.of(text, from, boxes.given)
  ratio = picture.across / F64(boxes.given.width) / (picture.down / F64(boxes.given.height))
  is_ellipse = min(ratio, 1.0 / ratio) < 0.9999
  at = joined(Gradient.read(text, from, boxes.given).stops()).map(stop => stop.at)
  has_rings = picture.beyond != :padded or Set.of(at).size < at.size
  outer = at.filter(position => position > 0)
  for to in Dialect.all {
    is_squeezed = is_ellipse and to is :android | :flutter
    if is_squeezed and has_rings {
      expect expect_only_listed_losses(text, from, to, boxes) fails :ellipse_with_rings
    } else if to == :android and outer.size > 2 {
      expect expect_only_listed_losses(text, from, to, boxes) fails :too_many_stops(_, 3)
    } else if to == :android and outer is [middle, end] and not is_halfway(middle, end) {
      if is_within_a_fade(picture, end) {
        expect expect_only_listed_losses(text, from, to, boxes) fails :not_halfway_to_cut
      } else {
        expect expect_only_listed_losses(text, from, to, boxes) fails :not_halfway
      }
    } else {
      expect expect_only_listed_losses(text, from, to, boxes).has(:ellipse_made_circle)
        == is_squeezed
    }
  }
}

test "a radial gradient from CSS draws the same, apart from its losses" (
  glow: Glow,
  ramp: CssRamp,
  sides: [Side; 4],
) {
  boxes = Boxes(sides)
  plain = Picture.of(glow.in_css(CssRamp { ..ramp, is_repeating: false }), :css, boxes.given)
  if not (plain.across.is_finite() and plain.down.is_finite()) {
    expect Gradient.read(glow.in_css(ramp), :css, boxes.given) fails :bad_ray
  } else if ramp.is_repeating and plain.pins[plain.pins.size - 1].at < 1e-9 {
    expect Gradient.read(glow.in_css(ramp), :css, boxes.given) fails :empty_repeat
  } else {
    expect_radial_faithful_everywhere(glow.in_css(ramp), :css, boxes)
  }
}

test "a radial gradient from the others draws the same, apart from its losses" (
  glow: Glow,
  ramp: Ramp,
  android_ramp: AndroidRamp,
  sides: [Side; 4],
) {
  expect_radial_faithful_everywhere(glow.in_xaml(ramp), :xaml, Boxes(sides))
  expect_radial_faithful_everywhere(glow.in_flutter(ramp), :flutter, Boxes(sides))
  expect_radial_faithful_everywhere(glow.on_android(android_ramp), :android, Boxes(sides))
}

test "a refused circle's reason tells of a cut just when its last fade has one" (
  glow: Glow,
  places: [Fifths; 3],
  beyond: Beyond,
  sides: [Side; 4],
) {
  boxes = Boxes([sides[0], sides[0], sides[2], sides[3]])
  circle = Glow { ..glow, radii: [glow.radii[0]; 2], extent: :given, is_circle: true }
  at = places.sorted()
  stops: Painted = [(:red, min(at[0], 0)), (:teal, at[1]), (:smoke, max(at[2], 1))]
  ramp = Ramp { stops, beyond, is_spaced_evenly: false }
  expect_radial_faithful_everywhere(circle.in_xaml(ramp), :xaml, boxes)
  expect_radial_faithful_everywhere(circle.in_flutter(ramp), :flutter, boxes)

  css = CssRamp {
    stops: stops.map(((paint, fifths)) => CssStop { paint, spot: :percent(fifths), hint: none }),
    is_repeating: beyond == :repeated,
  }

  for extent in [Extent.given, :farthest_corner] {
    expect_radial_faithful_everywhere(Glow { ..circle, extent }.in_css(css), :css, boxes)
  }
}

test "a radial gradient is drawn the same in a box as thin as 3000 by 1" (glow: Glow, ramp: Ramp) {
  box = each(BoxSize { width: 3000, height: 1 }, BoxSize { width: 1, height: 3000 })
  padded = Ramp { ..ramp, beyond: :padded }
  boxes = Boxes { given: box, other: box }
  for to in [Dialect.css, :xaml, :flutter] {
    _ = expect_only_listed_losses(glow.in_flutter(padded), :flutter, to, boxes)
  }

  expect_radial_faithful_everywhere(glow.in_xaml(ramp), :xaml, boxes)
}

test "a relative ellipse and a circle lose nothing between the platforms that have them" (
  glow: Glow,
  sides: [Side; 4],
) {
  android_ramp = AndroidRamp { start: :red, center: :teal, end: :red }
  ramp = Ramp.padded([(:red, 0), (:teal, 4)])
  options = Options { box_size: Boxes(sides).given }
  for (text, from, to) in [
    (glow.in_xaml(ramp), Dialect.xaml, Dialect.css),
    (glow.on_android(android_ramp), Dialect.android, Dialect.flutter),
  ] {
    there = convert(text, from, to, options)
    expect there.losses.is_empty() and convert(there.text, to, from, options).losses.is_empty()
  }
}

fn expect_comes_back_to_android(text: Str, box: BoxSize) {
  options = Options { box_size: box }
  for dialect in [Dialect.css, :xaml, :flutter] {
    there = convert(text, :android, dialect, options)
    if not there.losses.is_empty() { continue }

    back = convert(there.text, dialect, :android, options)
    expect_same_picture(
      Picture.of(text, :android, box),
      Picture.of(back.text, :android, box),
      0.001,
    )
  }
}

test "what leaves Android with no loss comes back, and shows the same colors" (
  shape: Shape,
  glow: Glow,
  sides: [Side; 4],
) {
  for center in Paint.all {
    ramp = AndroidRamp { ..shape.ramp, center: shape.ramp.center.map(_ => center) }
    expect_comes_back_to_android(Shape { ..shape, ramp }.text(), Boxes(sides).given)
    expect_comes_back_to_android(glow.on_android(ramp), Boxes(sides).given)
  }
}

type Hundredths = Int where 1 <= it <= 20_000

test "a circle of any size comes back to Android in a long, thin box" (
  start: Paint,
  end: Paint,
  place: [Quarters; 2],
  radius: Hundredths,
  long: Long,
  thin: Thin,
) {
  for center in Paint.all {
    text = android_circle(place, F64(radius) / 100.0, AndroidRamp { start, center, end })
    for box in [BoxSize { width: long, height: thin }, BoxSize { width: thin, height: long }] {
      // A radius of about one step leaves Android with a hard edge, which can't go back.
      steps = 1e6 / Picture.of(text, :android, box).range().1
      at = joined(Gradient.read(text, :android, box).stops()).map(stop => stop.at)
      if 0.999 < steps < 1.501 and Set.of(at).size < at.size {
        there = convert(text, :android, :flutter, Options { box_size: box }).text
        expect convert(there, :flutter, :android, Options { box_size: box }) fails Problem
      } else {
        expect_comes_back_to_android(text, box)
      }
    }
  }
}

test "a stop beyond 100% that shows in a corner is kept" {
  text = "radial-gradient(ellipse closest-side at 50% 50%, #ff0000 120%, #0000ff 120%)"
  boxes = Boxes([200, 200, 400, 40])
  for to in [Dialect.css, :xaml, :flutter] {
    expect not expect_only_listed_losses(text, :css, to, boxes).has(:cropped)
  }

  expect expect_only_listed_losses(text, :css, :android, boxes) fails :not_halfway
}

// In hundred-millionths, which is about the noise in a design tool's 32-bit floats.
type Noise = Int where -60 <= it <= 60

test "positions that are a float's noise apart draw the same" (
  noise: [Noise; 2],
  sides: [Side; 4],
) {
  [first, second] = noise.map(count => (0.5 + F64(count) * 1e-8).to_fixed(8)) else panic("two")
  css = "linear-gradient(to right, #ff0000 {first}e2%, #0000ff {second}e2%)"
  brush = `<LinearGradientBrush StartPoint="0,0" EndPoint="1,0">`
    + "<GradientStop Color=\"#ff0000\" Offset=\"{first}\"/>"
    + "<GradientStop Color=\"#0000ff\" Offset=\"{second}\"/></LinearGradientBrush>"
  shape = `<gradient android:angle="0" android:startColor="#000000" android:centerColor="#ff0000" `
    + "android:endColor=\"#ffffff\" android:centerX=\"{first}\" android:centerY=\"0.1\"/>"
  call = "LinearGradient(begin: Alignment.centerLeft, end: Alignment.centerRight, "
    + "colors: [Color(0xffff0000), Color(0xff0000ff)], stops: [{first}, {second}])"
  for (text, from) in [
    (css, Dialect.css),
    (brush, Dialect.xaml),
    (shape, Dialect.android),
    (call, Dialect.flutter),
  ] {
    expect_faithful_everywhere(text, from, Boxes(sides))
  }
}

type Long = Int where 1 <= it <= 2000
type Thin = Int where 1 <= it <= 8

test "a slant is drawn the same in a long, thin box" (
  heading: Heading,
  stroke: Stroke,
  long: Long,
  thin: Thin,
) {
  stops = [Paint.red, :teal].map(paint => CssStop { paint, spot: :percent(1), hint: none })
  css = Css { heading, ramp: CssRamp { stops, is_repeating: false } }
  var sources: List<(Text, Dialect)> = [(css.text(), :css)]
  for from in [Dialect.xaml, :flutter] {
    if stroke.has_length() { sources.push((stroke.text(from), from)) }
  }

  for (text, from) in sources {
    for box in [BoxSize { width: long, height: thin }, BoxSize { width: thin, height: long }] {
      for to in [Dialect.css, :xaml, :flutter] {
        _ = expect_only_listed_losses(text, from, to, Boxes { given: box, other: box })
      }
    }
  }
}

// A library that listed every loss every time would pass the tests above.
test "a fade that every platform can draw has no loss between any two of them" {
  boxes = Boxes([360, 48, 50, 400])
  ramp = AndroidRamp { start: :red, center: :teal, end: :red }
  shape = Shape { eighth: each(0, 2, 4, 6), ramp, center_at: each(1, 5) }
  (from, to) = (each(Dialect.all), each(Dialect.all))
  source = convert(shape.text(), :android, from).text
  expect expect_only_listed_losses(source, from, to, boxes).is_empty()
}

test "a short pattern in pixels that's written far from the box doesn't drift" {
  text = "repeating-linear-gradient(to top right, #141ec880 140%, #32bcad 119px)"
  expect_faithful_everywhere(text, :css, Boxes([126, 45, 40, 40]))
}

type Notation = rgb | hsl | hsv | hwb

// From a little under none to a little over all.
type Twentieths = Int where -2 <= it <= 22

// The exact levels, by the formulas in CSS Color 4 and the usual one for HSV. The first number is
// red's share, or else the hue's share of a turn.
fn exact_shade(notation: Notation, shares: [F64]) -> List<F64> {
  [first, second, third, alpha] = shares.map(share => share.clamp(0.0, 1.0)) else panic("four")
  channels = [(0.0, first), (8.0, second), (4.0, third)].map(((offset, plain)) => {
    step = (offset + 12.0 * shares[0]).floor_mod(12.0)
    wave = min(step - 3.0, 9.0 - step).clamp(-1.0, 1.0)
    match notation {
      :rgb => plain
      :hsl => third - second * min(third, 1.0 - third) * wave
      :hsv => third - third * second * (wave + 1.0) / 2.0
      :hwb if second + third >= 1.0 => second / (second + third)
      :hwb => (1.0 - wave) / 2.0 * (1.0 - second - third) + second
    }
  })

  (channels + [alpha]).map(share => 255.0 * share)
}

test "a color is the nearest one, and is listed just when it's rounded or clamped" (
  notation: Notation,
  parts: [Twentieths; 4],
  from: Dialect,
  to: Dialect,
) {
  first = if notation == :rgb { "{5 * parts[0]}%" } else { "{18 * parts[0]}deg" }
  text = "{notation.name}({first} {5 * parts[1]}% {5 * parts[2]}% / {F64(parts[3]) / 20.0})"
  converted = convert(text, from, to)
  exact = exact_shade(notation, parts.map(part => F64(part) / 20.0))
  written = shade_of(converted.text, to)
  for index, level in written { expect level.is_near(exact[index], 0.500001) }

  is_exact = (4).all_below(index => written[index].is_near(exact[index], 0.000001))
  is_in_range = parts[if notation == :rgb { 0 } else { 1 }..].all(part => 0 <= part <= 20)
  expect converted.losses.has(:color_rounded) == not is_exact
  expect converted.losses.has(:color_clamped) == not is_in_range
}

test "a color's loss is listed wherever it is in a gradient" {
  (color, loss) = each(("rgb(0.4 0 0)", Loss.color_rounded), ("rgb(-1 0 0)", Loss.color_clamped))
  (from, to) = (each(Dialect.all), each(Dialect.all))
  ramp = AndroidRamp { start: :red, center: :teal, end: :smoke }
  shape = Shape { eighth: 0, ramp, center_at: 2 }
  plain = convert(shape.text(), :android, from).text
  (stop, _) = read_color(each(Paint.red, :teal, :smoke).text(from), from)
  expect convert(plain.replace(write_color(stop, from), color), from, to).losses.has(loss)
}

test "Flutter's opacity is listed when it's rounded or clamped" {
  expect convert("Color.fromRGBO(1, 2, 3, 0.5)", :flutter, :css)
    == Converted { text: "#01020380", losses: [:color_rounded] }
  expect convert("Color.fromRGBO(1, 2, 3, 50)", :flutter, :css)
    == Converted { text: "#010203", losses: [:color_clamped] }
}

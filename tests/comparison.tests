// Compares the picture that a conversion's result draws with its source's, by the model of the
// screen.

import ../dialects/dialect { Dialect }
import ../gradient/direction { BoxSize }
import ../outcome { Converted, Loss }
import ../tint { Gradient, Options, convert }
import ./boxes { Boxes }
import ./joining_model { joined }
import ./screen { Picture, corners, light }

// How far a color may move, as a share of the way across the box. Rounding an angle for CSS moves
// one by up to 0.00009.
const slack = 0.0001

// Places on the diagonal or the ray that the fade runs along, just to each side of every stop and
// between them, and then a grid over the whole box.
fn probes(picture: Picture) -> List<(F64, F64)> {
  (low, high) = picture.range()
  breaks = picture.breaks().map(share => (share - low) / (high - low))
  var places = List<(F64, F64)>()
  for index in 1..breaks.size {
    (from, to) = (breaks[index - 1], breaks[index])
    for part in [from + 2.0 * slack, (2.0 * from + to) / 3.0, to - 2.0 * slack] {
      if not slack < part < 1.0 - slack { continue }
      if picture.rings is not none {
        places.extend(on_ring(picture, low + part * (high - low)))
        continue
      }

      x = if picture.across < 0.0 { 1.0 - part } else { part }
      places.push((x, if picture.down < 0.0 { 1.0 - part } else { part }))
    }
  }

  for x in [0.001, 0.37, 0.999] { places.extend([(x, 0.001), (x, 0.61), (x, 0.999)]) }
  if picture.rings is not none { places.extend(corners) }
  places
}

// The places in the box that have this share, on the way from the center to each corner.
fn on_ring(picture: Picture, share: F64) -> List<(F64, F64)> {
  center = picture.rings else panic("it's radial")
  places = corners.map(((x, y)) => {
    part = (share - picture.origin) / (picture.share_at((x, y)) - picture.origin)
    (center.x + part * (x - center.x), center.y + part * (y - center.y))
  })

  places.filter(((x, y)) => 0.0 <= x <= 1.0 and 0.0 <= y <= 1.0)
}

// The circle of the same area and center.
fn as_circle(picture: Picture, box: BoxSize) -> Picture {
  (width, height) = (F64(box.width), F64(box.height))
  per_pixel = (picture.across / width * picture.down / height).sqrt()
  Picture { ..picture, across: per_pixel * width, down: per_pixel * height }
}

pub fn expect_same_picture(source: Picture, written: Picture, tolerance: F64) {
  (low, high) = source.range()
  (reach, breaks) = (slack * (high - low), source.breaks())
  for place in probes(source) + probes(written) {
    // Only an ellipse that became a circle shows more than its ray, and keeps its last color there.
    share = if source.rings is none {
      source.share_at(place)
    } else {
      min(source.share_at(place), high)
    }

    var nearby: List<F64> = [share - reach, share + reach]
    for at in breaks[breaks.partition_point(at => at < share - reach)..] {
      if at > share + reach { break }
      nearby.extend([at - 1e-9, at + 1e-9])
    }

    expected = nearby.map(at => light(source.shade_at(at)))
    for index, level in light(written.shade_at(written.share_at(place))) {
      expect expected.any(shade => shade[index] <= level + tolerance)
      expect expected.any(shade => shade[index] >= level - tolerance)
    }
  }
}

// The loss about tint is listed just when some fade is tinted differently, and never excuses a fade
// to transparent from CSS or Android.
fn expect_tint_listed_exactly(source: Picture, written: Picture, losses: [Loss]) {
  is_same_blend = source.is_premultiplied == written.is_premultiplied
  tinted = written.tinted_fades().filter(_ => not is_same_blend)
  expect losses.has(:blend_differs) == not tinted.is_empty()
  if source.is_premultiplied {
    expect tinted.all(((from, to)) => from[3] > 0.0 and to[3] > 0.0)
  }
}

// Each loss excuses only its own kind of difference. Cropping and unrolling excuse none.
fn expect_same_apart_from(
  losses: [Loss],
  boxes: Boxes,
  source_in: fn(BoxSize) -> Picture,
  written_in: fn(BoxSize) -> Picture,
) {
  if losses.has(:hint_approximated) or losses.has(:angle_rounded) { return }

  // A color can be rounded twice, at a hint or a line's end and then at the box's, and each time
  // both its channels and its opacity move by up to half a level.
  tolerance = if losses.has(:color_rounded) { 2.0 } else { 0.001 }
  is_tied = losses.has(:slant_tied_to_box)
    or losses.has(:pixels_tied_to_box)
    or losses.has(:radii_tied_to_box)
  for box in [boxes.given, if is_tied { boxes.given } else { boxes.other }] {
    var source = source_in(box), written = written_in(box)
    if losses.has(:ellipse_made_circle) { source = as_circle(source, box) }
    if losses.has(:blend_differs) { written.is_premultiplied = source.is_premultiplied }
    expect_same_picture(source, written, tolerance)
  }
}

// Converts the text, compares the two pictures, and returns the losses.
pub fn expect_only_listed_losses(
  text: Str,
  from: Dialect,
  to: Dialect,
  boxes: Boxes,
) -> List<Loss> {
  converted = convert(text, from, to, Options { box_size: boxes.given })
  stops = Gradient.read(text, from, boxes.given).stops()
  if to == :android and from is :xaml | :flutter and joined(stops) != stops {
    expect_faithful_if_joined(text, from, converted, boxes)
  } else {
    expect_faithful(text, from, converted, to, boxes)
  }

  converted.losses
}

fn expect_faithful(text: Str, from: Dialect, converted: Converted, to: Dialect, boxes: Boxes) {
  Converted { text: written, losses } = converted
  expect_tint_listed_exactly(
    Picture.of(text, from, boxes.given),
    Picture.of(written, to, boxes.given),
    losses,
  )
  expect_same_apart_from(
    losses,
    boxes,
    box => Picture.of(text, from, box),
    box => Picture.of(written, to, box),
  )
}

// Android may respell a fade's transparent end, and then its text doesn't show how a straight blend
// tinted that fade. So the fades inside the box are taken from the source's own dialect, which is
// checked against the source when it's the target.
fn expect_faithful_if_joined(text: Str, from: Dialect, on_android: Converted, boxes: Boxes) {
  Converted { text: written, losses } = on_android
  own = convert(text, from, from, Options { box_size: boxes.given }).text
  expect_tint_listed_exactly(
    Picture.of(text, from, boxes.given),
    premultiplied(own, from, boxes.given),
    losses,
  )
  expect_same_apart_from(
    losses,
    boxes,
    box => if losses.has(:blend_differs) {
      premultiplied(own, from, box)
    } else {
      Picture.of(text, from, box)
    },
    box => Picture.of(written, :android, box),
  )
}

fn premultiplied(text: Str, dialect: Dialect, box: BoxSize) -> Picture {
  Picture { ..Picture.of(text, dialect, box), is_premultiplied: true }
}

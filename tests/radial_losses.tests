// What's written for a radial gradient draws the source's picture all over the box, apart from what
// its losses say, or else it's refused for the reason that the model gives.

import ../dialects/dialect { Dialect }
import ../tint { Gradient, Options, convert }
import ./boxes { Boxes, Side }
import ./comparison { expect_only_listed_losses }
import ./refusal_model { expect_radial_faithful_everywhere }
import ./samples { AndroidRamp, CssRamp, CssStop, Extent, Fifths, Glow, Painted, Ramp }
import ./screen { Beyond, Picture }

test "a radial gradient from CSS draws the same, apart from its losses" (
  glow: Glow,
  ramp: CssRamp,
  sides: [Side; 4],
) {
  boxes = Boxes(sides)
  plain = Picture.of(glow.in_css(CssRamp { ..ramp, is_repeating: false }), :css, boxes.given)
  if not (plain.across.is_finite() and plain.down.is_finite()) {
    expect Gradient.read(glow.in_css(ramp), :css, boxes.given) fails :bad_ray
  } else if ramp.is_repeating and plain.pins[plain.pins.size - 1].at < 1e-9 {
    expect Gradient.read(glow.in_css(ramp), :css, boxes.given) fails :empty_repeat
  } else {
    expect_radial_faithful_everywhere(glow.in_css(ramp), :css, boxes)
  }
}

test "a radial gradient from the others draws the same, apart from its losses" (
  glow: Glow,
  ramp: Ramp,
  android_ramp: AndroidRamp,
  sides: [Side; 4],
) {
  expect_radial_faithful_everywhere(glow.in_xaml(ramp), :xaml, Boxes(sides))
  expect_radial_faithful_everywhere(glow.in_flutter(ramp), :flutter, Boxes(sides))
  expect_radial_faithful_everywhere(glow.on_android(android_ramp), :android, Boxes(sides))
}

test "a refused circle's reason tells of a cut just when its last fade has one" (
  glow: Glow,
  places: [Fifths; 3],
  beyond: Beyond,
  sides: [Side; 4],
) {
  boxes = Boxes([sides[0], sides[0], sides[2], sides[3]])
  circle = Glow { ..glow, radii: [glow.radii[0]; 2], extent: :given, is_circle: true }
  at = places.sorted()
  stops: Painted = [(:red, min(at[0], 0)), (:teal, at[1]), (:smoke, max(at[2], 1))]
  ramp = Ramp { stops, beyond, is_spaced_evenly: false }
  expect_radial_faithful_everywhere(circle.in_xaml(ramp), :xaml, boxes)
  expect_radial_faithful_everywhere(circle.in_flutter(ramp), :flutter, boxes)

  css = CssRamp {
    stops: stops.map(((paint, fifths)) => CssStop { paint, spot: :percent(fifths), hint: none }),
    is_repeating: beyond == :repeated,
  }

  for extent in [Extent.given, :farthest_corner] {
    expect_radial_faithful_everywhere(Glow { ..circle, extent }.in_css(css), :css, boxes)
  }
}

test "a relative ellipse and a circle lose nothing between the platforms that have them" (
  glow: Glow,
  sides: [Side; 4],
) {
  android_ramp = AndroidRamp { start: :red, center: :teal, end: :red }
  ramp = Ramp.padded([(:red, 0), (:teal, 4)])
  options = Options { box_size: Boxes(sides).given }
  for (text, from, to) in [
    (glow.in_xaml(ramp), Dialect.xaml, Dialect.css),
    (glow.on_android(android_ramp), Dialect.android, Dialect.flutter),
  ] {
    there = convert(text, from, to, options)
    expect there.losses.is_empty() and convert(there.text, to, from, options).losses.is_empty()
  }
}

test "a stop beyond 100% that shows in a corner is kept" {
  text = "radial-gradient(ellipse closest-side at 50% 50%, #ff0000 120%, #0000ff 120%)"
  boxes = Boxes([200, 200, 400, 40])
  for to in [Dialect.css, :xaml, :flutter] {
    expect not expect_only_listed_losses(text, :css, to, boxes).has(:cropped)
  }

  expect expect_only_listed_losses(text, :css, :android, boxes) fails :not_halfway
}

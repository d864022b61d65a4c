// What's written for a linear gradient draws the source's picture, apart from what its losses say.
// With no loss listed, that means the same picture in a box of any size.

import ../dialects/dialect { Dialect }
import ../tint { Gradient, convert }
import ./boxes { Boxes, Side }
import ./comparison { expect_only_listed_losses }
import ./refusal_model { expect_faithful_everywhere }
import ./samples { AndroidRamp, Css, CssRamp, Shape, Stroke }
import ./screen { Picture }

test "a gradient from CSS draws the same, apart from its losses" (css: Css, sides: [Side; 4]) {
  boxes = Boxes(sides)
  box = boxes.given
  once = Css { ..css, ramp: CssRamp { ..css.ramp, is_repeating: false } }
  pins = Picture.of(once.text(), :css, box).pins
  if css.ramp.is_repeating and pins[pins.size - 1].at < 1e-9 {
    expect Gradient.read(css.text(), :css, box) fails :empty_repeat
  } else {
    expect_faithful_everywhere(css.text(), :css, boxes)
  }
}

test "a line between two points draws the same, apart from its losses" (
  stroke: Stroke,
  sides: [Side; 4],
) {
  boxes = Boxes(sides)
  if not stroke.has_length() { return }
  for dialect in [Dialect.xaml, :flutter] {
    expect_faithful_everywhere(stroke.text(dialect), dialect, boxes)
  }
}

test "a shape from Android draws the same, apart from its losses" (shape: Shape, sides: [Side; 4]) {
  boxes = Boxes(sides)
  expect_faithful_everywhere(shape.text(), :android, boxes)
}

// In hundred-millionths, which is about the noise in a design tool's 32-bit floats.
type Noise = Int where -60 <= it <= 60

test "positions that are a float's noise apart draw the same" (
  noise: [Noise; 2],
  sides: [Side; 4],
) {
  [first, second] = noise.map(count => (0.5 + F64(count) * 1e-8).to_fixed(8)) else panic("two")
  css = "linear-gradient(to right, #ff0000 {first}e2%, #0000ff {second}e2%)"
  brush = `<LinearGradientBrush StartPoint="0,0" EndPoint="1,0">`
    + "<GradientStop Color=\"#ff0000\" Offset=\"{first}\"/>"
    + "<GradientStop Color=\"#0000ff\" Offset=\"{second}\"/></LinearGradientBrush>"
  shape = `<gradient android:angle="0" android:startColor="#000000" android:centerColor="#ff0000" `
    + "android:endColor=\"#ffffff\" android:centerX=\"{first}\" android:centerY=\"0.1\"/>"
  call = "LinearGradient(begin: Alignment.centerLeft, end: Alignment.centerRight, "
    + "colors: [Color(0xffff0000), Color(0xff0000ff)], stops: [{first}, {second}])"
  for (text, from) in [
    (css, Dialect.css),
    (brush, Dialect.xaml),
    (shape, Dialect.android),
    (call, Dialect.flutter),
  ] {
    expect_faithful_everywhere(text, from, Boxes(sides))
  }
}

// A library that listed every loss every time would pass the tests above.
test "a fade that every platform can draw has no loss between any two of them" {
  boxes = Boxes([360, 48, 50, 400])
  ramp = AndroidRamp { start: :red, center: :teal, end: :red }
  shape = Shape { eighth: each(0, 2, 4, 6), ramp, center_at: each(1, 5) }
  (from, to) = (each(Dialect.all), each(Dialect.all))
  source = convert(shape.text(), :android, from).text
  expect expect_only_listed_losses(source, from, to, boxes).is_empty()
}

test "a short pattern in pixels that's written far from the box doesn't drift" {
  text = "repeating-linear-gradient(to top right, #141ec880 140%, #32bcad 119px)"
  expect_faithful_everywhere(text, :css, Boxes([126, 45, 40, 40]))
}

// An Android gradient that leaves with no loss comes back, and shows the same colors.

import ../dialects/dialect { Dialect }
import ../gradient/direction { BoxSize }
import ../outcome { Problem }
import ../tint { Gradient, Options, convert }
import ./boxes { Boxes, Long, Side, Thin }
import ./comparison { expect_same_picture }
import ./joining_model { joined }
import ./samples { AndroidRamp, Glow, Paint, Quarters, Shape, android_circle }
import ./screen { Picture }

fn expect_comes_back_to_android(text: Str, box: BoxSize) {
  options = Options { box_size: box }
  for dialect in [Dialect.css, :xaml, :flutter] {
    there = convert(text, :android, dialect, options)
    if not there.losses.is_empty() { continue }

    back = convert(there.text, dialect, :android, options)
    expect_same_picture(
      Picture.of(text, :android, box),
      Picture.of(back.text, :android, box),
      0.001,
    )
  }
}

test "what leaves Android with no loss comes back, and shows the same colors" (
  shape: Shape,
  glow: Glow,
  sides: [Side; 4],
) {
  for center in Paint.all {
    ramp = AndroidRamp { ..shape.ramp, center: shape.ramp.center.map(_ => center) }
    expect_comes_back_to_android(Shape { ..shape, ramp }.text(), Boxes(sides).given)
    expect_comes_back_to_android(glow.on_android(ramp), Boxes(sides).given)
  }
}

type Hundredths = Int where 1 <= it <= 20_000

test "a circle of any size comes back to Android in a long, thin box" (
  start: Paint,
  end: Paint,
  place: [Quarters; 2],
  radius: Hundredths,
  long: Long,
  thin: Thin,
) {
  for center in Paint.all {
    text = android_circle(place, F64(radius) / 100.0, AndroidRamp { start, center, end })
    for box in [BoxSize { width: long, height: thin }, BoxSize { width: thin, height: long }] {
      // A radius of about one step leaves Android with a hard edge, which can't go back.
      steps = 1e6 / Picture.of(text, :android, box).range().1
      at = joined(Gradient.read(text, :android, box).stops()).map(stop => stop.at)
      if 0.999 < steps < 1.501 and Set.of(at).size < at.size {
        there = convert(text, :android, :flutter, Options { box_size: box }).text
        expect convert(there, :flutter, :android, Options { box_size: box }) fails Problem
      } else {
        expect_comes_back_to_android(text, box)
      }
    }
  }
}

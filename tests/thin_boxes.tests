// Long, thin boxes, which magnify any rounding of a direction or a radius.

import ../dialects/dialect { Dialect }
import ../gradient/direction { BoxSize }
import ./boxes { Boxes, Long, Thin }
import ./comparison { expect_only_listed_losses }
import ./refusal_model { expect_radial_faithful_everywhere }
import ./samples { Css, CssRamp, CssStop, Glow, Heading, Paint, Ramp, Stroke }

test "a slant is drawn the same in a long, thin box" (
  heading: Heading,
  stroke: Stroke,
  long: Long,
  thin: Thin,
) {
  stops = [Paint.red, :teal].map(paint => CssStop { paint, spot: :percent(1), hint: none })
  css = Css { heading, ramp: CssRamp { stops, is_repeating: false } }
  var sources: List<(Text, Dialect)> = [(css.text(), :css)]
  for from in [Dialect.xaml, :flutter] {
    if stroke.has_length() { sources.push((stroke.text(from), from)) }
  }

  for (text, from) in sources {
    for box in [BoxSize { width: long, height: thin }, BoxSize { width: thin, height: long }] {
      for to in [Dialect.css, :xaml, :flutter] {
        _ = expect_only_listed_losses(text, from, to, Boxes { given: box, other: box })
      }
    }
  }
}

test "a radial gradient is drawn the same in a box as thin as 3000 by 1" (glow: Glow, ramp: Ramp) {
  box = each(BoxSize { width: 3000, height: 1 }, BoxSize { width: 1, height: 3000 })
  padded = Ramp { ..ramp, beyond: :padded }
  boxes = Boxes { given: box, other: box }
  for to in [Dialect.css, :xaml, :flutter] {
    _ = expect_only_listed_losses(glow.in_flutter(padded), :flutter, to, boxes)
  }

  expect_radial_faithful_everywhere(glow.in_xaml(ramp), :xaml, boxes)
}

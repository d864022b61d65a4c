// Fades to transparent, which are mended on the way from CSS or Android to XAML or Flutter.

import ../color/color { Color }
import ../dialects/dialect { Dialect }
import ../outcome { Converted }
import ../tint { Gradient, convert, write_color }
import ./boxes { button }
import ./mending_model { mended }
import ./samples { Css, Glow, Shape }

const glow = "linear-gradient(to right, #32bcad, transparent)"
const rightward = "LinearGradient(begin: Alignment.centerLeft, end: Alignment.centerRight"

// XAML's stops, each as its color and its offset, as in `#ff0000 0, #00ff0000 1`.
fn stops_in(converted: Converted) -> Text {
  tags = converted.text.split_text("<GradientStop ").list()[1..]
  tags.map(tag => "{tag.split('"').list()[1]} {tag.split('"').list()[3]}").join(", ")
}

fn to_xaml(stops: Str) -> Converted { convert("linear-gradient({stops})", :css, :xaml) }

test "a fade to transparent ends in its visible color, with no loss" {
  brush = convert(glow, :css, :xaml)
  expect stops_in(brush) == "#32bcad 0, #0032bcad 1" and brush.losses.is_empty()
  expect convert(glow, :css, :flutter) == Converted {
    text: "{rightward}, colors: [Color(0xff32bcad), Color(0x0032bcad)], stops: [0, 1])",
    losses: [],
  }
}

test "a shimmer is mended at both ends" {
  shimmer = "linear-gradient(90deg, transparent, #ffffff80, transparent)"
  expect convert(shimmer, :css, :flutter) == Converted {
    text: "{rightward}, colors: [Color(0x00ffffff), Color(0x80ffffff), Color(0x00ffffff)], "
      + "stops: [0, 0.5, 1])",
    losses: [],
  }
}

test "a radial fade is mended, and keeps its center and radii" {
  expect convert("radial-gradient(ellipse at top, #32bcad, #ff000000 70%)", :css, :xaml)
    == Converted {
      text: `<RadialGradientBrush Center="0.5,0" GradientOrigin="0.5,0" RadiusX="0.707107"`
        + ` RadiusY="1.414214"><GradientStop Color="#32bcad" Offset="0"/>`
        + `<GradientStop Color="#0032bcad" Offset="0.7"/></RadialGradientBrush>`,
      losses: [],
    }
}

test "a scrim from Android is mended" {
  scrim =
    `<gradient android:angle="90" android:startColor="#cc004d40" android:endColor="#00000000"/>`
  expect convert(scrim, :android, :flutter) == Converted {
    text: "LinearGradient(begin: Alignment.bottomCenter, end: Alignment.topCenter, "
      + "colors: [Color(0xcc004d40), Color(0x00004d40)], stops: [0, 1])",
    losses: [],
  }
}

test "a fade between two visible colors is left as it is, and listed" {
  brush = to_xaml("to right, transparent, red 50%, #0000ff80")
  expect stops_in(brush) == "#00ff0000 0, #ff0000 0.5, #800000ff 1"
  expect brush.losses == [:blend_differs]
}

test "a fade from XAML isn't mended" {
  brush = `<LinearGradientBrush StartPoint="0,0.5" EndPoint="1,0.5">`
    + `<GradientStop Color="Red" Offset="0"/><GradientStop Color="Transparent" Offset="1"/>`
    + "</LinearGradientBrush>"
  expect convert(brush, :xaml, :flutter) == Converted {
    text: "{rightward}, colors: [Color(0xffff0000), Color(0x00ffffff)], stops: [0, 1])",
    losses: [],
  }

  expect convert(brush, :xaml, :css) == Converted {
    text: "linear-gradient(to right, #ff0000 0%, #ffffff00 100%)",
    losses: [:blend_differs],
  }
}

test "transparent stays black for CSS and Android, alone, and in the stops that a caller gets" {
  expect convert(glow, :css, :css)
    == Converted { text: "linear-gradient(to right, #32bcad 0%, #00000000 100%)", losses: [] }
  expect convert(glow, :css, :android) == Converted {
    text: `<gradient android:angle="0" android:startColor="#32bcad" android:endColor="#00000000"/>`,
    losses: [],
  }

  expect convert("transparent", :css, :flutter).text == "Color(0x00000000)"
  expect Gradient.read(glow, :css).stops()[1].color == Color { red: 0, green: 0, blue: 0, alpha: 0 }
}

test "any color whose eight-bit opacity is zero is mended" {
  clear = each("#00f0", "rgba(1, 2, 3, 0)", "hsl(90 50% 50% / 0%)", "rgb(0 0 9 / 0.001)")
  expect stops_in(to_xaml("red, {clear}")) == "#ff0000 0, #00ff0000 1"
  expect to_xaml("red, #0000ff01").losses == [:blend_differs]
}

test "a transparent stop is written twice only between fades to two different colors" {
  (stops, expected) = each(
    ("red, transparent, blue", "#ff0000 0, #00ff0000 0.5, #000000ff 0.5, #0000ff 1"),
    ("red, #f000, blue", "#ff0000 0, #00ff0000 0.5, #000000ff 0.5, #0000ff 1"),
    ("red, transparent, #ff000080", "#ff0000 0, #00ff0000 0.5, #80ff0000 1"),
    ("red, transparent 30% 60%, blue", "#ff0000 0, #00ff0000 0.3, #000000ff 0.6, #0000ff 1"),
    ("red, transparent 50%, #fff0", "#ff0000 0, #00ff0000 0.5, #00ffffff 1"),
    ("red, transparent 50%, #fff0 50%, red", "#ff0000 0, #00ff0000 0.5, #ff0000 1"),
  )

  expect stops_in(to_xaml(stops)) == expected and to_xaml(stops).losses.is_empty()
}

test "a hard edge stays in place, and its transparent side is mended only if it ends a fade" {
  (stops, expected) = each(
    ("red 50%, transparent 50%", "#ff0000 0.5, #00000000 0.5"),
    ("red, transparent 50%, blue 50%", "#ff0000 0, #00ff0000 0.5, #0000ff 0.5"),
    ("red 50%, transparent 50%, blue", "#ff0000 0.5, #000000ff 0.5, #0000ff 1"),
  )

  expect stops_in(to_xaml(stops)) == expected and to_xaml(stops).losses.is_empty()
}

test "a fade is mended in every repeat, after a hint, and where it's cut" {
  repeats = convert("repeating-linear-gradient(transparent, red, blue, #0000 50%)", :css, :xaml)
  expect repeats.losses == [:unrolled]
  expect stops_in(repeats)
    == "#00ff0000 0, #ff0000 0.166667, #0000ff 0.333333, #000000ff 0.5, "
      + "#00ff0000 0.5, #ff0000 0.666667, #0000ff 0.833333, #000000ff 1"
  expect stops_in(to_xaml("red, 30%, transparent")) == "#ff0000 0, #80ff0000 0.3, #00ff0000 1"
  expect stops_in(to_xaml("red -25%, transparent")) == "#ccff0000 0, #00ff0000 1"
}

test "both copies of a transparent stop count toward a limit" {
  gradient = Gradient.read("linear-gradient(red, transparent, blue)", :css)
  dialect = each(Dialect.xaml, :flutter)
  expect gradient.write(dialect, 3) fails :too_many_stops(4, 3)
  expect gradient.write(dialect, 4) succeeds
  expect gradient.write(each(Dialect.css, :android), 3) succeeds
}

test "an ellipse isn't refused for the two copies of a transparent stop" {
  converted = convert("radial-gradient(50% 25%, red, transparent, blue)", :css, :flutter)
  expect converted.text.contains("Color(0x00ff0000), Color(0x000000ff)")
  expect converted.losses == [:ellipse_made_circle, :radii_tied_to_box]
}

test "mending the end of a circle that covers the box doesn't tie it to the box" {
  circle = `<gradient android:type="radial" android:gradientRadius="100%p"`
    + ` android:startColor="#32bcad" android:endColor="#00000000"/>`
  expect convert(circle, :android, :flutter) == Converted {
    text: "RadialGradient(center: Alignment.center, radius: 1, "
      + "colors: [Color(0xff32bcad), Color(0x0032bcad)], stops: [0, 1])",
    losses: [],
  }
}

fn expect_mended_as_modeled(gradient: Gradient) {
  expected = mended(gradient.stops())
  spelled = expected.map(stop => "{write_color(stop.color, :xaml)} {F64(stop.at) / 1e6}")
  expect stops_in(gradient.write(:xaml, expected.size)) == spelled.join(", ")
  if expected.size > 2 {
    expect gradient.write(:xaml, expected.size - 1) fails :too_many_stops(_, _)
  }
}

test "just the model's stops are written, and just those count toward a limit" (
  css: Css,
  shape: Shape,
  rings: Glow,
) {
  for (text, from) in [
    (css.text(), Dialect.css),
    (rings.in_css(css.ramp), Dialect.css),
    (shape.text(), Dialect.android),
    (rings.on_android(shape.ramp), Dialect.android),
  ] {
    // losses.tests and radial_losses.tests say just which are refused for these reasons.
    expect_mended_as_modeled(Gradient.read(text, from, button) catch :empty_repeat | :bad_ray {
      continue
    })
  }
}

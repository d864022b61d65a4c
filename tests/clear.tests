// Fully transparent stops that are neighbors. Nothing shows between them, however they're spelled.

import ../dialects/dialect { Dialect }
import ../gradient/direction { BoxSize }
import ../outcome { Converted }
import ../tint { Gradient, Options, convert }

const button = Options { box_size: BoxSize { width: 360, height: 48 } }

const mended_colors =
  "colors: [Color(0xffff0000), Color(0x00ff0000), Color(0x000000ff), Color(0xff0000ff)]"

fn shape(angle: Int, center: Str, end: Str) -> Text {
  "<gradient android:angle=\"{angle}\" android:startColor=\"#ff0000\""
    + " android:centerColor=\"{center}\" android:centerX=\"0.5\" android:endColor=\"{end}\"/>"
}

fn to_android(stops: Str) -> Converted { convert("linear-gradient({stops})", :css, :android) }

test "a mended gradient goes back to Android, and the loss about tint follows its own fades" {
  mended = "LinearGradient({mended_colors}, stops: [0, 0.5, 0.5, 1])"
  tinted = mended.replace("0x00ff0000", "0x00000000").replace("0x000000ff", "0x00ffffff")
  expect convert(mended, :flutter, :android)
    == Converted { text: shape(0, "#00ff0000", "#0000ff"), losses: [] }
  expect convert(tinted, :flutter, :android)
    == Converted { text: shape(0, "#00000000", "#0000ff"), losses: [:blend_differs] }

  expect convert(mended, :flutter, :css).text
    == "linear-gradient(to right, #ff0000 0%, #ff000000 50%, #0000ff00 50%, #0000ff 100%)"
  expect convert(tinted, :flutter, :css).text
    == "linear-gradient(to right, #ff0000 0%, #00000000 50%, #ffffff00 50%, #0000ff 100%)"
  expect Gradient.read(mended, :flutter)
    .write(each(Dialect.css, :xaml, :flutter), 3) fails :too_many_stops(4, 3)
}

test "a mended ellipse goes on from XAML" {
  brush = convert("radial-gradient(red, transparent, blue)", :css, :xaml, button).text
  expect convert(brush, :xaml, :flutter, button) == Converted {
    text: "RadialGradient(center: Alignment.center, radius: 1.936492, {mended_colors}, "
      + "stops: [0, 0.5, 0.5, 1])",
    losses: [:ellipse_made_circle, :radii_tied_to_box],
  }

  circle = convert(brush, :xaml, :android, button)
  expect circle.losses == [:ellipse_made_circle, :radii_tied_to_box]
  expect circle.text.ends_with(
    `android:startColor="#ff0000" android:centerColor="#00ff0000" android:endColor="#0000ff"/>`
  )
}

test "transparent stops take the first one's spelling only where Android would refuse them" {
  expect to_android("red, #ff000000 50%, transparent 80%")
    == Converted { text: shape(270, "#00ff0000", "#00ff0000"), losses: [] }
  expect to_android("red, #ff000000 50%, transparent")
    == Converted { text: shape(270, "#00ff0000", "#00000000"), losses: [] }
}

test "an edge with a visible side, or a gap between two fades, is still refused" {
  expect to_android("red, transparent 50%, blue 50%") fails :too_many_stops(4, 3)
  expect to_android("red, transparent 40%, transparent 60%, blue") fails :too_many_stops(4, 3)
  ellipse = "radial-gradient(red, transparent 50%, blue 50%)"
  expect convert(ellipse, :css, :flutter, button) fails :ellipse_with_rings
}

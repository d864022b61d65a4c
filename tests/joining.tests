// Fully transparent stops that are neighbors. Nothing shows between them, however they're spelled.

import ../dialects/dialect { Dialect }
import ../outcome { Converted, Loss, Problem, Stop }
import ../tint { Gradient, Options, convert }
import ./boxes { button }
import ./joining_model { joined }
import ./samples { Glow, Paint, Painted, Ramp, Stroke }

const mended_colors =
  "colors: [Color(0xffff0000), Color(0x00ff0000), Color(0x000000ff), Color(0xff0000ff)]"

fn shape(angle: Int, center: Str, end: Str) -> Text {
  "<gradient android:angle=\"{angle}\" android:startColor=\"#ff0000\""
    + " android:centerColor=\"{center}\" android:centerX=\"0.5\" android:endColor=\"{end}\"/>"
}

fn to_android(stops: Str) -> Converted { convert("linear-gradient({stops})", :css, :android) }

test "a mended gradient goes back to Android, and the loss about tint follows its own fades" {
  mended = "LinearGradient({mended_colors}, stops: [0, 0.5, 0.5, 1])"
  tinted = mended.replace("0x00ff0000", "0x00000000").replace("0x000000ff", "0x00ffffff")
  expect convert(mended, :flutter, :android)
    == Converted { text: shape(0, "#00ff0000", "#0000ff"), losses: [] }
  expect convert(tinted, :flutter, :android)
    == Converted { text: shape(0, "#00000000", "#0000ff"), losses: [:blend_differs] }

  expect convert(mended, :flutter, :css).text
    == "linear-gradient(to right, #ff0000 0%, #ff000000 50%, #0000ff00 50%, #0000ff 100%)"
  expect convert(tinted, :flutter, :css).text
    == "linear-gradient(to right, #ff0000 0%, #00000000 50%, #ffffff00 50%, #0000ff 100%)"
  expect Gradient.read(mended, :flutter)
    .write(each(Dialect.css, :xaml, :flutter), 3) fails :too_many_stops(4, 3)
}

test "a mended ellipse goes on from XAML" {
  options = Options { box_size: button }
  brush = convert("radial-gradient(red, transparent, blue)", :css, :xaml, options).text
  expect convert(brush, :xaml, :flutter, options) == Converted {
    text: "RadialGradient(center: Alignment.center, radius: 1.936492, {mended_colors}, "
      + "stops: [0, 0.5, 0.5, 1])",
    losses: [:ellipse_made_circle, :radii_tied_to_box],
  }

  circle = convert(brush, :xaml, :android, options)
  expect circle.losses == [:ellipse_made_circle, :radii_tied_to_box]
  expect circle.text.ends_with(
    `android:startColor="#ff0000" android:centerColor="#00ff0000" android:endColor="#0000ff"/>`
  )
}

test "transparent stops take the first one's spelling only where Android would refuse them" {
  expect to_android("red, #ff000000 50%, transparent 80%")
    == Converted { text: shape(270, "#00ff0000", "#00ff0000"), losses: [] }
  expect to_android("red, #ff000000 50%, transparent")
    == Converted { text: shape(270, "#00ff0000", "#00000000"), losses: [] }
}

test "a circle's transparent end is joined only if its middle stop isn't halfway" {
  (middle, radius, colors) = each(
    (0.3, "30%p", `android:endColor="#00ff0000"`),
    (0.5, "100%p", `android:centerColor="#00ff0000" android:endColor="#000000ff"`),
  )
  call = "RadialGradient(radius: 1, colors: [Color(0xffff0000), Color(0x00ff0000), "
    + "Color(0x000000ff)], stops: [0, {middle}, 1])"
  expect convert(call, :flutter, :android) == Converted {
    text: `<gradient android:type="radial" android:centerX="0.5" android:centerY="0.5"`
      + " android:gradientRadius=\"{radius}\" android:startColor=\"#ff0000\" {colors}/>",
    losses: [],
  }
}

test "a gradient that shows nothing is joined only if it's over the limit" {
  gradient = Gradient.read("linear-gradient(#ff000000, transparent, #0000ff00)", :css)
  start = `<gradient android:angle="270" android:startColor="#00ff0000"`
  center = ` android:centerColor="#00000000" android:centerX="0.5"`
  expect gradient.write(:android)
    == Converted { text: start + center + ` android:endColor="#000000ff"/>`, losses: [] }
  expect gradient.write(:android, 2)
    == Converted { text: start + ` android:endColor="#00ff0000"/>`, losses: [] }
}

test "a refusal after joining gives the count after joining" {
  text = "linear-gradient(red, #ff000000 50%, transparent 50%, blue 75%, lime)"
  gradient = Gradient.read(text, :css)
  expect gradient.write(:android, 3) fails :too_many_stops(4, 3)
  expect gradient.write(each(Dialect.css, :flutter), 3) fails :too_many_stops(5, 3)
}

test "an edge with a visible side, or a gap between two fades, is still refused" {
  expect to_android("red, transparent 50%, blue 50%") fails :too_many_stops(4, 3)
  expect to_android("red, transparent 40%, transparent 60%, blue") fails :too_many_stops(4, 3)
  ellipse = "radial-gradient(red, transparent 50%, blue 50%)"
  expect convert(ellipse, :css, :flutter, Options { box_size: button }) fails :ellipse_with_rings
}

// The reason for refusing, or else the losses other than tint.
type Verdict = refused(Problem) | written(List<Loss>)

fn verdict(gradient: Gradient, to: Dialect, limit: Int) -> Verdict {
  converted = gradient.write(to, limit) catch problem { return :refused(problem) }
  :written(converted.losses.filter(loss => loss != :blend_differs))
}

// A line, a circle and an ellipse with these stops. Each one's ray ends at its radius.
fn forms_of(stops: Painted) -> List<Gradient> {
  ramp = Ramp.padded(stops)
  glow = Glow {
    center: [2, 2],
    radii: [8, 12],
    extent: :given,
    is_circle: false,
    is_placed_in_pixels: false,
  }

  [
    Gradient.read(Stroke { ends: [0, 2, 4, 2], ramp }.text(:flutter), :flutter),
    Gradient.read(glow.in_flutter(ramp), :flutter),
    Gradient.read(glow.in_xaml(ramp), :xaml),
  ]
}

fn fits_android(stops: [Stop], is_radial: Bool, limit: Int) -> Bool {
  outer = stops.map(stop => stop.at).filter(at => at > 0)
  if not is_radial { return outer.count(at => at < 1_000_000) <= limit - 2 }
  outer.size == 1 or (limit == 3 and outer is [middle, end] and 2 * middle == end)
}

fn expect_android_ignores_spelling(gradient: Gradient, alike: Gradient, limit: Int) {
  stops = gradient.stops()
  fits = fits_android(stops, gradient.radial() is not none, limit)
  if not fits {
    expect verdict(gradient, :android, limit) == verdict(alike, :android, limit)
  }

  if verdict(alike, :android, limit) is :refused(_) { return }

  converted = gradient.write(:android, limit)
  expect Gradient.read(converted.text, :android).stops().map(stop => stop.color)
    == (if fits { stops } else { joined(stops) }).map(stop => stop.color)
  expect converted.losses.has(:blend_differs) == gradient.write(:css).losses.has(:blend_differs)
}

fn expect_spelling_refuses_nothing(stops: Painted) {
  respelled =
    stops.map(((paint, at)) => (if paint == :clear_red { Paint.clear } else { paint }, at))
  alike = forms_of(respelled)
  for index, gradient in forms_of(stops) {
    for limit in 2..=3 {
      expect_android_ignores_spelling(gradient, alike[index], limit)
    }

    expect (verdict(gradient, :flutter, 9) is :refused(_))
      == (verdict(alike[index], :flutter, 9) is :refused(_))
  }
}

test "how transparent stops are spelled never decides whether a gradient is refused" (
  stops: Painted,
) {
  expect_spelling_refuses_nothing(stops.map(((paint, fifths)) => (paint, fifths.clamp(0, 5))))
}

test "that goes for every four stops, with and without edges, gaps and a middle that's halfway" {
  paints = List.filled_by(4, _ => each(Paint.red, :clear, :clear_red))
  places = List.filled_by(4, _ => each(0, 2, 4, 5))
  if not places.is_sorted() { return }
  expect_spelling_refuses_nothing(List.filled_by(4, index => (paints[index], places[index])))
}

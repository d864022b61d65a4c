// Hard edges, against the model of what each platform draws.

import ../dialects/dialect { Dialect }
import ../gradient/direction { BoxSize }
import ../outcome { Stop }
import ../tint { Gradient }
import ./boxes { Side, button }
import ./samples { Glow, Painted, Quarters, Ramp, Stroke }
import ./screen { Beyond, Picture, Shade }

// It's at millionths of the way from the box's first corner to its last, or along the ray.
data Edge { at: F64, before: Shade, after: Shade }

fn is_near(shade: Shade, other: Shade, tolerance: F64) -> Bool {
  (4).all_below(index => shade[index].is_near(other[index], tolerance))
}

fn drawn_edges(picture: Picture) -> List<Edge> {
  (low, high) = picture.range()
  edges = picture.breaks().map(share => Edge {
    at: 1e6 * (share - low) / (high - low),
    before: picture.shade_at(share - 1e-9),
    after: picture.shade_at(share + 1e-9),
  })

  edges.filter(edge => not is_near(edge.before, edge.after, 0.001))
}

fn Stop.shade(self) -> Shade {
  [F64(@color.red), F64(@color.green), F64(@color.blue), F64(@color.alpha)]
}

fn resolved_edges(stops: [Stop]) -> List<Edge> {
  var edges = List<Edge>()
  for index in 1..stops.size {
    (from, to) = (stops[index - 1], stops[index])
    if from.at == to.at {
      edges.push(Edge { at: F64(to.at), before: from.shade(), after: to.shade() })
    }
  }

  edges
}

// An edge is at the nearest millionth. The rest is for noise, and a repeat's length in trillionths.
const reach = 0.51

// Every edge that's drawn has to be found, and no other. Returns how many there are.
fn expect_same_edges(text: Str, dialect: Dialect, box: BoxSize) -> Int {
  picture = Picture.of(text, dialect, box)
  gradient = Gradient.read(text, dialect, box)
  (drawn, resolved) = (drawn_edges(picture), resolved_edges(gradient.stops()))

  // Only a color where a fade is cut at the line's end can be between two levels.
  overhangs = picture.pins.any(pin => not 0.0 <= pin.at <= 1.0)
  tolerance = if overhangs and picture.beyond == :repeated { 0.501 } else { 0.001 }
  inside = drawn.filter(edge => reach < edge.at < 1e6 - reach)
  for (edges, others) in [(inside, resolved), (resolved, drawn)] {
    for edge in edges {
      nearby = others[others.partition_point(other => other.at < edge.at - reach)..].first_items(2)
      expect nearby.any(other => {
        other.at.is_near(edge.at, reach)
          and is_near(other.before, edge.before, tolerance)
          and is_near(other.after, edge.after, tolerance)
      })
    }
  }

  resolved.size
}

test "a line's hard edges are where its platform draws them" (
  stroke: Stroke,
  width: Side,
  height: Side,
) {
  box = BoxSize { width, height }
  for dialect in [Dialect.xaml, :flutter] {
    if stroke.has_length() {
      _ = expect_same_edges(stroke.text(dialect), dialect, box)
    } else {
      expect Gradient.read(stroke.text(dialect), dialect, box) fails :bad_line
    }
  }
}

test "a ring's hard edges are where its platform draws them" (
  glow: Glow,
  ramp: Ramp,
  width: Side,
  height: Side,
) {
  box = BoxSize { width, height }
  _ = expect_same_edges(glow.in_xaml(ramp), :xaml, box)
  _ = expect_same_edges(glow.in_flutter(ramp), :flutter, box)
}

test "rings of a few pixels are in place in every repeat" (
  width: Wide,
  start: Start,
  stripes: (Stripe, Stripe),
) {
  pixels = [start, start + stripes.0, start + stripes.0 + stripes.1].map(at => "{at}px")
  stops = "#ff0000 {pixels[0]} {pixels[1]}, #0000ff {pixels[1]} {pixels[2]}"
  shape = each("circle closest-side", "ellipse farthest-corner")
  text = "repeating-radial-gradient({shape} at 30% 70%, {stops})"
  _ = expect_same_edges(text, :css, BoxSize { width, height: 48 })
}

test "an edge is kept before, on, inside and after a line's ends, however the line spreads" {
  fifths = each(-1..=6)
  beyond = each(Beyond.all)
  ends: [Quarters; 4] = each([1, 0, 2, 0], [3, 3, 2, 1], [0, 4, 4, 0], [-1, 1, 6, 2])
  stops: Painted = [(:red, each(-2, 0)), (:teal, fifths), (:smoke, fifths), (:clear, each(5, 7))]
  stroke = Stroke { ends, ramp: Ramp { stops, beyond, is_spaced_evenly: false } }
  dialect = each(Dialect.xaml, :flutter)
  count = expect_same_edges(stroke.text(dialect), dialect, button)
  if fifths is 2 | 3 { expect count >= 1 }
}

test "a short line's edges are in place in its hundredth repeat" {
  brush = `<LinearGradientBrush StartPoint="0,0" EndPoint="0.0100004,0" SpreadMethod="Repeat">`
    + `<GradientStop Color="#ff0000" Offset="0"/><GradientStop Color="#0000ff" Offset="1"/>`
    + "</LinearGradientBrush>"
  expect expect_same_edges(brush, :xaml, BoxSize { width: 1, height: 1 }) == 99
}

type Wide = Int where 1 <= it <= 4000
type Stripe = Int where 1 <= it <= 9
type Start = Int where -300 <= it <= 300

// Few widths make a pixel a round share of the box, so a rounded repeat would soon be off.
test "stripes are in place in every repeat, however they're measured" (
  width: Wide,
  start: Start,
  stripes: (Stripe, Stripe),
) {
  box = BoxSize { width, height: 48 }
  pixels = [start, start + stripes.0, start + stripes.0 + stripes.1]
  shares = pixels.map(count => F64(count) / F64(width))
  (in_pixels, in_percent) = (pixels.map(at => "{at}px"), shares.map(at => "{100.0 * at}%"))
  for (red, blue) in [(in_pixels, in_pixels), (in_percent, in_percent), (in_percent, in_pixels)] {
    stops = "#ff0000 {red[0]} {red[1]}, #0000ff {blue[1]} {blue[2]}"
    _ = expect_same_edges("repeating-linear-gradient(90deg, {stops})", :css, box)
  }

  edge = F64(stripes.0) / F64(stripes.0 + stripes.1)
  for (method, mode) in [("Repeat", "repeated"), ("Reflect", "mirror")] {
    brush = "<LinearGradientBrush StartPoint=\"{shares[0]},0\" EndPoint=\"{shares[2]},0\" "
      + "SpreadMethod=\"{method}\"><GradientStop Color=\"#ff0000\" Offset=\"{edge.round_to(6)}\"/>"
      + "<GradientStop Color=\"#0000ff\" Offset=\"{edge.round_to(6)}\"/></LinearGradientBrush>"
    call = "LinearGradient(begin: Alignment({2.0 * shares[0] - 1.0}, 0), "
      + "end: Alignment({2.0 * shares[2] - 1.0}, 0), tileMode: TileMode.{mode}, "
      + "colors: [Color(0xffff0000), Color(0xff0000ff)], "
      + "stops: [{edge.round_to(6)}, {edge.round_to(6)}])"
    _ = expect_same_edges(brush, :xaml, box)
    _ = expect_same_edges(call, :flutter, box)
  }
}

// That a line's start never falls after its end rests on floats, so it's tested and not proved.
test "a line between any two numbers is read or refused, in any box" (
  ends: [F64; 4],
  box: BoxSize,
  is_nudged: Bool,
) {
  [x, y, far_x, far_y] = ends
  (end_x, end_y) = if is_nudged {
    (x + x * F64.epsilon(), y - y * F64.epsilon())
  } else {
    (far_x, far_y)
  }

  if [x, y, end_x, end_y].any(number => not number.is_finite()) { return }

  brush = "<LinearGradientBrush StartPoint='{x},{y}' EndPoint='{end_x},{end_y}'>"
    + "<GradientStop Color='Red'/><GradientStop Color='Blue' Offset='1'/></LinearGradientBrush>"
  call = "LinearGradient(begin: Alignment({x}, {y}), end: Alignment({end_x}, {end_y}), "
    + "colors: [Colors.black, Colors.white])"
  for (text, from) in [(brush, Dialect.xaml), (call, Dialect.flutter)] {
    gradient = Gradient.read(text, from, box) catch :bad_line { continue }
    for to in [Dialect.css, :xaml, :flutter] {
      expect Gradient.read(gradient.write(to).text, to, box).stops() == gradient.stops()
    }
  }
}

test "a radial gradient of any numbers is read or refused, and written, in any box" (
  numbers: [F64; 4],
  box: BoxSize,
) {
  if numbers.any(number => not number.is_finite()) { return }

  [x, y, across, down] = numbers
  brush = "<RadialGradientBrush Center='{x},{y}' GradientOrigin='{x},{y}' RadiusX='{across}' RadiusY='{down}'>"
    + "<GradientStop Color='Red'/><GradientStop Color='Blue' Offset='1'/></RadialGradientBrush>"
  call = "RadialGradient(center: Alignment({x}, {y}), radius: {across}, colors: [Colors.black, Colors.white])"
  css = "radial-gradient(circle closest-corner at {x}px {y}%, red, blue)"
  for (text, from) in [(brush, Dialect.xaml), (call, Dialect.flutter), (css, Dialect.css)] {
    gradient = Gradient.read(text, from, box) catch :bad_ray { continue }
    for to in Dialect.all {
      written = gradient.write(to).text
      expect not written.contains("inf") and not written.contains("NaN")
    }
  }
}

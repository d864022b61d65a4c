// Gradients for generated tests, and their text in each dialect. There are few colors and few
// positions, so that hard edges, ties and flat stretches are common. A ramp is a gradient's stops
// without its geometry, so that a linear and a radial one can have the same.

import ../dialects/dialect { Dialect }
import ./screen { Beyond }

pub table Paint | rgb: Str | alpha: Str {
  red           | "ff0000" | "ff"
  teal          | "32bcad" | "ff"
  smoke         | "141ec8" | "80"
  clear         | "000000" | "00"
  clear_red     | "ff0000" | "00"
}

pub fn Paint.text(self, dialect: Dialect) -> Text {
  match dialect {
    :css => "#{@rgb}{@alpha}"
    :xaml | :android => "#{@alpha}{@rgb}"
    :flutter => "Color(0x{@alpha}{@rgb})"
  }
}

pub type Quarters = Int where -2 <= it <= 6
pub type Fifths = Int where -2 <= it <= 7
pub type Painted = List<(Paint, Fifths)> where 2 <= it.size <= 6

// The stops of a gradient in XAML or Flutter.
pub data Ramp { stops: Painted, beyond: Beyond, is_spaced_evenly: Bool }

pub fn Ramp.padded(stops: Painted) -> Ramp {
  Ramp { stops, beyond: :padded, is_spaced_evenly: false }
}

fn Ramp.in_xaml(self, brush: Str, geometry: Str) -> Text {
  method = ["Pad", "Repeat", "Reflect"][Int(@beyond)]
  var text = "<{brush} {geometry} SpreadMethod=\"{method}\">"
  for (paint, fifths) in @stops {
    text.add("<GradientStop Color=\"{paint.text(:xaml)}\" Offset=\"{F64(fifths) / 5.0}\"/>")
  }

  text + "</{brush}>"
}

// Flutter's stops can't be beyond the line, so those go on its ends.
fn Ramp.in_flutter(self, class: Str, geometry: Str) -> Text {
  mode = ["clamp", "repeated", "mirror"][Int(@beyond)]
  colors = @stops.map(((paint, _)) => paint.text(:flutter)).join(", ")
  offsets = @stops.map(((_, fifths)) => "{F64(fifths.clamp(0, 5)) / 5.0}").join(", ")
  stops = if @is_spaced_evenly { "" } else { "stops: [{offsets}], " }
  "{class}({geometry}, colors: [{colors}], {stops}tileMode: TileMode.{mode})"
}

// A point is two numbers, in quarters of the box.
fn xaml_point(at: [Quarters]) -> Text { "{F64(at[0]) / 4.0},{F64(at[1]) / 4.0}" }

fn alignment(at: [Quarters]) -> Text {
  "Alignment({F64(at[0]) / 2.0 - 1.0}, {F64(at[1]) / 2.0 - 1.0})"
}

// A gradient between two points.
pub data Stroke { ends: [Quarters; 4], ramp: Ramp }

pub fn Stroke.has_length(self) -> Bool { @ends[..2] != @ends[2..] }

pub fn Stroke.text(self, dialect: Dialect) -> Text {
  (start, end) = (@ends[..2], @ends[2..])
  if dialect == :xaml {
    points = "StartPoint=\"{xaml_point(start)}\" EndPoint=\"{xaml_point(end)}\""
    @ramp.in_xaml("LinearGradientBrush", points)
  } else {
    @ramp.in_flutter("LinearGradient", "begin: {alignment(start)}, end: {alignment(end)}")
  }
}

pub type Degrees = Int where -360 <= it <= 360
pub type Eighth = Int where 0 <= it <= 7
pub type Heading = named(Eighth) | angle(Degrees)
pub type Spot = implied | percent(Fifths) | two_percents(Fifths, Fifths) | pixels(Fifths)

// A stop, and perhaps a hint before it.
pub data CssStop { paint: Paint, spot: Spot, hint: Fifths? }

pub type CssStops = List<CssStop> where 2 <= it.size <= 5
pub data CssRamp { stops: CssStops, is_repeating: Bool }

fn CssRamp.text(self, function: Str, geometry: Str) -> Text {
  var text = "{if @is_repeating { "repeating-" } else { "" }}{function}({geometry}"
  for index, stop in @stops {
    if index > 0 and stop.hint is some(fifths) { text.add(", {20 * fifths}%") }
    text.add(", " + stop.paint.text(:css))
    text.add(match stop.spot {
      :implied => ""
      :percent(fifths) => " {20 * fifths}%"
      :two_percents(first, second) => " {20 * first}% {20 * second}%"
      :pixels(fifths) => " {17 * fifths}px"
    })
  }

  text + ")"
}

pub data Css { heading: Heading, ramp: CssRamp }

pub fn Css.text(self) -> Text {
  sides = ["top", "top right", "right", "right bottom", "bottom", "bottom left", "left", "left top"]
  direction = match @heading {
    :named(eighth) => "to {sides[eighth]}"
    :angle(degrees) => "{degrees}deg"
  }

  @ramp.text("linear-gradient", direction)
}

pub data AndroidRamp { start: Paint, center: Paint?, end: Paint }

fn AndroidRamp.text(self, geometry: Str) -> Text {
  var text = "<gradient {geometry} android:startColor=\"{@start.text(:android)}\""
  if @center is some(paint) { text.add(" android:centerColor=\"{paint.text(:android)}\"") }
  text + " android:endColor=\"{@end.text(:android)}\"/>"
}

// A linear gradient on Android. Any center color is at `center_at`.
pub data Shape { eighth: Eighth, ramp: AndroidRamp, center_at: Fifths = 0 }

pub fn Shape.text(self) -> Text {
  var geometry = "android:angle=\"{45 * @eighth}\""
  if @ramp.center is not none {
    geometry.add(" android:centerX=\"{F64(@center_at.clamp(0, 5)) / 5.0}\"")
  }

  @ramp.text(geometry)
}

// The center is in quarters of the box, and the radius is a percentage of its shorter side.
pub fn android_circle(center: [Quarters; 2], radius: F64, ramp: AndroidRamp) -> Text {
  ramp.text(
    "android:type=\"radial\" android:centerX=\"{F64(center[0]) / 4.0}\""
      + " android:centerY=\"{F64(center[1]) / 4.0}\" android:gradientRadius=\"{radius}%p\""
  )
}

pub type Eighths = Int where 1 <= it <= 12
pub type Extent = closest_side | closest_corner | farthest_side | farthest_corner | given

// The geometry of a radial gradient. The center is in quarters of the box and the radii in eighths.
// CSS may have pixels for either.
pub data Glow {
  center: [Quarters; 2],
  radii: [Eighths; 2],
  extent: Extent,
  is_circle: Bool,
  is_placed_in_pixels: Bool,
}

pub fn Glow.in_css(self, ramp: CssRamp) -> Text {
  size = match (@extent, @is_circle) {
    (:given, true) => "{17 * @radii[0]}px"
    (:given, false) => "{F64(@radii[0]) * 12.5}% {F64(@radii[1]) * 12.5}%"
    else => @extent.name.replace("_", "-")
  }

  at = @center.map(quarters => if @is_placed_in_pixels {
    "{31 * quarters}px"
  } else {
    "{25 * quarters}%"
  })

  shape = "{if @is_circle { "circle" } else { "ellipse" }} {size} at {at[0]} {at[1]}"
  ramp.text("radial-gradient", shape)
}

pub fn Glow.in_xaml(self, ramp: Ramp) -> Text {
  center = xaml_point(@center)
  shape = "Center=\"{center}\" GradientOrigin=\"{center}\" "
    + "RadiusX=\"{F64(@radii[0]) / 8.0}\" RadiusY=\"{F64(@radii[1]) / 8.0}\""
  ramp.in_xaml("RadialGradientBrush", shape)
}

pub fn Glow.in_flutter(self, ramp: Ramp) -> Text {
  shape = "center: {alignment(@center)}, radius: {F64(@radii[0]) / 8.0}"
  ramp.in_flutter("RadialGradient", shape)
}

pub fn Glow.on_android(self, ramp: AndroidRamp) -> Text {
  android_circle(@center, F64(@radii[0]) * 12.5, ramp)
}

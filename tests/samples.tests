// Gradients for generated tests, and their text in each dialect. There are few colors and few
// positions, so that hard edges, ties and flat stretches are common.

import ../dialects/dialect { Dialect }
import ./screen { Beyond }

pub table Paint | rgb: Str | alpha: Str {
  red           | "ff0000" | "ff"
  teal          | "32bcad" | "ff"
  smoke         | "141ec8" | "80"
  clear         | "000000" | "00"
  clear_red     | "ff0000" | "00"
}

pub fn Paint.text(self, dialect: Dialect) -> Text {
  match dialect {
    :css => "#{@rgb}{@alpha}"
    :xaml | :android => "#{@alpha}{@rgb}"
    :flutter => "Color(0x{@alpha}{@rgb})"
  }
}

pub type Quarters = Int where -2 <= it <= 6
pub type Fifths = Int where -2 <= it <= 7
pub type Painted = List<(Paint, Fifths)> where 2 <= it.size <= 6

// A gradient between two points, which are in quarters of the box.
pub data Stroke { ends: [Quarters; 4], stops: Painted, beyond: Beyond, is_spaced_evenly: Bool }

pub fn Stroke.has_length(self) -> Bool { @ends[..2] != @ends[2..] }

pub fn Stroke.text(self, dialect: Dialect) -> Text {
  if dialect == :xaml { @in_xaml() } else { @in_flutter() }
}

fn Stroke.in_xaml(self) -> Text {
  at = @ends.map(quarters => F64(quarters) / 4.0)
  method = ["Pad", "Repeat", "Reflect"][Int(@beyond)]
  var text = "<LinearGradientBrush StartPoint=\"{at[0]},{at[1]}\" EndPoint=\"{at[2]},{at[3]}\""
  text.add(" SpreadMethod=\"{method}\">")
  for (paint, fifths) in @stops {
    text.add("<GradientStop Color=\"{paint.text(:xaml)}\" Offset=\"{F64(fifths) / 5.0}\"/>")
  }

  text + "</LinearGradientBrush>"
}

// Flutter's stops can't be beyond the line, so those go on its ends.
fn Stroke.in_flutter(self) -> Text {
  at = @ends.map(quarters => F64(quarters) / 2.0 - 1.0)
  mode = ["clamp", "repeated", "mirror"][Int(@beyond)]
  colors = @stops.map(((paint, _)) => paint.text(:flutter)).join(", ")
  offsets = @stops.map(((_, fifths)) => "{F64(fifths.clamp(0, 5)) / 5.0}").join(", ")
  stops = if @is_spaced_evenly { "" } else { "stops: [{offsets}], " }
  "LinearGradient(begin: Alignment({at[0]}, {at[1]}), end: Alignment({at[2]}, {at[3]}), "
    + "colors: [{colors}], {stops}tileMode: TileMode.{mode})"
}

pub type Degrees = Int where -360 <= it <= 360
pub type Eighth = Int where 0 <= it <= 7
pub type Heading = named(Eighth) | angle(Degrees)
pub type Spot = implied | percent(Fifths) | two_percents(Fifths, Fifths) | pixels(Fifths)

// A stop, and perhaps a hint before it.
pub data CssStop { paint: Paint, spot: Spot, hint: Fifths? }

pub type CssStops = List<CssStop> where 2 <= it.size <= 5
pub data Css { heading: Heading, stops: CssStops, is_repeating: Bool }

pub fn Css.text(self) -> Text {
  sides = ["top", "top right", "right", "right bottom", "bottom", "bottom left", "left", "left top"]
  var text = if @is_repeating { "repeating-linear-gradient(" } else { "linear-gradient(" }
  text.add(match @heading {
    :named(eighth) => "to {sides[eighth]}"
    :angle(degrees) => "{degrees}deg"
  })

  for index, stop in @stops {
    if index > 0 and stop.hint is some(fifths) { text.add(", {20 * fifths}%") }
    text.add(", " + stop.paint.text(:css))
    text.add(match stop.spot {
      :implied => ""
      :percent(fifths) => " {20 * fifths}%"
      :two_percents(first, second) => " {20 * first}% {20 * second}%"
      :pixels(fifths) => " {17 * fifths}px"
    })
  }

  text + ")"
}

pub data Shape { eighth: Eighth, start: Paint, center: (Paint, Fifths)?, end: Paint }

pub fn Shape.text(self) -> Text {
  var text = "<gradient android:angle=\"{45 * @eighth}\""
  text.add(" android:startColor=\"{@start.text(:android)}\"")
  if @center is some((paint, fifths)) {
    text.add(" android:centerColor=\"{paint.text(:android)}\"")
    text.add(" android:centerX=\"{F64(fifths.clamp(0, 5)) / 5.0}\"")
  }

  text + " android:endColor=\"{@end.text(:android)}\"/>"
}

pub type Eighths = Int where 1 <= it <= 12
pub type Extent = closest_side | closest_corner | farthest_side | farthest_corner | given

// The geometry of a radial gradient, which takes its stops from one of the linear ones above.
// The center is in quarters of the box and the radii in eighths. CSS may have pixels for either.
pub data Glow {
  center: [Quarters; 2],
  radii: [Eighths; 2],
  extent: Extent,
  is_circle: Bool,
  is_placed_in_pixels: Bool,
}

pub fn Glow.in_css(self, css: Css) -> Text {
  size = match (@extent, @is_circle) {
    (:given, true) => "{17 * @radii[0]}px"
    (:given, false) => "{F64(@radii[0]) * 12.5}% {F64(@radii[1]) * 12.5}%"
    else => @extent.name.replace("_", "-")
  }

  at = @center.map(quarters => if @is_placed_in_pixels {
    "{31 * quarters}px"
  } else {
    "{25 * quarters}%"
  })

  shape = "{if @is_circle { "circle" } else { "ellipse" }} {size} at {at[0]} {at[1]}"
  Css { ..css, heading: :angle(0) }.text()
    .replace("linear-gradient(0deg", "radial-gradient({shape}")
}

pub fn Glow.in_xaml(self, stroke: Stroke) -> Text {
  center = "{F64(@center[0]) / 4.0},{F64(@center[1]) / 4.0}"
  shape = "Center=\"{center}\" GradientOrigin=\"{center}\" "
    + "RadiusX=\"{F64(@radii[0]) / 8.0}\" RadiusY=\"{F64(@radii[1]) / 8.0}\""
  linear = Stroke { ..stroke, ends: [0; 4] }.text(:xaml)
  linear.replace(`StartPoint="0,0" EndPoint="0,0"`, shape).replace("Linear", "Radial")
}

pub fn Glow.in_flutter(self, stroke: Stroke) -> Text {
  at = @center.map(quarters => F64(quarters) / 2.0 - 1.0)
  shape = "RadialGradient(center: Alignment({at[0]}, {at[1]}), radius: {F64(@radii[0]) / 8.0}"
  linear = Stroke { ..stroke, ends: [2; 4] }.text(:flutter)
  linear.replace("LinearGradient(begin: Alignment(0, 0), end: Alignment(0, 0)", shape)
}

pub fn Glow.on_android(self, shape: Shape) -> Text {
  var text = "<gradient android:type=\"radial\" android:centerX=\"{F64(@center[0]) / 4.0}\""
  text.add(" android:centerY=\"{F64(@center[1]) / 4.0}\"")
  text.add(" android:gradientRadius=\"{F64(@radii[0]) * 12.5}%p\"")
  text.add(" android:startColor=\"{shape.start.text(:android)}\"")
  if shape.center is some((paint, _)) {
    text.add(" android:centerColor=\"{paint.text(:android)}\"")
  }

  text + " android:endColor=\"{shape.end.text(:android)}\"/>"
}

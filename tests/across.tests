// Follows generated gradients from one dialect to another. The geometry is worked out here from
// each platform's own definition, in pixels, and shares nothing with the library.

import ../color/color { Color }
import ../dialects/dialect { Dialect }
import ../gradient/direction { BoxSize }
import ../outcome { Converted, Stop }
import ../tint { Gradient, Options, convert, write_color }
import ./boxes { Side, button }
import ./joining_model { joined }
import ./mending_model { mended }
import ./screen { line_ends }

type AnySide = Int where 1 <= it <= 2000
type Thousandths = Int where -999 <= it <= 999
type Quarters = Int where -6 <= it <= 6
type Percent = Int where 0 <= it <= 100
type Written = List<(Color, Percent?)> where 2 <= it.size <= 6

// A place in the box, as shares of its width and height.
const probes = [(0.0, 0.0), (1.0, 0.0), (0.0, 1.0), (1.0, 1.0), (0.3, 0.6)]

// How far along a CSS gradient a place is.
fn along_angle(degrees: F64, box: BoxSize, place: (F64, F64)) -> F64 {
  (width, height) = (F64(box.width), F64(box.height))
  (sin, cos) = (degrees.to_radians().sin(), degrees.to_radians().cos())
  length = (width * sin).abs() + (height * cos).abs()
  0.5 + ((place.0 - 0.5) * width * sin - (place.1 - 0.5) * height * cos) / length
}

// The same between two points. XAML draws in a unit square, and the others in pixels.
fn along_line(dialect: Dialect, ends: [F64], box: BoxSize, place: (F64, F64)) -> F64 {
  (width, height) = if dialect == :xaml { (1.0, 1.0) } else { (F64(box.width), F64(box.height)) }
  (x, y) = ((ends[2] - ends[0]) * width, (ends[3] - ends[1]) * height)
  ((place.0 - ends[0]) * width * x + (place.1 - ends[1]) * height * y) / (x * x + y * y)
}

test "an angle is drawn the same from the points that are written" (
  degrees: i16,
  width: Side,
  height: Side,
) {
  box = BoxSize { width, height }
  source = "linear-gradient({degrees}deg, red, blue)"
  for dialect in [Dialect.xaml, :flutter] {
    ends = line_ends(convert(source, :css, dialect, Options { box_size: box }).text, dialect)
    for place in probes {
      expect along_line(dialect, ends, box, place)
        .is_near(along_angle(F64(degrees), box, place), 0.0001)
    }
  }
}

// Black at the line's start and white at its end, in a dialect that has points.
fn ramp(dialect: Dialect, ends: [F64]) -> Text {
  if dialect == :xaml {
    return "<LinearGradientBrush StartPoint='{ends[0]},{ends[1]}' EndPoint='{ends[2]},{ends[3]}'>"
      + "<GradientStop Color='Black'/><GradientStop Color='White' Offset='1'/></LinearGradientBrush>"
  }

  at = ends.map(share => 2.0 * share - 1.0)
  "LinearGradient(begin: Alignment({at[0]}, {at[1]}), end: Alignment({at[2]}, {at[3]}), "
    + "colors: [Colors.black, Colors.white])"
}

test "any two points are drawn the same from what's read" (
  quarters: [Quarters; 4],
  width: Side,
  height: Side,
) {
  box = BoxSize { width, height }
  ends = quarters.map(count => F64(count) / 4.0)
  for dialect in [Dialect.xaml, :flutter] {
    if quarters[..2] == quarters[2..] {
      expect Gradient.read(ramp(dialect, ends), dialect, box) fails :bad_line
      continue
    }

    gradient = Gradient.read(ramp(dialect, ends), dialect, box)
    [from, to] = gradient.stops() else panic("a ramp has two stops")
    for place in probes {
      at = 1_000_000.0 * along_angle(gradient.degrees(), box, place)
      share = ((at - F64(from.at)) / F64(to.at - from.at)).clamp(0.0, 1.0)
      level = F64(from.color.red) + share * (F64(to.color.red) - F64(from.color.red))

      // A color where the line leaves the box is rounded by up to half a level.
      expect level.is_near(255.0 * along_line(dialect, ends, box, place).clamp(0.0, 1.0), 0.51)
    }
  }
}

// Android's angles, each with the two points of the box that it's drawn between.
const android_lines: List<(Int, [F64; 4])> = [
  (0, [0.0, 0.0, 1.0, 0.0]),
  (45, [0.0, 1.0, 1.0, 0.0]),
  (90, [0.0, 1.0, 0.0, 0.0]),
  (135, [1.0, 1.0, 0.0, 0.0]),
  (180, [1.0, 0.0, 0.0, 0.0]),
  (225, [1.0, 0.0, 0.0, 1.0]),
  (270, [0.0, 0.0, 0.0, 1.0]),
  (315, [0.0, 0.0, 1.0, 1.0]),
]

fn android_angle(converted: Converted) -> Int {
  converted.text.split('"').list()[1].to_int() else panic("the angle comes first")
}

// How much of a fade passes from the box's left to its right, and from its top to its bottom.
// That's at right angles to the bands once the picture is squeezed into a square.
data Slope { across: F64, down: F64 }

fn slope_of(along: fn((F64, F64)) -> F64) -> Slope {
  start = along((0.0, 0.0))
  Slope { across: along((1.0, 0.0)) - start, down: along((0.0, 1.0)) - start }
}

fn Slope.per_pixel(self, box: BoxSize) -> Slope {
  Slope { across: @across / F64(box.width), down: @down / F64(box.height) }
}

// In degrees, from 0 to 180.
fn Slope.turn_to(self, other: Slope) -> F64 {
  cross = @across * other.down - @down * other.across
  cross.atan2(@across * other.across + @down * other.down).to_degrees().abs()
}

// Converts `source`, which its own platform draws with `slope`, and compares all eight angles.
fn expect_nearest_on_android(source: Str, dialect: Dialect, slope: Slope, box: BoxSize) {
  converted = convert(source, dialect, :android, Options { box_size: box })
  slopes = Map.of(android_lines, ((angle, ends)) => {
    (angle, slope_of(place => along_line(:android, ends, box, place)))
  })

  written = slopes[android_angle(converted)]
  for _, other in slopes { expect slope.turn_to(written) <= slope.turn_to(other) + 1e-9 }

  // An angle that's kept to 0.001 degrees is off by up to half of that.
  turn_on_screen = slope.per_pixel(box).turn_to(written.per_pixel(box))
  expect converted.losses.has(:angle_rounded) == (turn_on_screen > 0.0005)
}

test "no other Android angle looks nearer to an angle, and any rounding is listed" (
  whole_degrees: i16,
  thousandths: Thousandths,
  width: AnySide,
  height: AnySide,
) {
  box = BoxSize { width, height }
  for quarter in 0..4 {
    degrees = F64(Int(whole_degrees) + 90 * quarter) + F64(thousandths) / 1000.0
    slope = slope_of(place => along_angle(degrees, box, place))
    expect_nearest_on_android("linear-gradient({degrees}deg, red, blue)", :css, slope, box)
  }
}

// A line that ends outside the box needs only the three stops that Android has.
fn from_center(x: F64, y: F64) -> [F64; 4] { [0.5, 0.5, 0.5 + x, 0.5 + y] }

test "no other Android angle looks nearer to two points, and any rounding is listed" (
  x: i8,
  y: i8,
  width: AnySide,
  height: AnySide,
) {
  if x == 0 and y == 0 { return }
  box = BoxSize { width, height }
  ends = from_center(F64(x), F64(y))
  for dialect in [Dialect.xaml, :flutter] {
    slope = slope_of(place => along_line(dialect, ends, box, place))
    expect_nearest_on_android(ramp(dialect, ends), dialect, slope, box)
  }
}

test "an Android angle comes back from another dialect, and isn't listed as rounded" (
  width: AnySide,
  height: AnySide,
) {
  options = Options { box_size: BoxSize { width, height } }
  for (angle, _) in android_lines {
    source = "<gradient android:angle='{angle}' android:endColor='#000'/>"
    for dialect in [Dialect.css, :android, :flutter] {
      there = convert(source, :android, dialect, options).text
      back = convert(there, dialect, :android, options)
      expect android_angle(back) == angle and not back.losses.has(:angle_rounded)
    }
  }
}

test "a corner stays a corner on Android in the most lopsided box" {
  long = each(1_000_000, Int.max_value())
  box_size = each(BoxSize { width: long, height: 1 }, BoxSize { width: 1, height: long })
  (angle, ends) = android_lines[each(1, 3, 5, 7)]
  dialect = each(Dialect.xaml, :flutter)
  converted = convert(ramp(dialect, ends), dialect, :android, Options { box_size })
  expect android_angle(converted) == angle
  expect converted.losses.has(:angle_rounded) == (dialect == :xaml)
}

test "a tie between two Android angles goes to the clockwise one" {
  box_size = each(BoxSize { width: 7, height: 7 }, button)
  index = each(0..8)
  tied = [android_lines[index], android_lines[(index + 1) % 8]]

  // The sum of two slopes of the same length is halfway between them.
  var across = 0.0, down = 0.0
  for (_, ends) in tied {
    slope = slope_of(place => along_line(:android, ends, box_size, place))
    across += slope.across / slope.across.hypot(slope.down)
    down += slope.down / slope.across.hypot(slope.down)
  }

  // Android's angles grow counterclockwise, so the first is the clockwise one.
  converted = convert(ramp(:xaml, from_center(across, down)), :xaml, :android, Options { box_size })
  expect android_angle(converted) == tied[0].0
}

// Reading leaves out a stop that mending has put in a stretch of one color.
fn as_read(stops: [Stop]) -> List<Stop> {
  spelled = stops.map(stop => "{write_color(stop.color, :css)} {F64(stop.at) / 10_000.0}%")
  Gradient.read("linear-gradient({spelled.join(", ")})", :css).stops()
}

fn is_too_long_for_android(stops: [Stop]) -> Bool {
  stops.count(stop => 0 < stop.at < 1_000_000) > 1
}

test "stops come back exactly from every dialect, or else as mended or joined" (
  written: Written,
  degrees: u16,
) {
  var source = "linear-gradient({degrees}deg"
  for (color, percent) in written {
    source.add(", " + write_color(color, :css))
    if percent is some(number) { source.add(" {number}%") }
  }

  gradient = Gradient.read(source + ")", :css)
  stops = gradient.stops()
  for dialect in Dialect.all {
    if dialect == :android and is_too_long_for_android(joined(stops)) {
      expect gradient.write(dialect) fails :too_many_stops(_, 3)
      continue
    }

    converted = gradient.write(dialect)
    back = Gradient.read(converted.text, dialect)
    is_mended = dialect is :xaml | :flutter and mended(stops) != stops
    is_joined = dialect == :android and is_too_long_for_android(stops)
    expect back.stops()
      == if is_mended { as_read(mended(stops)) } else if is_joined { joined(stops) } else { stops }
    expect back.degrees().is_near(gradient.degrees(), 0.001) != converted.losses.has(:angle_rounded)
  }
}

test "a side is kept exactly in the most lopsided box" {
  long = Int.max_value()
  box_size = each(BoxSize { width: long, height: 1 }, BoxSize { width: 1, height: long })
  side = each("top", "right", "bottom", "left")
  source = "linear-gradient(to {side}, #ff0000 0%, #0000ff 100%)"
  dialect = each(Dialect.all)
  converted = convert(source, :css, dialect, Options { box_size })
  expect converted == convert(source, :css, dialect)
  expect convert(converted.text, dialect, :css, Options { box_size }).text == source
}

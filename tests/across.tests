// Follows generated gradients from one dialect to another. The geometry is worked out here from
// each platform's own definition, in pixels, and shares nothing with the library.

import ../color/color { Color }
import ../dialects/dialect { Dialect }
import ../gradient/direction { BoxSize }
import ../tint { Gradient, Options, convert, write_color }

type Side = Int where 40 <= it <= 400
type Quarters = Int where -6 <= it <= 6
type Percent = Int where 0 <= it <= 100
type Written = List<(Color, Percent?)> where 2 <= it.size <= 6

// A place in the box, as shares of its width and height.
const probes = [(0.0, 0.0), (1.0, 0.0), (0.0, 1.0), (1.0, 1.0), (0.3, 0.6)]

// How far along a CSS gradient a place is.
fn along_angle(degrees: F64, box: BoxSize, place: (F64, F64)) -> F64 {
  (width, height) = (F64(box.width), F64(box.height))
  (sin, cos) = (degrees.to_radians().sin(), degrees.to_radians().cos())
  length = (width * sin).abs() + (height * cos).abs()
  0.5 + ((place.0 - 0.5) * width * sin - (place.1 - 0.5) * height * cos) / length
}

// The same between two points. XAML draws in a unit square, and Flutter in pixels.
fn along_line(dialect: Dialect, ends: [F64], box: BoxSize, place: (F64, F64)) -> F64 {
  (width, height) = if dialect == :xaml { (1.0, 1.0) } else { (F64(box.width), F64(box.height)) }
  (x, y) = ((ends[2] - ends[0]) * width, (ends[3] - ends[1]) * height)
  ((place.0 - ends[0]) * width * x + (place.1 - ends[1]) * height * y) / (x * x + y * y)
}

// The two points that were written, as shares of the box.
fn written_ends(text: Str, dialect: Dialect) -> List<F64> {
  var plain = copy text
  for row, vertical in ["top", "center", "bottom"] {
    for column, horizontal in ["Left", "Center", "Right"] {
      plain = plain.replace(".{vertical}{horizontal}", "({column - 1}, {row - 1})")
    }
  }

  numbers = plain.split_in(ascii_set("\"(), ")).filter_map(word => word.to_float())
  numbers[..4].map(number => if dialect == :xaml { number } else { (number + 1.0) / 2.0 })
}

test "an angle is drawn the same from the points that are written" (
  degrees: i16,
  width: Side,
  height: Side,
) {
  box = BoxSize { width, height }
  source = "linear-gradient({degrees}deg, red, blue)"
  for dialect in [Dialect.xaml, :flutter] {
    ends = written_ends(convert(source, :css, dialect, Options { box_size: box }).text, dialect)
    for place in probes {
      expect along_line(dialect, ends, box, place)
        .is_near(along_angle(F64(degrees), box, place), 0.0001)
    }
  }
}

// Black at the line's start and white at its end, in a dialect that has points.
fn ramp(dialect: Dialect, ends: [F64]) -> Text {
  if dialect == :xaml {
    return "<LinearGradientBrush StartPoint='{ends[0]},{ends[1]}' EndPoint='{ends[2]},{ends[3]}'>"
      + "<GradientStop Color='Black'/><GradientStop Color='White' Offset='1'/></LinearGradientBrush>"
  }

  at = ends.map(share => 2.0 * share - 1.0)
  "LinearGradient(begin: Alignment({at[0]}, {at[1]}), end: Alignment({at[2]}, {at[3]}), "
    + "colors: [Colors.black, Colors.white])"
}

test "any two points are drawn the same from what's read" (
  quarters: [Quarters; 4],
  width: Side,
  height: Side,
) {
  box = BoxSize { width, height }
  ends = quarters.map(count => F64(count) / 4.0)
  for dialect in [Dialect.xaml, :flutter] {
    if quarters[..2] == quarters[2..] {
      expect Gradient.read(ramp(dialect, ends), dialect, box) fails :bad_line
      continue
    }

    gradient = Gradient.read(ramp(dialect, ends), dialect, box)
    [from, to] = gradient.stops() else panic("a ramp has two stops")
    for place in probes {
      at = 1_000_000.0 * along_angle(gradient.degrees(), box, place)
      share = ((at - F64(from.at)) / F64(to.at - from.at)).clamp(0.0, 1.0)
      level = F64(from.color.red) + share * (F64(to.color.red) - F64(from.color.red))

      // A color where the line leaves the box is rounded by up to half a level.
      expect level.is_near(255.0 * along_line(dialect, ends, box, place).clamp(0.0, 1.0), 0.51)
    }
  }
}

test "stops come back exactly from every dialect" (written: Written, degrees: u16) {
  var source = "linear-gradient({degrees}deg"
  for (color, percent) in written {
    source.add(", " + write_color(color, :css))
    if percent is some(number) { source.add(" {number}%") }
  }

  gradient = Gradient.read(source + ")", :css)
  stops = gradient.stops()
  is_too_long_for_android = stops.count(stop => 0 < stop.at < 1_000_000) > 1
  for dialect in Dialect.all {
    if dialect == :android and is_too_long_for_android {
      expect gradient.write(dialect) fails :too_many_stops(_, 3)
      continue
    }

    converted = gradient.write(dialect)
    back = Gradient.read(converted.text, dialect)
    expect back.stops() == stops
    expect back.degrees().is_near(gradient.degrees(), 0.001) != converted.losses.has(:angle_rounded)
  }
}

test "a side is kept exactly in the most lopsided box" {
  long = Int.max_value()
  box_size = each(BoxSize { width: long, height: 1 }, BoxSize { width: 1, height: long })
  side = each("top", "right", "bottom", "left")
  source = "linear-gradient(to {side}, #ff0000 0%, #0000ff 100%)"
  dialect = each(Dialect.all)
  converted = convert(source, :css, dialect, Options { box_size })
  expect converted == convert(source, :css, dialect)
  expect convert(converted.text, dialect, :css, Options { box_size }).text == source
}

// WPF's `LinearGradientBrush` and `RadialGradientBrush`, with points that are relative to the box.

import ../gradient/direction { BoxSize, Direction }
import ../gradient/draft { Form }
import ../gradient/line { Line }
import ../gradient/point { Point }
import ../gradient/ray { Radii, Ray }
import ../gradient/spread { Spread }
import ../gradient/stops { FineStop, Mark, place, runs_forward }
import ../outcome { Loss, Problem }
import ./color_text
import ./position_text { spelled_offset }
import ./source { Source }
import ./syntax { Fields }
import ./tags { Element }

pub fn read(text: Str, edit losses: List<Loss>) -> Source fails Problem {
  claim if succeeds { result.is_in_order() }

  (brush, inner) = tags.read(text)
  match brush.name {
    "LinearGradientBrush" => read_linear(brush, inner, edit losses)
    "RadialGradientBrush" => read_radial(brush, inner, edit losses)
    else => fail :unsupported(brush.name)
  }
}

fn read_linear(brush: Element, inner: [Element], edit losses: List<Loss>) -> Source fails Problem {
  fields = brush.attributes
  check_settings(fields, ["StartPoint", "EndPoint"])
  line = Line {
    start: read_point(fields.get("StartPoint") else "0,0"),
    end: read_point(fields.get("EndPoint") else "1,1"),
    slant: :stretched,
  }

  spread = read_spread(fields.get("SpreadMethod") else "Pad")
  :between(line, read_stops(brush.name, inner, edit losses), spread)
}

fn read_radial(brush: Element, inner: [Element], edit losses: List<Loss>) -> Source fails Problem {
  fields = brush.attributes
  check_settings(fields, ["Center", "GradientOrigin", "RadiusX", "RadiusY"])
  center = read_center(fields.get("Center") else "0.5,0.5")

  // The origin doesn't follow the center, and the other platforms can't draw the two apart.
  origin = fields.get("GradientOrigin") else "0.5,0.5"
  if read_center(origin) != center { fail :unsupported("GradientOrigin=\"{origin}\"") }

  radii = Radii {
    x: syntax.radius(fields.get("RadiusX") else "0.5"),
    y: syntax.radius(fields.get("RadiusY") else "0.5"),
  }

  spread = read_spread(fields.get("SpreadMethod") else "Pad")
  ray = Ray(center, radii, :stretched, spread != :pad)
  :around(ray, read_stops(brush.name, inner, edit losses), spread)
}

// `own` has the attributes that only this kind of brush takes.
fn check_settings(fields: Fields, own: [Str]) fails Problem {
  fields.allow_only(own + ["SpreadMethod", "MappingMode", "ColorInterpolationMode", "Opacity"])
  fields.allow_default("MappingMode", "RelativeToBoundingBox")
  fields.allow_default("ColorInterpolationMode", "SRgbLinearInterpolation")
  fields.allow_default("Opacity", "1")
}

fn read_stops(brush: Str, elements: [Element], edit losses: List<Loss>) -> List<FineStop>
    fails Problem {
  claim if succeeds { runs_forward(result) }

  var stops = List<FineStop>()
  for element in elements {
    match element.name {
      "GradientStop" => stops.push(read_stop(element.attributes, edit losses))
      "GradientBrush.GradientStops" | "GradientStopCollection" => {}
      name if name == "{brush}.GradientStops" => {}
      else => fail :unsupported(element.name)
    }
  }

  // Unlike CSS, WPF sorts its stops. The sort is stable, so a hard edge keeps its two sides.
  stops.sort_by(stop => stop.at)
  stops
}

fn read_stop(fields: Fields, edit losses: List<Loss>) -> FineStop fails Problem {
  fields.allow_only(["Color", "Offset"])
  FineStop {
    color: color_text.read(fields.get("Color") else "Transparent", :xaml, edit losses),
    at: syntax.offset(fields.get("Offset") else "0"),
  }
}

// In XAML the box runs from 0,0 to 1,1.
fn read_point(text: Str) -> Point fails Problem {
  [first, second] =
    text.replace_first(",", " ").words().map(word => word.to_float()) else fail :bad_direction(text)
  (some(x), some(y)) = (first, second) else fail :bad_direction(text)
  Point.from_shares(x, y)
}

fn read_center(text: Str) -> Point fails Problem {
  read_point(text) catch :bad_direction(_) { fail :bad_position(text) }
}

fn read_spread(text: Str) -> Spread fails Problem {
  match text.lower_ascii() {
    "pad" => :pad
    "repeat" => :repeat
    "reflect" => :mirror
    else => fail :unsupported(text)
  }
}

pub fn write(form: Form, stops: [FineStop], box: BoxSize, edit losses: List<Loss>) -> Text {
  claim ends_with_stops(result, form, stops)

  var text = match form {
    :linear(direction) => open_linear(direction, box, edit losses)
    :radial(ray) => open_radial(ray, edit losses)
  }

  spec start = text
  for index, stop in stops {
    invariant text == start + spelled_stops(stops[..index])

    color = color_text.write(stop.color, :xaml)
    text.add("<GradientStop Color=\"{color}\" Offset=\"{position_text.offset(stop.at)}\"/>")
  }

  text + if form is :linear(_) { "</LinearGradientBrush>" } else { "</RadialGradientBrush>" }
}

fn open_linear(direction: Direction, box: BoxSize, edit losses: List<Loss>) -> Text {
  line = Line.across(direction.with_slant(:stretched, box, edit losses), box)
  "<LinearGradientBrush StartPoint=\"{write_point(line.start)}\""
    + " EndPoint=\"{write_point(line.end)}\">"
}

// WPF fades no further than its radii, so those are where the ray ends.
fn open_radial(ray: Ray, edit losses: List<Loss>) -> Text {
  (center, radii) = (write_point(ray.center), ray.to_ellipse(edit losses))
  "<RadialGradientBrush Center=\"{center}\" GradientOrigin=\"{center}\""
    + " RadiusX=\"{syntax.decimal(radii.x, 6)}\" RadiusY=\"{syntax.decimal(radii.y, 6)}\">"
}

pub spec fn ends_with_stops(text: [u8], form: Form, stops: [FineStop]) -> Bool {
  match form {
    :linear(_) => text.ends_with(spelled_stops(stops) + "</LinearGradientBrush>")
    :radial(_) => text.ends_with(spelled_stops(stops) + "</RadialGradientBrush>")
  }
}

spec fn spelled_stops(stops: [FineStop]) -> [u8] {
  stops.flat_map(stop => {
    "<GradientStop Color=\""
      + color_text.spelled(stop.color, :xaml)
      + "\" Offset=\""
      + spelled_offset(stop.at)
      + "\"/>"
  })
}

fn write_point(point: Point) -> Text {
  (x, y) = point.shares()
  syntax.decimal(x, 6) + "," + syntax.decimal(y, 6)
}

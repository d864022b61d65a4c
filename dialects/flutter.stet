// Flutter's `LinearGradient` and `RadialGradient`, with a literal for each argument.

import ../gradient/direction { BoxSize, Direction }
import ../gradient/draft { Form }
import ../gradient/line { Line }
import ../gradient/point { Point }
import ../gradient/ray { Radii, Ray }
import ../gradient/spread { Spread }
import ../gradient/stops { FineStop, Mark, Position, place, position, runs_forward, whole }
import ../outcome { Loss, Problem }
import ./color_text
import ./position_text { spelled_offset }
import ./source { Source }
import ./syntax { Fields }

table Alignment | title: Str               | point: Point {
  top_left      | "Alignment.topLeft"      | Point { x: -1.0, y: -1.0 }
  top           | "Alignment.topCenter"    | Point { x: 0.0, y: -1.0 }
  top_right     | "Alignment.topRight"     | Point { x: 1.0, y: -1.0 }
  left          | "Alignment.centerLeft"   | Point { x: -1.0, y: 0.0 }
  center        | "Alignment.center"       | Point { x: 0.0, y: 0.0 }
  right         | "Alignment.centerRight"  | Point { x: 1.0, y: 0.0 }
  bottom_left   | "Alignment.bottomLeft"   | Point { x: -1.0, y: 1.0 }
  bottom        | "Alignment.bottomCenter" | Point { x: 0.0, y: 1.0 }
  bottom_right  | "Alignment.bottomRight"  | Point { x: 1.0, y: 1.0 }
}

pub fn read(text: Str, box: BoxSize, edit losses: List<Loss>) -> Source fails Problem {
  claim if succeeds { result.is_in_order() }

  call = syntax.dart_call(text) else fail :bad_gradient(text)
  if call.name is not "LinearGradient" | "RadialGradient" { fail :unsupported(call.name) }

  var fields = Fields()
  for argument in call.arguments {
    (name, value) = argument.cut(':')
    fields.add(name.trim(), (value else fail :bad_gradient(argument)).trim())
  }

  if call.name == "LinearGradient" {
    read_linear(fields, edit losses)
  } else {
    read_radial(fields, box, edit losses)
  }
}

fn read_linear(fields: Fields, edit losses: List<Loss>) -> Source fails Problem {
  fields.allow_only(["begin", "end", "colors", "stops", "tileMode"])
  line = Line {
    start: read_alignment(fields.get("begin") else Alignment.left.title),
    end: read_alignment(fields.get("end") else Alignment.right.title),
    slant: :anchored,
  }

  (stops, spread) = read_stops(fields, edit losses)
  :between(line, stops, spread)
}

fn read_radial(fields: Fields, box: BoxSize, edit losses: List<Loss>) -> Source fails Problem {
  fields.allow_only(["center", "radius", "colors", "stops", "tileMode"])
  written = fields.get("center") else Alignment.center.title
  center = read_alignment(written) catch :bad_direction(_) { fail :bad_position(written) }
  radii = Radii.of_shorter_side(syntax.radius(fields.get("radius") else "0.5"), box)
  (stops, spread) = read_stops(fields, edit losses)
  :around(Ray(center, radii, :shorter_side, spread != :pad), stops, spread)
}

fn read_stops(fields: Fields, edit losses: List<Loss>) -> (List<FineStop>, Spread) fails Problem {
  colors = fields.get("colors") else fail :too_few_stops
  stops = place(read_marks(colors, fields.get("stops"), edit losses))
  (stops, read_spread(fields.get("tileMode") else "TileMode.clamp"))
}

fn read_alignment(text: Str) -> Point fails Problem {
  if Alignment.all.first_where(named => named.title == text) is some(named) { return named.point }

  call = syntax.dart_call(text) else fail :bad_direction(text)
  if call.name == "Alignment" and call.arguments is [first, second] {
    if (first.to_float(), second.to_float()) is (some(x), some(y)) { return Point { x, y } }
  }

  fail :bad_direction(text)
}

fn read_marks(colors: Str, stops: Str?, edit losses: List<Loss>) -> List<Mark> fails Problem {
  var marks = read_list(colors).map(color => {
    Mark { color: color_text.read(color, :flutter, edit losses), at: none }
  })

  if stops is some(list) {
    positions = read_list(list)
    if positions.size != marks.size { fail :bad_gradient(list) }
    for index, written in positions { marks[index].at = syntax.offset_in_line(written) }
  }

  marks
}

// Reads `[a, b]`, which may begin with `const` and the type of its items.
fn read_list(text: Str) -> List<Str> fails Problem {
  (prefix, rest) = text.cut('[')
  if prefix.trim_prefix("const").trim() is not "" | "<Color>" | "<double>" {
    fail :bad_gradient(text)
  }

  inside = rest?.strip_suffix("]") else fail :bad_gradient(text)
  syntax.without_trailing_comma(syntax.items(inside) else fail :bad_gradient(text))
}

fn read_spread(text: Str) -> Spread fails Problem {
  match text {
    "TileMode.clamp" => :pad
    "TileMode.repeated" => :repeat
    "TileMode.mirror" => :mirror
    else => fail :unsupported(text)
  }
}

pub fn write(form: Form, stops: [FineStop], box: BoxSize, edit losses: List<Loss>) -> Text {
  claim ends_with_stops(result, stops)

  start = match form {
    :linear(direction) => open_linear(direction, box, edit losses)
    :radial(ray) => open_radial(ray, box)
  }

  colors = stops.map(stop => color_text.write(stop.color, :flutter)).join(", ")
  positions = stops.map(stop => position_text.offset(stop.at)).join(", ")
  "{start}, colors: [{colors}], stops: [{positions}])"
}

fn open_linear(direction: Direction, box: BoxSize, edit losses: List<Loss>) -> Text {
  line = Line.across(direction.with_slant(:anchored, box, edit losses), box)
  places = line.places_needed(box)
  (begin, end) = (write_alignment(line.start, places), write_alignment(line.end, places))
  "LinearGradient(begin: {begin}, end: {end}"
}

fn open_radial(ray: Ray, box: BoxSize) -> Text {
  radius = ray.to_circle(box)
  "RadialGradient(center: {write_alignment(ray.center, 6)}, radius: {syntax.decimal(radius, 6)}"
}

pub spec fn ends_with_stops(text: [u8], stops: [FineStop]) -> Bool {
  colors = stops.map(stop => color_text.spelled(stop.color, :flutter)).join(", ")
  offsets = stops.map(stop => spelled_offset(stop.at)).join(", ")
  text.ends_with("colors: [" + colors + "], stops: [" + offsets + "])")
}

fn write_alignment(point: Point, places: Int) -> Text {
  rounded = point.round_to(places)
  if Alignment.all.first_where(named => named.point == rounded) is some(named) {
    return named.title
  }

  "Alignment({syntax.decimal(point.x, places)}, {syntax.decimal(point.y, places)})"
}

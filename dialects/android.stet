// The `<gradient>` of an Android shape drawable. It has a color at each end, perhaps one between
// them, and either an angle that's a multiple of 45 degrees or a circle.

import ../color/color { Color }
import ../gradient/direction { BoxSize, Direction }
import ../gradient/draft { Draft, Form }
import ../gradient/point { Point }
import ../gradient/ray { Radii, Ray }
import ../gradient/stops { FineStop, Position, position, runs_forward, step, whole }
import ../outcome { Loss, Problem }
import ./color_text
import ./position_text { spelled_offset }
import ./source { Source }
import ./syntax { Fields }
import ./tags

// The most stops that a shape can hold.
pub const capacity = 3

pub fn read(text: Str, box: BoxSize, edit losses: List<Loss>) -> Source fails Problem {
  claim if succeeds { result.is_in_order() }

  (gradient, inner) = tags.read(text)
  if gradient.name != "gradient" { fail :unsupported(gradient.name) }
  if inner.first() is some(element) { fail :unsupported(element.name) }

  fields = gradient.attributes
  if fields.get("android:type") is some(kind) and kind.bytes.equals_no_case_ascii("radial") {
    return read_radial(fields, box, edit losses)
  }

  fields.allow_default("android:type", "linear")
  check_settings(fields, [])
  stops = read_stops(fields, is_radial: false, edit losses)
  direction = read_angle(fields.get("android:angle") else "0")
  :across(Draft { form: :linear(direction), stops, is_repeating: false, is_cut_at_rim: false })
}

// Android passes over a radial gradient's angle.
fn read_radial(fields: Fields, box: BoxSize, edit losses: List<Loss>) -> Source fails Problem {
  check_settings(fields, ["android:gradientRadius"])
  center = Point.from_shares(
    read_share(fields.get("android:centerX") else "0.5"),
    read_share(fields.get("android:centerY") else "0.5"),
  )

  // Other units depend on the screen's density, or on a size that the shape declares.
  radius = fields.get("android:gradientRadius") else fail :bad_ray
  percent = syntax.quantity(radius, "%p") else fail :bad_radius(radius)
  ray = Ray(center, Radii.of_shorter_side(percent / 100.0, box), :shorter_side, false)
  :around(ray, read_stops(fields, is_radial: true, edit losses), :pad)
}

// `own` has the attributes that only this type of gradient takes.
fn check_settings(fields: Fields, own: [Str]) fails Problem {
  fields.allow_default("android:useLevel", "false")
  fields.allow_only(
    own + [
      "android:type", "android:useLevel", "android:angle", "android:centerX", "android:centerY",
      "android:startColor", "android:centerColor", "android:endColor",
    ]
  )
}

fn read_stops(fields: Fields, is_radial: Bool, edit losses: List<Loss>) -> List<FineStop>
    fails Problem {
  var stops: List<FineStop> = [
    FineStop { color: read_end(fields.get("android:startColor"), edit losses), at: 0 },
  ]
  if fields.get("android:centerColor") is some(color) {
    stops.push(FineStop {
      color: color_text.read(color, :android, edit losses),
      at: if is_radial { whole / 2 } else { read_center(fields) },
    })
  }

  stops.push(FineStop { color: read_end(fields.get("android:endColor"), edit losses), at: whole })
  stops
}

fn read_end(text: Str?, edit losses: List<Loss>) -> Color fails Problem {
  color_text.read(text else "#00000000", :android, edit losses)
}

// Whatever the angle, Android uses centerX unless that's a half as a 32-bit float, and then
// centerY.
fn read_center(fields: Fields) -> Position fails Problem {
  claim if succeeds { 0 <= result <= whole }

  x = read_fraction(fields.get("android:centerX") else "0.5")
  if F32(F64(x) / F64(whole)) != 0.5 {
    x
  } else {
    read_fraction(fields.get("android:centerY") else "0.5")
  }
}

fn read_fraction(text: Str) -> Position fails Problem {
  if position(read_share(text)) is some(at) and syntax.in_line(at) is some(inside) { return inside }
  fail :bad_position(text)
}

fn read_share(text: Str) -> F64 fails Problem {
  if syntax.quantity(text, "%") is some(percent) { return percent / 100.0 }
  text.to_float() else fail :bad_position(text)
}

// Android counts degrees counterclockwise from the right.
fn read_angle(text: Str) -> Direction fails Problem {
  degrees = text.to_float() else fail :bad_direction(text)
  if degrees.floor_mod(45.0) != 0.0 { fail :bad_direction(text) }
  Direction(90.0 - degrees.floor_mod(360.0), :anchored)
}

pub fn write(draft: Draft, stops: [FineStop], box: BoxSize, edit losses: List<Loss>) -> Text {
  proved require 2 <= stops.size <= capacity
  proved require stops[0].at == 0
    and (draft.form is :radial(_) or stops[stops.size - 1].at == whole)
  proved require not is_off_halfway(draft, stops)
  claim ends_with_stops(result, draft.form, stops)

  match draft.form {
    :linear(direction) => write_linear(direction, stops, box, edit losses)
    :radial(ray) => write_radial(ray, draft.before_rounding(stops[stops.size - 1].at), stops, box)
  }
}

fn write_linear(
  direction: Direction,
  stops: [FineStop],
  box: BoxSize,
  edit losses: List<Loss>,
) -> Text {
  eighth = direction.nearest_eighth(box)
  drawn = Direction(45.0 * F64(eighth), :anchored)
  if direction.is_tied_to_box_by(:anchored) { losses.push_unique(:slant_tied_to_box) }
  if not direction.looks_like(drawn, box) { losses.push_unique(:angle_rounded) }

  angle = (90 - 45 * eighth).floor_mod(360)
  var text = "<gradient android:angle=\"{angle}\"" + color_attribute("start", stops[0])
  if stops is [_, center, _] {
    text.add(color_attribute("center", center))
    text.add(" android:centerX=\"{position_text.offset(center.at)}\"")
  }

  text + color_attribute("end", stops[stops.size - 1]) + "/>"
}

// `end` is where the radius ends on the ray.
fn write_radial(ray: Ray, end: Position, stops: [FineStop], box: BoxSize) -> Text {
  percent = 100.0 * ray.to_circle(box) * F64(end) / F64(whole)
  (x, y) = ray.center.shares()
  var text = "<gradient android:type=\"radial\" android:centerX=\"{syntax.decimal(x, 6)}\""
  text.add(" android:centerY=\"{syntax.decimal(y, 6)}\"")
  text.add(" android:gradientRadius=\"{syntax.decimal(percent, 6)}%p\"")
  text.add(color_attribute("start", stops[0]))
  if stops is [_, middle, _] { text.add(color_attribute("center", middle)) }
  text + color_attribute("end", stops[stops.size - 1]) + "/>"
}

// Whether a circle's middle stop is further from halfway out than both 0.01% of its radius and
// 0.0001% of its ray. One that's on the last stop never counts as halfway.
pub spec fn is_off_halfway(draft: Draft, stops: [FineStop]) -> Bool {
  if draft.form is not :radial(_) or stops.size != 3 { return false }

  (middle, end) = (draft.before_rounding(stops[1].at), draft.before_rounding(stops[2].at))
  twice_off = (2 * middle - end).abs() - 2
  stops[1].at >= stops[2].at or (10_000 * twice_off > 2 * end and 1_000_000 * twice_off > 2 * whole)
}

fn color_attribute(place: Str, stop: FineStop) -> Text {
  " android:{place}Color=\"{color_text.write(stop.color, :android)}\""
}

// The first and the last stop have no position in the text, so they have to be at the ends. A
// circle ends at its last stop, and its middle one has no position either, so that has to be
// halfway out, to 0.01% or a step, and the rounding of the two.
pub spec fn ends_with_stops(text: [u8], form: Form, stops: [FineStop]) -> Bool {
  if stops.size is not 2 | 3 { return false }

  (start, center, end) = (stops[0], stops[1], stops[stops.size - 1])
  middle = if stops.size == 2 {
    "".bytes
  } else if form is :radial(_) {
    spelled_color(" android:centerColor", center)
  } else {
    spelled_color(" android:centerColor", center)
      + " android:centerX=\""
      + spelled_offset(center.at)
      + "\""
  }

  start.at == 0
    and (form is :radial(_) or end.at == whole)
    and (form is :linear(_)
      or stops.size == 2
      or (center.at < end.at
        and 5000 * ((2 * center.at - end.at).abs() - 2 * step) <= max(end.at, 10_000 * step)))
    and text.ends_with(
      spelled_color(" android:startColor", start)
        + middle
        + spelled_color(" android:endColor", end)
        + "/>"
    )
}

spec fn spelled_color(name: [u8], stop: FineStop) -> [u8] {
  name + "=\"" + color_text.spelled(stop.color, :android) + "\""
}

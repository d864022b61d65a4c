// The `<gradient>` of an Android shape drawable. It has a color at each end, perhaps one between
// them, and an angle that's a multiple of 45 degrees.

import ../color/color { Color }
import ../gradient/direction { BoxSize, Direction }
import ../gradient/draft { Draft }
import ../gradient/stops { Position, Stop, position, runs_forward, whole }
import ../outcome { Loss, Problem }
import ./color_text
import ./position_text { spelled_offset }
import ./syntax { Fields }
import ./tags

pub const max_stops = 3

pub fn read(text: Str, edit losses: List<Loss>) -> Draft fails Problem {
  claim if succeeds { runs_forward(result.stops) }

  (gradient, inner) = tags.read(text)
  if gradient.name != "gradient" { fail :unsupported(gradient.name) }
  if inner.first() is some(element) { fail :unsupported(element.name) }

  fields = gradient.attributes
  fields.allow_default("android:type", "linear")
  fields.allow_default("android:useLevel", "false")
  fields.allow_only([
    "android:type", "android:useLevel", "android:angle", "android:centerX", "android:centerY",
    "android:startColor", "android:centerColor", "android:endColor",
  ])

  var stops: List<Stop> = [
    Stop { color: read_end(fields.get("android:startColor"), edit losses), at: 0 },
  ]
  if fields.get("android:centerColor") is some(color) {
    stops.push(Stop {
      color: color_text.read(color, :android, edit losses),
      at: read_center(fields),
    })
  }

  stops.push(Stop { color: read_end(fields.get("android:endColor"), edit losses), at: whole })
  direction = read_angle(fields.get("android:angle") else "0")
  Draft { form: :linear(direction), stops, is_repeating: false }
}

fn read_end(text: Str?, edit losses: List<Loss>) -> Color fails Problem {
  color_text.read(text else "#00000000", :android, edit losses)
}

// Whatever the angle, Android uses centerX unless that's a half as a 32-bit float, and then
// centerY.
fn read_center(fields: Fields) -> Position fails Problem {
  claim if succeeds { 0 <= result <= whole }

  x = read_fraction(fields.get("android:centerX") else "0.5")
  if F32(F64(x) / F64(whole)) != 0.5 {
    x
  } else {
    read_fraction(fields.get("android:centerY") else "0.5")
  }
}

fn read_fraction(text: Str) -> Position fails Problem {
  percent = syntax.quantity(text, "%") else return syntax.offset_in_line(text)
  if position(percent / 100.0) is some(at) and syntax.in_line(at) is some(inside) { return inside }
  fail :bad_position(text)
}

// Android counts degrees counterclockwise from the right.
fn read_angle(text: Str) -> Direction fails Problem {
  degrees = text.to_float() else fail :bad_direction(text)
  if degrees.floor_mod(45.0) != 0.0 { fail :bad_direction(text) }
  Direction(90.0 - degrees.floor_mod(360.0), :anchored)
}

// Adds a stop at each end that lacks one, since a shape's first and last colors can't be moved.
pub fn with_end_stops(stops: [Stop]) -> List<Stop> {
  require not stops.is_empty()

  var padded = copy stops
  if stops[stops.size - 1].at < whole { padded.push(Stop { ..stops[stops.size - 1], at: whole }) }
  if stops[0].at > 0 { padded.insert(0, Stop { ..stops[0], at: 0 }) }
  padded
}

// The stops have to be those from `with_end_stops`.
pub fn write(direction: Direction, stops: [Stop], box: BoxSize, edit losses: List<Loss>) -> Text {
  proved require 2 <= stops.size <= max_stops
  proved require stops[0].at == 0 and stops[stops.size - 1].at == whole
  claim ends_with_stops(result, stops)

  eighth = direction.nearest_eighth(box)
  drawn = Direction(45.0 * F64(eighth), :anchored)
  if direction.is_tied_to_box_by(:anchored) { losses.push_unique(:slant_tied_to_box) }
  if not direction.looks_like(drawn, box) { losses.push_unique(:angle_rounded) }

  angle = (90 - 45 * eighth).floor_mod(360)
  var text = "<gradient android:angle=\"{angle}\"" + color_attribute("start", stops[0])
  if stops is [_, center, _] {
    text.add(color_attribute("center", center))
    text.add(" android:centerX=\"{position_text.offset(center.at)}\"")
  }

  text + color_attribute("end", stops[stops.size - 1]) + "/>"
}

fn color_attribute(place: Str, stop: Stop) -> Text {
  " android:{place}Color=\"{color_text.write(stop.color, :android)}\""
}

// The first and the last stop have no position in the text, so they have to be at the ends.
pub spec fn ends_with_stops(text: [u8], stops: [Stop]) -> Bool {
  if stops.size is not 2 | 3 { return false }

  (start, center, end) = (stops[0], stops[1], stops[stops.size - 1])
  middle = if stops.size == 2 {
    "".bytes
  } else {
    spelled_color(" android:centerColor", center)
      + " android:centerX=\""
      + spelled_offset(center.at)
      + "\""
  }

  start.at == 0
    and end.at == whole
    and text.ends_with(
      spelled_color(" android:startColor", start)
        + middle
        + spelled_color(" android:endColor", end)
        + "/>"
    )
}

spec fn spelled_color(name: [u8], stop: Stop) -> [u8] {
  name + "=\"" + color_text.spelled(stop.color, :android) + "\""
}

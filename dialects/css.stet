// CSS's `linear-gradient` and `radial-gradient`, and their repeating forms.

import ../color/color { Color }
import ../gradient/direction { BoxSize, Direction, square }
import ../gradient/draft { Draft, Form }
import ../gradient/stops {
  FineStop, Mark, Position, nearest_step, place, position, runs_forward, whole,
}
import ../outcome { Loss, Problem }
import ./color_text
import ./css_length { read_share, starts_with_number }
import ./css_shape
import ./dialect { Dialect }
import ./position_text { spelled_percent }
import ./syntax

// The names of the directions from 0 degrees, in steps of 45.
const sides: List<Text> = [
  "top", "top right", "right", "bottom right", "bottom", "bottom left", "left", "top left",
]

pub fn read(text: Str, box: BoxSize?, edit losses: List<Loss>) -> Draft fails Problem {
  claim if succeeds { runs_forward(result.stops) }

  lower = text.lower_ascii()
  call = syntax.call(lower) else fail :bad_gradient(text)
  is_repeating = call.name.starts_with("repeating-")
  match call.name.trim_prefix("repeating-") {
    "linear-gradient" => read_linear(call.arguments, is_repeating, box, edit losses)
    "radial-gradient" => read_radial(call.arguments, is_repeating, box, edit losses)
    else => fail :unsupported(call.name)
  }
}

// What a stop's position is measured against. On a ray, 100% is the horizontal radius.
data Ruler {
  // The size of 100%, if it's known.
  pixels: F64?,
  // How many times that fits into the line or the ray, and where it ends.
  length: F64 = 1.0,
  end: Position = whole,
}

fn read_linear(
  arguments: [Str],
  is_repeating: Bool,
  box: BoxSize?,
  edit losses: List<Loss>,
) -> Draft fails Problem {
  written = read_direction(arguments[0])
  direction = written else Direction(180.0, :fixed)
  ruler = Ruler { pixels: box.map(size => direction.length_in(size)) }
  stops = read_stops(arguments[if written is none { 0 } else { 1 }..], ruler, edit losses)
  Draft { form: :linear(direction), stops, is_repeating, is_cut_at_rim: false }
}

fn read_radial(
  arguments: [Str],
  is_repeating: Bool,
  box: BoxSize?,
  edit losses: List<Loss>,
) -> Draft fails Problem {
  has_shape = css_shape.is_shape(arguments[0])
  ray = css_shape.read(if has_shape { arguments[0] } else { "" }, is_repeating, box, edit losses)
  pixels = box.map(size => ray.radii.x * F64(size.width))
  ruler = Ruler { pixels, length: ray.length, end: ray.rim }
  stops = read_stops(arguments[if has_shape { 1 } else { 0 }..], ruler, edit losses)
  Draft { form: :radial(ray), stops, is_repeating, is_cut_at_rim: false }
}

// Returns none if this argument is a stop.
fn read_direction(text: Str) -> Direction? fails Problem {
  words = text.words().list()

  // This names a color space to blend in, and the other platforms only blend in sRGB.
  if words.has("in") { fail :unsupported(text) }
  if text == "0" { return Direction(0.0, :fixed) }
  if syntax.degrees(text) is some(degrees) { return Direction(degrees, :fixed) }
  if words.first() != "to" { return none }

  names = words[1..]
  index = (sides.find(names.join(" ")) else sides.find(names.reversed().join(" ")))
    else fail :bad_direction(text)
  Direction(45.0 * F64(index), :stretched)
}

fn read_stops(arguments: [Str], ruler: Ruler, edit losses: List<Loss>) -> List<FineStop>
    fails Problem {
  claim if succeeds { runs_forward(result) }

  var marks = List<Mark>(), hints = List<Int>()
  for index, argument in arguments {
    if not is_hint(argument) {
      marks.append(read_stop(argument, ruler, edit losses))
      continue
    }

    if index == 0 or index == arguments.size - 1 or is_hint(arguments[index - 1]) {
      fail :bad_gradient(argument)
    }

    // A hint is placed like a stop. Its real color depends on where its neighbors end up.
    hints.push(marks.size)
    marks.push(Mark { ..marks[marks.size - 1], at: read_position(argument, ruler, edit losses) })
  }

  if edit marks.last() is some(last) { last.at = last.at else ruler.end }
  var stops = place(marks)
  for index in hints {
    stops[index].color =
      hint_color(stops[index - 1], stops[index].at, stops[index + 1], edit losses)
  }

  stops
}

// A hint is a position with no color, which says where a fade is half done.
fn is_hint(argument: Str) -> Bool { starts_with_number(argument) }

fn hint_color(from: FineStop, at: Position, to: FineStop, edit losses: List<Loss>) -> Color {
  (before, after) = (at - from.at, to.at - at)

  // A hint that touches a neighbor makes a hard edge there.
  if nearest_step(before) == 0 or from.color == to.color { return to.color }
  if nearest_step(after) == 0 { return from.color }

  if nearest_step(before - after) != 0 { losses.push_unique(:hint_approximated) }
  Dialect.css.blend.mix(from.color, to.color, 0.5, edit losses)
}

// A color with two positions stands for two stops.
fn read_stop(text: Str, ruler: Ruler, edit losses: List<Loss>) -> List<Mark> fails Problem {
  end = if text.bytes.find(')') is some(at) { at + 1 } else { text.cut_in(spaces).0.size }
  color = color_text.read(text[..end], :css, edit losses)
  positions = text[end..].words().list()
  if positions.is_empty() { return [Mark { color, at: none }] }
  if positions.size > 2 { fail :bad_position(text[end..].trim()) }

  positions.map(written => Mark { color, at: read_position(written, ruler, edit losses) })
}

const spaces = ascii_set_where(byte => byte.is_space())

fn read_position(text: Str, ruler: Ruler, edit losses: List<Loss>) -> Position fails Problem {
  position(read_share(text, ruler.pixels, edit losses) / ruler.length) else fail :bad_position(text)
}

pub fn write(form: Form, stops: [FineStop], box: BoxSize, edit losses: List<Loss>) -> Text {
  claim ends_with_stops(result, stops)

  var text = match form {
    :linear(direction) => "linear-gradient(" + write_direction(direction, box, edit losses)
    :radial(ray) => "radial-gradient(" + css_shape.write(ray, edit losses)
  }

  spec start = text
  for index, stop in stops {
    invariant text == start + spelled_stops(stops[..index])

    text.add(", {color_text.write(stop.color, :css)} {position_text.percent(stop.at)}%")
  }

  text + ")"
}

pub spec fn ends_with_stops(text: [u8], stops: [FineStop]) -> Bool {
  text.ends_with(spelled_stops(stops) + ")")
}

spec fn spelled_stops(stops: [FineStop]) -> [u8] {
  stops.flat_map(
    stop => ", " + color_text.spelled(stop.color, :css) + " " + spelled_percent(stop.at) + "%"
  )
}

fn write_direction(direction: Direction, box: BoxSize, edit losses: List<Loss>) -> Text {
  if not direction.is_slanted() or (direction.is_diagonal() and direction.slant == :stretched) {
    return "to " + sides[direction.nearest_eighth(box)]
  }

  angle = direction.with_slant(:fixed, box, edit losses)
  syntax.decimal(angle.degrees, angle.places_needed(box)) + "deg"
}

// A gradient that runs between two points, as in XAML and Flutter. CSS's runs between two corners.

part proofs/line

import ../color/blend { Blend }
import ../color/color { Color }
import ../outcome { Loss, Problem }
import ./direction { BoxSize, Direction, Slant, horizontal_weight }
import ./draft { Draft }
import ./fit { crop }
import ./knots { from_stops, has_edge, has_run, is_run, to_stops }
import ./resolve { has_seam, shows_edge, stands_apart }
import ./span { Span }
import ./stops { Stop, nearest_step, position, runs_forward, step, whole }

// The box's center is at 0, 0, and its sides are at -1 and 1.
pub data Point { x: F64, y: F64 }

pub fn Point.from_shares(x: F64, y: F64) -> Point { Point { x: 2.0 * x - 1.0, y: 2.0 * y - 1.0 } }

// As shares of the box's width and height, from its top left.
pub fn Point.shares(self) -> (F64, F64) { ((@x + 1.0) / 2.0, (@y + 1.0) / 2.0) }

pub data Line { start: Point, end: Point, slant: Slant }

// What's drawn beyond the ends of a line.
pub type Spread = pad | repeat | mirror

// Returns the line through the center that starts level with one corner and ends level with
// another.
pub fn Line.across(direction: Direction, box: BoxSize) -> Line {
  (x, y) = direction.vector()
  weight = horizontal_weight(direction.slant, box)
  scale = (x.abs() * weight + y.abs()) / (x * x * weight + y * y)
  Line {
    start: Point { x: -x * scale, y: -y * scale },
    end: Point { x: x * scale, y: y * scale },
    slant: direction.slant,
  }
}

// How many decimal places the points of a line from `Line.across` need to still reach the corners.
// In a long, thin box, the whole slant of an anchored line can be less than the sixth place.
pub fn Line.places_needed(self, box: BoxSize) -> Int {
  for places in 6..15 {
    rounded = Line { ..self, start: @start.round_to(places), end: @end.round_to(places) }
    if rounded.span(box) == (Span { start: 0, end: whole }) { return places }
  }

  15  // A float holds no more.
}

pub fn Point.round_to(self, places: Int) -> Point {
  Point { x: @x.round_to(places), y: @y.round_to(places) }
}

// Moves stops that were measured along this line onto the one from corner to corner.
pub fn Line.draft(
  self,
  stops: [Stop],
  spread: Spread,
  blend: Blend,
  box: BoxSize,
  edit losses: List<Loss>,
) -> Draft fails Problem {
  proved require runs_forward(stops)
  claim if stops.size >= 2 and @span(box) is some(span) and span.has_room() { succeeds }
  claim if succeeds {
    runs_forward(result.stops)
      and result.stops.size >= 2
      and result.is_repeating == (spread != :pad)
  }

  claim if succeeds
      and spread != :pad
      and @span(box) is some(span)
      and span.start + step <= span.end {
    result.stops[0].at + step <= result.stops[result.stops.size - 1].at
  }

  claim if succeeds and @span(box) is some(span) {
    every at: Int, before: Color, after: Color {
      if draws_edge(stops, spread, span, at, before, after) {
        shows_edge(result.stops, result.is_repeating, at, before, after)
      }
    }
  }

  if stops.size < 2 { fail :too_few_stops }

  span = @span(box) else fail :bad_line
  direction = Direction.toward(@end.x - @start.x, @end.y - @start.y, @slant)
  if @slant == :anchored and direction.is_slanted() and not @is_on_a_diagonal() {
    losses.push_unique(:slant_tied_to_box)
  }

  laid = lay_out(stops, spread, span, blend, edit losses)
  Draft { form: :linear(direction), stops: laid, is_repeating: spread != :pad }
}

// Lays one period of the stops on the span, which is part of a line or of a ray.
pub fn lay_out(
  stops: [Stop],
  spread: Spread,
  span: Span,
  blend: Blend,
  edit losses: List<Loss>,
) -> List<Stop> fails Problem {
  proved require runs_forward(stops) and stops.size >= 2
  claim if span.has_room() { succeeds }
  claim if succeeds { runs_forward(result) and result.size >= 2 }
  claim if succeeds and spread != :pad and span.start + step <= span.end {
    result[0].at + step <= result[result.size - 1].at
  }

  claim if succeeds {
    every at: Int, before: Color, after: Color {
      if draws_edge(stops, spread, span, at, before, after) {
        shows_edge(result, spread != :pad, at, before, after)
      }
    }
  }

  period = one_period(stops, spread, blend, edit losses)
  laid = span.lay(period)
  prove every at: Int, before: Color, after: Color {
    if draws_edge(stops, spread, span, at, before, after) {
      shows_edge(laid, spread != :pad, at, before, after)
    }
  } by {
    edge_is_shown(stops, spread, span, period, laid, at, before, after)
  }

  laid
}

fn Line.is_on_a_diagonal(self) -> Bool {
  [1.0, -1.0].any(slope => @start.y == slope * @start.x and @end.y == slope * @end.x)
}

// Where this line's ends fall on the one from corner to corner.
pub fn Line.span(self, box: BoxSize) -> Span? {
  x = (@end.x - @start.x) * horizontal_weight(@slant, box)
  y = @end.y - @start.y
  reach = x.abs() + y.abs()
  start = try position(0.5 + (@start.x * x + @start.y * y) / reach / 2.0)
  end = try position(0.5 + (@end.x * x + @end.y * y) / reach / 2.0)

  // Points are written with a few decimal places, so a line that fits the box misses it by a hair.
  if nearest_step(start).abs() <= 10 * step and nearest_step(end - whole).abs() <= 10 * step {
    Span { start: 0, end: whole }
  } else {
    Span { start, end }
  }
}

// The stops that are drawn before the gradient starts again. It's the whole line that repeats, even
// if the stops cover less of it or more.
fn one_period(stops: [Stop], spread: Spread, blend: Blend, edit losses: List<Loss>) -> List<Stop> {
  proved require runs_forward(stops) and stops.size >= 2
  claim is_period_of(result, stops, spread)

  overhangs = stops.any(stop => not 0 <= stop.at <= whole)
  if overhangs { losses.push_unique(:cropped) }
  if spread == :pad and not overhangs { return stops }

  forward = on_the_line(stops, blend, edit losses)
  if spread == :mirror { there_and_back(forward) } else { forward }
}

// Returns the stops from 0 to `whole`, with one at each of those ends.
fn on_the_line(stops: [Stop], blend: Blend, edit losses: List<Loss>) -> List<Stop> {
  proved require runs_forward(stops) and not stops.is_empty()
  claim runs_forward(result) and not result.is_empty()
  claim result[0].at == 0 and result[result.size - 1].at == whole
  claim every stop in result { is_break(stops, stop.at) }
  claim every at in 0..=whole, before: Color, after: Color {
    if has_run(stops, at, before, after) { has_run(result, at, before, after) }
  }

  claim every before: Color, after: Color {
    if has_line_seam(stops, before, after) { has_seam(result, before, after) }
  }

  to_stops(crop(from_stops(stops), blend, edit losses))
}

fn there_and_back(stops: [Stop]) -> List<Stop> {
  proved require runs_forward(stops) and every stop in stops { 0 <= stop.at <= whole }
  claim runs_forward(result) and result.size == 2 * stops.size
  claim every i, stop in stops {
    result[i] == stop
      and result[result.size - 1 - i].color == stop.color
      and result[result.size - 1 - i].at == 2 * whole - stop.at
  }

  claim every stop in result {
    any source in stops { stop.at == source.at or stop.at == 2 * whole - source.at }
  }

  claim every at in 1..whole, before: Color, after: Color {
    if has_run(stops, at, before, after) {
      has_run(result, at, before, after) and has_run(result, 2 * whole - at, after, before)
    }
  }

  stops + stops.reversed().map(stop => Stop { ..stop, at: 2 * whole - stop.at })
}

// Whether a line's stops make the color jump from `before` to `after` at this position in the box.
// An edge that's less than a step from another stop or an end is left out, since the two may
// round to the same place.
pub spec fn draws_edge(
  stops: [Stop],
  spread: Spread,
  span: Span,
  at: Int,
  before: Color,
  after: Color,
) -> Bool {
  any source in 0..=whole, count: Int {
    stands_alone(stops, span, source)
      and is_edge_from(stops, spread, span, source, count, at, before, after)
  }
}

// Whether this edge comes from `source` on the line, `count` periods along.
spec fn is_edge_from(
  stops: [Stop],
  spread: Spread,
  span: Span,
  source: Int,
  count: Int,
  at: Int,
  before: Color,
  after: Color,
) -> Bool {
  length = span.end - span.start
  if spread == :pad {
    return at == span.landing(source) and has_edge(stops, source, before, after)
  }

  if spread == :repeat and source == 0 {
    return at == span.start + count * length
      and has_line_seam(stops, before, after)
      and stands_alone(stops, span, whole)
  }

  shift = count * if spread == :mirror { 2 * length } else { length }
  is_forward = at == span.landing(source) + shift and has_edge(stops, source, before, after)
  is_reflected =
    at == span.landing(2 * whole - source) + shift and has_edge(stops, source, after, before)
  0 < source < whole and (is_forward or (spread == :mirror and is_reflected))
}

spec fn stands_alone(stops: [Stop], span: Span, at: Int) -> Bool {
  every other in 0..=whole {
    if is_break(stops, other) { span.keeps_apart(other, at) }
  }
}

// Whether this is one of the line's ends, or a stop between them.
spec fn is_break(stops: [Stop], at: Int) -> Bool {
  at == 0 or at == whole or (0 < at < whole and any stop in stops { stop.at == at })
}

// Whether the line ends in `before` and starts in another color, `after`. That leaves out a fade
// that's cut at an end, since the color there isn't a stop's.
spec fn has_line_seam(stops: [Stop], before: Color, after: Color) -> Bool {
  if stops.size == 0 or before == after { return false }

  (first, last) = (stops[0], stops[stops.size - 1])
  ((last.at < whole and last.color == before)
      or any outer: Color { has_run(stops, whole, before, outer) })
    and ((first.at > 0 and first.color == after)
      or any outer: Color { has_run(stops, 0, outer, after) })
}

// The rule above isn't empty. On a line that fits the box it covers every edge, where it's written,
// if the stops are written to no more than six places.
pub proof fn draws_every_edge_in_place(
  stops: [Stop],
  spread: Spread,
  at: Int,
  before: Color,
  after: Color,
) {
  require 0 < at < whole, has_edge(stops, at, before, after)
  require every stop in stops { stop.at % step == 0 }
  claim draws_edge(stops, spread, Span { start: 0, end: whole }, at, before, after)
}

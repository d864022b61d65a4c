// A gradient that runs between two points, as in XAML and Flutter. CSS's runs between two corners.

import ../color/blend { Blend }
import ../color/color { Color }
import ../outcome { Loss, Problem }
import ./direction { BoxSize, Direction, Slant, horizontal_weight }
import ./draft { Draft }
import ./point { Point }
import ./resolve { shows_edge }
import ./span { Span }
import ./spread { Spread, draws_edge, lay_out }
import ./stops { FineStop, nearest_step, position, runs_forward, step, whole }

pub data Line { start: Point, end: Point, slant: Slant }

// Returns the line through the center that starts level with one corner and ends level with
// another.
pub fn Line.across(direction: Direction, box: BoxSize) -> Line {
  (x, y) = direction.vector()
  weight = horizontal_weight(direction.slant, box)
  scale = (x.abs() * weight + y.abs()) / (x * x * weight + y * y)
  Line {
    start: Point { x: -x * scale, y: -y * scale },
    end: Point { x: x * scale, y: y * scale },
    slant: direction.slant,
  }
}

// How many decimal places the points of a line from `Line.across` need to still reach the corners.
// In a long, thin box, the whole slant of an anchored line can be less than the sixth place.
pub fn Line.places_needed(self, box: BoxSize) -> Int {
  for places in 6..15 {
    rounded = Line { ..self, start: @start.round_to(places), end: @end.round_to(places) }
    if rounded.span(box) == (Span { start: 0, end: whole }) { return places }
  }

  15  // A float holds no more.
}

// Moves stops that were measured along this line onto the one from corner to corner.
pub fn Line.draft(
  self,
  stops: [FineStop],
  spread: Spread,
  blend: Blend,
  box: BoxSize,
  edit losses: List<Loss>,
) -> Draft fails Problem {
  proved require runs_forward(stops)
  claim if stops.size >= 2 and @span(box) is some(span) and span.has_room() { succeeds }
  claim if succeeds {
    runs_forward(result.stops)
      and result.stops.size >= 2
      and result.is_repeating == (spread != :pad)
  }

  claim if succeeds
      and spread != :pad
      and @span(box) is some(span)
      and span.start + step <= span.end {
    result.stops[0].at + step <= result.stops[result.stops.size - 1].at
  }

  claim if succeeds and @span(box) is some(span) {
    every at: Int, before: Color, after: Color {
      if draws_edge(stops, spread, span, at, before, after) {
        shows_edge(result.stops, result.is_repeating, at, before, after)
      }
    }
  }

  if stops.size < 2 { fail :too_few_stops }

  span = @span(box) else fail :bad_line
  direction = Direction.toward(@end.x - @start.x, @end.y - @start.y, @slant)
  if @slant == :anchored and direction.is_slanted() and not @is_on_a_diagonal() {
    losses.push_unique(:slant_tied_to_box)
  }

  laid = lay_out(stops, spread, span, blend, edit losses)
  Draft {
    form: :linear(direction),
    stops: laid,
    is_repeating: spread != :pad,
    is_cut_at_rim: false,
  }
}

fn Line.is_on_a_diagonal(self) -> Bool {
  [1.0, -1.0].any(slope => @start.y == slope * @start.x and @end.y == slope * @end.x)
}

// Where this line's ends fall on the one from corner to corner.
pub fn Line.span(self, box: BoxSize) -> Span? {
  x = (@end.x - @start.x) * horizontal_weight(@slant, box)
  y = @end.y - @start.y
  reach = x.abs() + y.abs()
  start = try position(0.5 + (@start.x * x + @start.y * y) / reach / 2.0)
  end = try position(0.5 + (@end.x * x + @end.y * y) / reach / 2.0)

  // Points are written with a few decimal places, so a line that fits the box misses it by a hair.
  if nearest_step(start).abs() <= 10 * step and nearest_step(end - whole).abs() <= 10 * step {
    Span { start: 0, end: whole }
  } else {
    Span { start, end }
  }
}

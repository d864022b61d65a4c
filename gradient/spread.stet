// Lays out stops that were measured along a gradient's own line, which may be shorter or longer
// than the box needs. That line runs between two points, or from a center out to a radius.

part proofs/spread

import ../color/blend { Blend }
import ../color/color { Color }
import ../outcome { Loss, Problem }
import ./fit { crop }
import ./knots { from_stops, has_edge, has_run, is_run, to_stops }
import ./resolve { has_seam, shows_edge, stands_apart }
import ./span { Span }
import ./stops { FineStop, runs_forward, step, whole }

// What's drawn beyond the ends of the line.
pub type Spread = pad | repeat | mirror

// Lays one period of the stops on the span, which is part of a line or of a ray.
pub fn lay_out(
  stops: [FineStop],
  spread: Spread,
  span: Span,
  blend: Blend,
  edit losses: List<Loss>,
) -> List<FineStop> fails Problem {
  proved require runs_forward(stops) and stops.size >= 2
  claim if span.has_room() { succeeds }
  claim if succeeds { runs_forward(result) and result.size >= 2 }
  claim if succeeds and spread != :pad and span.start + step <= span.end {
    result[0].at + step <= result[result.size - 1].at
  }

  claim if succeeds {
    every at: Int, before: Color, after: Color {
      if draws_edge(stops, spread, span, at, before, after) {
        shows_edge(result, spread != :pad, at, before, after)
      }
    }
  }

  period = one_period(stops, spread, blend, edit losses)
  laid = span.lay(period)
  prove every at: Int, before: Color, after: Color {
    if draws_edge(stops, spread, span, at, before, after) {
      shows_edge(laid, spread != :pad, at, before, after)
    }
  } by {
    edge_is_shown(stops, spread, span, period, laid, at, before, after)
  }

  laid
}

// The stops that are drawn before the gradient starts again. It's the whole line that repeats, even
// if the stops cover less of it or more.
fn one_period(
  stops: [FineStop],
  spread: Spread,
  blend: Blend,
  edit losses: List<Loss>,
) -> List<FineStop> {
  proved require runs_forward(stops) and stops.size >= 2
  claim is_period_of(result, stops, spread)

  overhangs = stops.any(stop => not 0 <= stop.at <= whole)
  if overhangs { losses.push_unique(:cropped) }
  if spread == :pad and not overhangs { return stops }

  forward = on_the_line(stops, blend, edit losses)
  if spread == :mirror { there_and_back(forward) } else { forward }
}

// Returns the stops from 0 to `whole`, with one at each of those ends.
fn on_the_line(stops: [FineStop], blend: Blend, edit losses: List<Loss>) -> List<FineStop> {
  proved require runs_forward(stops) and not stops.is_empty()
  claim runs_forward(result) and not result.is_empty()
  claim result[0].at == 0 and result[result.size - 1].at == whole
  claim every stop in result { is_break(stops, stop.at) }
  claim every at in 0..=whole, before: Color, after: Color {
    if has_run(stops, at, before, after) { has_run(result, at, before, after) }
  }

  claim every before: Color, after: Color {
    if has_line_seam(stops, before, after) { has_seam(result, before, after) }
  }

  to_stops(crop(from_stops(stops), blend, edit losses))
}

fn there_and_back(stops: [FineStop]) -> List<FineStop> {
  proved require runs_forward(stops) and every stop in stops { 0 <= stop.at <= whole }
  claim runs_forward(result) and result.size == 2 * stops.size
  claim every i, stop in stops {
    result[i] == stop
      and result[result.size - 1 - i].color == stop.color
      and result[result.size - 1 - i].at == 2 * whole - stop.at
  }

  claim every stop in result {
    any source in stops { stop.at == source.at or stop.at == 2 * whole - source.at }
  }

  claim every at in 1..whole, before: Color, after: Color {
    if has_run(stops, at, before, after) {
      has_run(result, at, before, after) and has_run(result, 2 * whole - at, after, before)
    }
  }

  stops + stops.reversed().map(stop => FineStop { ..stop, at: 2 * whole - stop.at })
}

// Whether a line's stops make the color jump from `before` to `after` at this position in the box.
// An edge that's less than a step from another stop or an end is left out, since the two may
// round to the same place.
pub spec fn draws_edge(
  stops: [FineStop],
  spread: Spread,
  span: Span,
  at: Int,
  before: Color,
  after: Color,
) -> Bool {
  any source in 0..=whole, count: Int {
    stands_alone(stops, span, source)
      and is_edge_from(stops, spread, span, source, count, at, before, after)
  }
}

// Whether this edge comes from `source` on the line, `count` periods along.
spec fn is_edge_from(
  stops: [FineStop],
  spread: Spread,
  span: Span,
  source: Int,
  count: Int,
  at: Int,
  before: Color,
  after: Color,
) -> Bool {
  length = span.end - span.start
  if spread == :pad {
    return at == span.landing(source) and has_edge(stops, source, before, after)
  }

  if spread == :repeat and source == 0 {
    return at == span.start + count * length
      and has_line_seam(stops, before, after)
      and stands_alone(stops, span, whole)
  }

  shift = count * if spread == :mirror { 2 * length } else { length }
  is_forward = at == span.landing(source) + shift and has_edge(stops, source, before, after)
  is_reflected =
    at == span.landing(2 * whole - source) + shift and has_edge(stops, source, after, before)
  0 < source < whole and (is_forward or (spread == :mirror and is_reflected))
}

spec fn stands_alone(stops: [FineStop], span: Span, at: Int) -> Bool {
  every other in 0..=whole {
    if is_break(stops, other) { span.keeps_apart(other, at) }
  }
}

// Whether this is one of the line's ends, or a stop between them.
spec fn is_break(stops: [FineStop], at: Int) -> Bool {
  at == 0 or at == whole or (0 < at < whole and any stop in stops { stop.at == at })
}

// Whether the line ends in `before` and starts in another color, `after`. That leaves out a fade
// that's cut at an end, since the color there isn't a stop's.
spec fn has_line_seam(stops: [FineStop], before: Color, after: Color) -> Bool {
  if stops.size == 0 or before == after { return false }

  (first, last) = (stops[0], stops[stops.size - 1])
  ((last.at < whole and last.color == before)
      or any outer: Color { has_run(stops, whole, before, outer) })
    and ((first.at > 0 and first.color == after)
      or any outer: Color { has_run(stops, 0, outer, after) })
}

// The rule above isn't empty. On a line that fits the box it covers every edge, where it's written,
// if the stops are written to no more than six places.
pub proof fn draws_every_edge_in_place(
  stops: [FineStop],
  spread: Spread,
  at: Int,
  before: Color,
  after: Color,
) {
  require 0 < at < whole, has_edge(stops, at, before, after)
  require every stop in stops { stop.at % step == 0 }
  claim draws_edge(stops, spread, Span { start: 0, end: whole }, at, before, after)
}

// Turns the stops that were read into those that any platform can draw.

part proofs/resolve

import ../color/blend { Blend }
import ../color/color { Color }
import ../outcome { Loss, Problem }
import ./fit { crop, simplify }
import ./knots {
  Knot, from_stops, has_colors, has_edge, has_knot, has_run, is_run, rises, rounds_to_run, to_stops,
}
import ./rounding { is_alone, round_knots }
import ./stops { FineStop, is_resolved, nearest_step, runs_forward, step, whole }
import ./unroll { repeats_at, unroll }

// Returns stops from 0 to `whole` that look the same without repeating.
pub fn resolve(
  stops: [FineStop],
  is_repeating: Bool,
  blend: Blend,
  edit losses: List<Loss>,
) -> List<FineStop> fails Problem {
  proved require runs_forward(stops)
  claim fails
    == (stops.size < 2 or (is_repeating and stops[stops.size - 1].at < stops[0].at + step))
  claim if succeeds { is_resolved(result) }

  claim if succeeds {
    every at in 1..whole, before: Color, after: Color {
      if shows_edge(stops, is_repeating, at, before, after) and 0 < nearest_step(at) < whole {
        has_edge(result, nearest_step(at), before, after)
      }
    }
  }

  // Without repeats, that goes for stops that merge too, however close they are to others.
  claim if succeeds and not is_repeating {
    every at in 1..whole, before: Color, after: Color {
      if rounds_to_run(stops, at, before, after) { has_colors(result, at, before, after) }
    }
  }

  if stops.size < 2 { fail :too_few_stops }

  var knots = from_stops(stops)
  if is_repeating {
    // CSS says to draw the average color, but browsers differ, so there's nothing to copy.
    if stops[stops.size - 1].at - stops[0].at < step { fail :empty_repeat }
    prove every at: Int, before: Color, after: Color {
      if shows_edge(stops, true, at, before, after) {
        before != after and repeats_at(knots, at, before, after)
      }
    } by {
      edge_repeats(stops, knots, at, before, after)
    }

    knots = unroll(knots)
    losses.push_unique(:unrolled)
  } else if stops.any(stop => not 0 <= nearest_step(stop.at) <= whole) {
    losses.push_unique(:cropped)
  }

  prove every at in 1..whole, before: Color, after: Color {
    if shows_edge(stops, is_repeating, at, before, after) {
      before != after and has_knot(knots, at, before, after) and is_alone(knots, at)
    }
  }

  stops_in_box(round_knots(knots), blend, edit losses)
}

fn stops_in_box(knots: [Knot], blend: Blend, edit losses: List<Loss>) -> List<FineStop> {
  proved require rises(knots) and every knot in knots { knot.at % step == 0 }
  claim is_resolved(result)
  claim every at in 1..whole, before: Color, after: Color {
    if before != after and has_knot(knots, at, before, after) {
      has_edge(result, at, before, after)
    }
  }

  claim every at in 1..whole, before: Color, after: Color {
    if has_knot(knots, at, before, after) { has_colors(result, at, before, after) }
  }

  to_stops(simplify(crop(knots, blend, edit losses)))
}

// Whether the gradient jumps from `before` to `after` here. A repeating one shows each of its inner
// edges in every repeat, and also jumps where one repeat meets the next. An edge that's less than
// a step from another stop is left out, since the two may round to the same place.
pub spec fn shows_edge(
  stops: [FineStop],
  is_repeating: Bool,
  at: Int,
  before: Color,
  after: Color,
) -> Bool {
  if not is_repeating or stops.size == 0 {
    return has_edge(stops, at, before, after) and stands_apart(stops, at)
  }

  start = stops[0].at
  end = stops[stops.size - 1].at
  any source in start..end, count: Int {
    at == source + count * (end - start)
      and stands_apart(stops, source)
      and if source == start {
        has_seam(stops, before, after) and stands_apart(stops, end)
      } else {
        has_edge(stops, source, before, after)
      }
  }
}

pub spec fn stands_apart(stops: [FineStop], at: Int) -> Bool {
  every stop in stops { stop.at == at or (stop.at - at).abs() >= step }
}

pub spec fn has_seam(stops: [FineStop], before: Color, after: Color) -> Bool {
  before != after
    and (any i in 0..stops.size {
      is_run(stops, i, stops.size - 1) and stops[i].color == before
    })
    and (any i in 0..stops.size { is_run(stops, 0, i) and stops[i].color == after })
}

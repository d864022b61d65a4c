// A gradient as one knot for each position, which holds the colors on both sides of it. A hard edge
// is then a single value, so cropping or repeating a gradient can't pull its two stops apart.

import ../color/color { Color }
import ./stops { FineStop, nearest_step, runs_forward }

// It's a hard edge if the two colors differ.
pub data Knot { at: Int, before: Color, after: Color }

pub spec fn rises(knots: [Knot]) -> Bool {
  every i in 0..knots.size, j in i + 1..knots.size { knots[i].at < knots[j].at }
}

// Whether the color jumps from `before` to `after` at this position.
pub spec fn has_edge(stops: [FineStop], at: Int, before: Color, after: Color) -> Bool {
  before != after and has_run(stops, at, before, after)
}

// Whether there are stops at this position, which begin with `before` and end with `after`.
pub spec fn has_run(stops: [FineStop], at: Int, before: Color, after: Color) -> Bool {
  any first in 0..stops.size, last in first..stops.size {
    is_run(stops, first, last)
      and stops[first].at == at
      and stops[first].color == before
      and stops[last].color == after
  }
}

// Whether these are the first and the last of the stops at one position.
pub spec fn is_run(stops: [FineStop], first: Int, last: Int) -> Bool {
  0 <= first <= last < stops.size
    and stops[first].at == stops[last].at
    and (first == 0 or stops[first - 1].at < stops[first].at)
    and (last == stops.size - 1 or stops[last].at < stops[last + 1].at)
}

// Whether some stops round to this step, and begin with `before` and end with `after`.
pub spec fn rounds_to_run(stops: [FineStop], at: Int, before: Color, after: Color) -> Bool {
  any first in 0..stops.size, last in first..stops.size {
    nearest_step(stops[first].at) == at
      and nearest_step(stops[last].at) == at
      and (first == 0 or nearest_step(stops[first - 1].at) < at)
      and (last == stops.size - 1 or at < nearest_step(stops[last + 1].at))
      and stops[first].color == before
      and stops[last].color == after
  }
}

// The same for knots.
pub spec fn rounds_to_knot(knots: [Knot], at: Int, before: Color, after: Color) -> Bool {
  any first in knots, last in knots {
    nearest_step(first.at) == at
      and nearest_step(last.at) == at
      and first.before == before
      and last.after == after
      and every knot in knots {
        if nearest_step(knot.at) == at { first.at <= knot.at <= last.at }
      }
  }
}

// Whether the color is `before` just up to this position and `after` just past it. Within a stretch
// of one color, that takes no stop.
pub spec fn has_colors(stops: [FineStop], at: Int, before: Color, after: Color) -> Bool {
  has_run(stops, at, before, after) or (before == after and stops_pass_over(stops, at, before))
}

// Whether no stop is at this position, and the nearest on each side has this color.
pub spec fn stops_pass_over(stops: [FineStop], at: Int, color: Color) -> Bool {
  every i, stop in stops {
    stop.at != at
      and (if stop.at < at and (i == stops.size - 1 or at < stops[i + 1].at) {
        stop.color == color
      })
      and (if at < stop.at and (i == 0 or stops[i - 1].at < at) { stop.color == color })
  }
}

// The same for knots.
pub spec fn knots_pass_over(knots: [Knot], at: Int, color: Color) -> Bool {
  every i, knot in knots {
    knot.at != at
      and (if knot.at < at and (i == knots.size - 1 or at < knots[i + 1].at) {
        knot.after == color
      })
      and (if at < knot.at and (i == 0 or knots[i - 1].at < at) { knot.before == color })
  }
}

pub spec fn has_knot(knots: [Knot], at: Int, before: Color, after: Color) -> Bool {
  any knot in knots {
    knot.at == at and knot.before == before and knot.after == after
  }
}

// Where three or more stops share a position, only the first and the last can be seen.
pub fn from_stops(stops: [FineStop]) -> List<Knot> {
  proved require runs_forward(stops)
  claim rises(result)
  claim every first in 0..stops.size, last in first..stops.size {
    if is_run(stops, first, last) {
      has_knot(result, stops[first].at, stops[first].color, stops[last].color)
    }
  }

  claim every knot in result {
    any stop in stops { stop.at == knot.at }
  }

  claim every at: Int, before: Color, after: Color {
    if rounds_to_run(stops, at, before, after) { rounds_to_knot(result, at, before, after) }
  }

  claim result.first()?.at == stops.first()?.at and result.last()?.at == stops.last()?.at
  claim result.first()?.before == stops.first()?.color
    and result.last()?.after == stops.last()?.color

  var knots = List<Knot>(), first = 0
  for index, stop in stops {
    invariant first == index or (index < stops.size and stops[first].at == stops[index].at)

    invariant every i in 0..first {
      if i == 0 or stops[i - 1].at < stops[i].at {
        any knot in knots { knot.at == stops[i].at and knot.before == stops[i].color }
      }
    }

    invariant every i in 0..first {
      if i == stops.size - 1 or stops[i].at < stops[i + 1].at {
        any knot in knots { knot.at == stops[i].at and knot.after == stops[i].color }
      }
    }

    if index + 1 < stops.size and stops[index + 1].at == stop.at { continue }
    knots.push(Knot { at: stop.at, before: stops[first].color, after: stop.color })
    first = index + 1
  }

  knots
}

pub fn to_stops(knots: [Knot]) -> List<FineStop> {
  proved require rises(knots)
  claim runs_forward(result) and result.size >= knots.size
  claim every knot in knots { has_run(result, knot.at, knot.before, knot.after) }
  claim every stop in result {
    any knot in knots { knot.at == stop.at }
  }

  claim every at: Int, color: Color {
    if knots_pass_over(knots, at, color) { stops_pass_over(result, at, color) }
  }

  var stops = List<FineStop>()
  for knot in knots {
    stops.push(FineStop { color: knot.before, at: knot.at })
    if knot.after != knot.before { stops.push(FineStop { color: knot.after, at: knot.at }) }
  }

  stops
}

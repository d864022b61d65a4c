// Decides whether a target has room for a gradient.

import ../color/color { Color }
import ../gradient/knots { has_edge }
import ../gradient/stops { Stop, runs_forward, whole }
import ../outcome { Problem }
import ./android
import ./dialect { Dialect }

// No gradient has fewer than two stops.
pub type StopLimit = Int where it >= 2

// Returns the stops to write. None is ever left out to meet the limit.
pub fn stops_for(stops: [Stop], dialect: Dialect, max_stops: StopLimit?) -> List<Stop>
    fails Problem {
  require not stops.is_empty()
  proved require runs_forward(stops)
  claim fails == is_over_limit(stops, dialect, max_stops)
  claim if succeeds {
    result.size == needed_by(stops, dialect) and runs_forward(result)
  }

  claim if succeeds { result == written_for(stops, dialect) }
  claim if succeeds {
    every stop in stops { result.has(stop) }
  }

  claim if succeeds {
    every at in 1..whole, before: Color, after: Color {
      if has_edge(stops, at, before, after) { has_edge(result, at, before, after) }
    }
  }

  needed = if dialect == :android { android.with_end_stops(stops) } else { copy stops }
  limit = if dialect == :android {
    min(max_stops else android.max_stops, android.max_stops)
  } else {
    max_stops
  }

  if limit is some(allowed) and needed.size > allowed { fail :too_many_stops(needed.size, allowed) }
  needed
}

pub spec fn is_over_limit(stops: [Stop], dialect: Dialect, max_stops: StopLimit?) -> Bool {
  needed = needed_by(stops, dialect)
  (dialect == :android and needed > 3) or (max_stops is some(allowed) and needed > allowed)
}

// The stops themselves, and on Android a copy of the first or the last at an end that has none.
pub spec fn written_for(stops: [Stop], dialect: Dialect) -> [Stop] {
  if dialect != :android or stops.size == 0 { return stops }

  (first, last) = (stops[0], stops[stops.size - 1])
  padded = if first.at > 0 { [Stop { color: first.color, at: 0 }] + stops } else { stops }
  if last.at < whole { padded + [Stop { color: last.color, at: whole }] } else { padded }
}

pub spec fn needed_by(stops: [Stop], dialect: Dialect) -> Int {
  if dialect != :android or stops.size == 0 { return stops.size }
  stops.size
    + (if stops[0].at > 0 { 1 } else { 0 })
    + (if stops[stops.size - 1].at < whole { 1 } else { 0 })
}

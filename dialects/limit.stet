// Decides whether a target has room for a gradient, and can draw its shape.

import ../color/color { Color, looks_alike }
import ../gradient/direction { BoxSize }
import ../gradient/draft { Form }
import ../gradient/knots { has_colors, has_edge }
import ../gradient/stops { Stop, is_resolved, runs_forward, whole }
import ../outcome { Problem }
import ./android
import ./dialect { Dialect }

// No gradient has fewer than two stops.
pub type StopLimit = Int where it >= 2

// Flutter and Android draw only circles. A glow survives that, but an ellipse's rings would move.
pub fn check_shape(form: Form, stops: [Stop], dialect: Dialect, box: BoxSize) fails Problem {
  proved require runs_forward(stops)
  claim fails == would_move_rings(form, stops, dialect, box)
  claim if succeeds and form is :radial(ray) and dialect == :flutter {
    every at in 1..whole, before: Color, after: Color {
      if has_edge(stops, at, before, after) and not looks_alike(before, after) {
        ray.is_circle(box)
      }
    }
  }

  :radial(ray) = form else return
  if dialect is :css | :xaml or ray.is_circle(box) { return }
  if ray.is_repeating
      or (stops.size - 1).any_below(index => is_edge(stops[index], stops[index + 1])) {
    fail :ellipse_with_rings
  }
}

fn is_edge(from: Stop, to: Stop) -> Bool {
  from.at == to.at and not from.color.looks_like(to.color)
}

pub spec fn would_move_rings(form: Form, stops: [Stop], dialect: Dialect, box: BoxSize) -> Bool {
  form is :radial(ray)
    and dialect is :android | :flutter
    and not ray.is_circle(box)
    and (ray.is_repeating or any i in 1..stops.size {
      stops[i - 1].at == stops[i].at and not looks_alike(stops[i - 1].color, stops[i].color)
    })
}

// Whether Android can be given these stops as they're spelled.
pub fn fits_android(form: Form, stops: [Stop], max_stops: StopLimit?) -> Bool {
  require not stops.is_empty()
  claim result == not misfits(form, stops, :android, max_stops)

  limit = android_limit(max_stops)
  if stops.size > limit { return false }

  padded = android.with_end_stops(form, stops)
  padded.size <= limit and android.can_place(form, padded)
}

fn android_limit(max_stops: StopLimit?) -> Int {
  min(max_stops else android.max_stops, android.max_stops)
}

// Whether the target has no room for these stops, or would draw one in the wrong place.
pub spec fn misfits(form: Form, stops: [Stop], dialect: Dialect, max_stops: StopLimit?) -> Bool {
  is_over_limit(form, stops, dialect, max_stops)
    or (dialect == :android and android.is_off_halfway(form, written_for(form, stops, dialect)))
}

// Returns the stops to write. None is ever left out to meet the limit.
pub fn stops_for(
  form: Form,
  take stops: List<Stop>,
  dialect: Dialect,
  max_stops: StopLimit?,
) -> List<Stop> fails Problem {
  require not stops.is_empty()
  proved require runs_forward(stops)
  claim fails == is_over_limit(form, stops, dialect, max_stops)
  claim if succeeds {
    result.size == needed_by(form, stops, dialect) and runs_forward(result)
  }

  claim if succeeds { result == written_for(form, stops, dialect) }
  claim if succeeds {
    every stop in stops { result.has(stop) }
  }

  claim if succeeds {
    every at in 1..whole, before: Color, after: Color {
      if has_edge(stops, at, before, after) { has_edge(result, at, before, after) }
    }
  }

  claim if succeeds {
    every at in 1..whole, before: Color, after: Color {
      if has_colors(stops, at, before, after) { has_colors(result, at, before, after) }
    }
  }

  needed = if dialect == :android { android.with_end_stops(form, stops) } else { stops }
  limit = if dialect == :android { android_limit(max_stops) } else { max_stops }
  if limit is some(allowed) and needed.size > allowed { fail :too_many_stops(needed.size, allowed) }
  needed
}

spec fn is_over_limit(form: Form, stops: [Stop], dialect: Dialect, max_stops: StopLimit?) -> Bool {
  needed = needed_by(form, stops, dialect)
  (dialect == :android and needed > 3) or (max_stops is some(allowed) and needed > allowed)
}

// The stops themselves, and on Android a copy of the first or the last at an end that has none.
// A circle ends at its last stop.
pub spec fn written_for(form: Form, stops: [Stop], dialect: Dialect) -> [Stop] {
  claim if is_resolved(stops) { is_resolved(result) }
  claim if runs_forward(stops) {
    every at in 1..whole, before: Color, after: Color {
      (if has_edge(stops, at, before, after) { has_edge(result, at, before, after) })
        and (if has_colors(stops, at, before, after) { has_colors(result, at, before, after) })
    }
  }

  if dialect != :android or stops.size == 0 { return stops }

  (first, last) = (stops[0], stops[stops.size - 1])
  padded = if first.at > 0 { [Stop { color: first.color, at: 0 }] + stops } else { stops }
  if form is :linear(_) and last.at < whole {
    padded + [Stop { color: last.color, at: whole }]
  } else {
    padded
  }
}

pub spec fn needed_by(form: Form, stops: [Stop], dialect: Dialect) -> Int {
  if dialect != :android or stops.size == 0 { return stops.size }
  stops.size
    + (if stops[0].at > 0 { 1 } else { 0 })
    + (if form is :linear(_) and stops[stops.size - 1].at < whole { 1 } else { 0 })
}

// Decides what a target is given to write, and why it may refuse. The dialects' writers only spell
// what they get from here, and can't fail.

import ../color/blend { Blend }
import ../color/color { Color, looks_alike }
import ../gradient/direction { BoxSize }
import ../gradient/draft { Draft, Form }
import ../gradient/joining { is_joining_of, join }
import ../gradient/knots { has_colors, has_edge }
import ../gradient/mending { depends_on_blend, has_tinted_fade, is_mending_of, mend }
import ../gradient/ray { note_tie }
import ../gradient/stops { FineStop, Position, is_resolved, runs_forward, step, whole }
import ../outcome { Loss, Problem }
import ./android
import ./dialect { Dialect }

// No gradient has fewer than two stops.
pub type StopLimit = Int where it >= 2

// The limit is the caller's. Android also has its own.
pub data Target { dialect: Dialect, max_stops: StopLimit? }

// Returns the stops to write, and notes what the target can't show of them. None that shows is ever
// left out to make room. `blend` is the source's.
pub fn Target.stops_for(
  self,
  draft: Draft,
  resolved: [FineStop],
  blend: Blend,
  box: BoxSize,
  edit losses: List<Loss>,
) -> List<FineStop> fails Problem {
  proved require is_resolved(resolved)
  claim fails == @refuses(draft, resolved, @respell(draft, resolved, blend).stops, box)
  claim if succeeds {
    result == written_for(draft.form, @respell(draft, resolved, blend).stops, @dialect)
  }

  @check_shape(draft, resolved, box)
  Respelled { stops, is_joined } = @respell(draft, resolved, blend)
  if @misfit(draft, stops) is some(problem) {
    is_cut = problem == :not_halfway and draft.is_fade_cut_at(stops[stops.size - 1].at)
    fail if is_cut { Problem.not_halfway_to_cut } else { problem }
  }

  // Tint is judged after mending, and before joining, which only Android does.
  fades = if @dialect == :android { resolved } else { stops[..] }
  if @dialect.blend != blend and depends_on_blend(fades) { losses.push_unique(:blend_differs) }

  if @draws_only_circles() and draft.form is :radial(ray) {
    if not ray.is_circle(box) { losses.push_unique(:ellipse_made_circle) }

    // Once transparent stops are joined, any spelling of the last color will do.
    last = resolved[resolved.size - 1].color
    is_tied = ray.sizing != :shorter_side
      or draft.goes_on_past_end(color => color == last or (is_joined and color.looks_like(last)))
    if is_tied { note_tie(edit losses) }
  }

  @with_end_stops(draft.form, stops)
}

fn Target.draws_only_circles(self) -> Bool { @dialect is :android | :flutter }

// A glow survives being made a circle, but an ellipse's rings would move.
fn Target.check_shape(self, draft: Draft, stops: [FineStop], box: BoxSize) fails Problem {
  proved require runs_forward(stops)
  claim fails == would_move_rings(draft, stops, @dialect, box)
  claim if succeeds and draft.form is :radial(ray) and @dialect == :flutter {
    every at in 1..whole, before: Color, after: Color {
      if has_edge(stops, at, before, after) and not looks_alike(before, after) {
        ray.is_circle(box)
      }
    }
  }

  :radial(ray) = draft.form else return
  if not @draws_only_circles() or ray.is_circle(box) { return }
  if draft.is_repeating
      or (stops.size - 1).any_below(index => is_edge(stops[index], stops[index + 1])) {
    fail :ellipse_with_rings
  }
}

fn is_edge(from: FineStop, to: FineStop) -> Bool {
  from.at == to.at and not from.color.looks_like(to.color)
}

pub data Respelled { stops: List<FineStop>, is_joined: Bool }

// Mends the fades to transparent if this target would give them a fringe, and joins transparent
// neighbors if it's Android and would refuse them.
pub fn Target.respell(self, draft: Draft, resolved: [FineStop], blend: Blend) -> Respelled {
  proved require is_resolved(resolved)
  claim is_resolved(result.stops)
  claim if blend == :premultiplied and @dialect is :xaml | :flutter {
    is_mending_of(resolved, result.stops)
  } else if @dialect == :android and @misfits(draft, resolved) {
    is_joining_of(resolved, result.stops)
  } else {
    result.stops == resolved
  }

  if blend == :premultiplied and @dialect.blend == :straight and depends_on_blend(resolved) {
    Respelled { stops: mend(resolved), is_joined: false }
  } else if @dialect == :android and @misfit(draft, resolved) is not none {
    Respelled { stops: join(resolved), is_joined: true }
  } else {
    Respelled { stops: resolved, is_joined: false }
  }
}

// Why the target can't take these stops as they're spelled, or none if it can.
fn Target.misfit(self, draft: Draft, stops: [FineStop]) -> Problem? {
  require not stops.is_empty()
  claim (result is not none) == @misfits(draft, stops)
  claim (result is some(:too_many_stops(_, _))) == @is_over_limit(draft.form, stops)

  needed = stops.size + [@lacks_start(stops), @lacks_end(draft.form, stops)].count(lacks => lacks)
  if @limit() is some(allowed) and needed > allowed { return :too_many_stops(needed, allowed) }
  if @dialect != :android or draft.form is :linear(_) or needed != 3 { return none }

  (middle, last) = (stops[stops.size - 2], stops[stops.size - 1])
  if is_halfway(draft, middle.at, last.at) { none } else { :not_halfway }
}

fn Target.limit(self) -> Int? {
  if @dialect != :android { return @max_stops }
  min(@max_stops else android.capacity, android.capacity)
}

// Android draws a circle's middle stop halfway out. That's to 0.01% of the radius, or to a step,
// since the two may have been rounded for another platform.
fn is_halfway(draft: Draft, middle: Position, last: Position) -> Bool {
  // A hard edge by the center is within a step of halfway, and Android would soften it.
  if middle >= last { return false }

  // In a small circle a step is more than 0.01% of the radius, so this goes by unrounded positions.
  // Each of them was read to the nearest position, which adds up to 2.
  (at, end) = (draft.before_rounding(middle), draft.before_rounding(last))
  (2 * at - end).abs() <= max(end.floor_div(5000), 2 * step) + 2
}

// Android's first and last colors can't be moved, so an end that lacks a stop gets one.
fn Target.with_end_stops(self, form: Form, take stops: List<FineStop>) -> List<FineStop> {
  require not stops.is_empty()
  proved require runs_forward(stops)
  claim result.size == needed_by(form, stops, @dialect) and runs_forward(result)
  claim result == written_for(form, stops, @dialect)
  claim every stop in stops { result.has(stop) }
  claim every at in 1..whole, before: Color, after: Color {
    if has_edge(stops, at, before, after) { has_edge(result, at, before, after) }
  }

  claim every at in 1..whole, before: Color, after: Color {
    if has_colors(stops, at, before, after) { has_colors(result, at, before, after) }
  }

  var padded = stops
  if @lacks_end(form, padded) {
    padded.push(FineStop { ..padded[padded.size - 1], at: whole })
  }

  if @lacks_start(padded) { padded.insert(0, FineStop { ..padded[0], at: 0 }) }
  padded
}

fn Target.lacks_start(self, stops: [FineStop]) -> Bool { @dialect == :android and stops[0].at > 0 }

// A circle's radius ends at its last stop, wherever that is.
fn Target.lacks_end(self, form: Form, stops: [FineStop]) -> Bool {
  @dialect == :android and form is :linear(_) and stops[stops.size - 1].at < whole
}

// The limit is on the stops as they're respelled. Mending makes no edge that would have to be
// refused.
pub spec fn Target.refuses(
  self,
  draft: Draft,
  resolved: [FineStop],
  respelled: [FineStop],
  box: BoxSize,
) -> Bool {
  @misfits(draft, respelled) or would_move_rings(draft, resolved, @dialect, box)
}

spec fn would_move_rings(draft: Draft, stops: [FineStop], dialect: Dialect, box: BoxSize) -> Bool {
  draft.form is :radial(ray)
    and dialect is :android | :flutter
    and not ray.is_circle(box)
    and (draft.is_repeating or any i in 1..stops.size {
      stops[i - 1].at == stops[i].at and not looks_alike(stops[i - 1].color, stops[i].color)
    })
}

// Whether the target has no room for these stops, or would draw one in the wrong place.
pub spec fn Target.misfits(self, draft: Draft, stops: [FineStop]) -> Bool {
  @is_over_limit(draft.form, stops)
    or (@dialect == :android
      and android.is_off_halfway(draft, written_for(draft.form, stops, @dialect)))
}

spec fn Target.is_over_limit(self, form: Form, stops: [FineStop]) -> Bool {
  needed = needed_by(form, stops, @dialect)
  (@dialect == :android and needed > 3) or (@max_stops is some(allowed) and needed > allowed)
}

// The stops themselves, and on Android a copy of the first or the last at an end that has none.
// A circle ends at its last stop.
pub spec fn written_for(form: Form, stops: [FineStop], dialect: Dialect) -> [FineStop] {
  claim if is_resolved(stops) { is_resolved(result) }
  claim if runs_forward(stops) {
    every at in 1..whole, before: Color, after: Color {
      (if has_edge(stops, at, before, after) { has_edge(result, at, before, after) })
        and (if has_colors(stops, at, before, after) { has_colors(result, at, before, after) })
    }
  }

  if dialect != :android or stops.size == 0 { return stops }

  (first, last) = (stops[0], stops[stops.size - 1])
  padded = if first.at > 0 { [FineStop { color: first.color, at: 0 }] + stops } else { stops }
  if form is :linear(_) and last.at < whole {
    padded + [FineStop { color: last.color, at: whole }]
  } else {
    padded
  }
}

spec fn needed_by(form: Form, stops: [FineStop], dialect: Dialect) -> Int {
  if dialect != :android or stops.size == 0 { return stops.size }
  stops.size
    + (if stops[0].at > 0 { 1 } else { 0 })
    + (if form is :linear(_) and stops[stops.size - 1].at < whole { 1 } else { 0 })
}

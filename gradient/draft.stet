// A gradient as a dialect's reader found it, before any stop is repeated, rounded or cut off at the
// end of its line or ray. It's kept, since some decisions about writing go by what was read.

import ../color/blend { Blend }
import ../color/color { Color }
import ../outcome { Loss, Problem }
import ./direction { Direction }
import ./ray { Ray }
import ./spread { Spread, lay_out }
import ./stops { FineStop, Position, nearest_step, runs_forward, whole }

// What a gradient's stops are measured along: a line from the box's first corner to its last, or a
// ray.
pub type Form = linear(Direction) | radial(Ray)

pub data Draft {
  form: Form,
  // They may lie beyond the line or the ray.
  stops: List<FineStop>,
  is_repeating: Bool,
  // Whether a fade ran past a ray's rim, and was cut there, as XAML's are.
  is_cut_at_rim: Bool,
}

// Moves stops that were measured from the center to the gradient's own radius onto the ray.
pub fn Draft.around(
  ray: Ray,
  stops: [FineStop],
  spread: Spread,
  blend: Blend,
  edit losses: List<Loss>,
) -> Draft fails Problem {
  proved require runs_forward(stops)

  if stops.size < 2 { fail :too_few_stops }

  reaching_rim = stops.get(stops.partition_point(stop => nearest_step(stop.at) < whole))
  is_cut_at_rim = reaching_rim is some(stop) and nearest_step(stop.at) > whole
  Draft {
    form: :radial(ray),
    stops: lay_out(stops, spread, ray.span(), blend, edit losses),
    is_repeating: spread != :pad,
    is_cut_at_rim,
  }
}

// Where the stop that was rounded to this step was read to be. A stop that was added is just there.
pub fn Draft.before_rounding(self, at: Position) -> Position {
  @stops.first_where(stop => nearest_step(stop.at) == at)?.at else at
}

// Whether a ray's resolved stop at this step is where a fade was cut, and not one that was read.
pub fn Draft.is_fade_cut_at(self, at: Position) -> Bool {
  if @is_cut_at_rim and @form is :radial(ray) and at == nearest_step(ray.rim) { return true }
  at == whole and not @stops.any(stop => nearest_step(@copy_near_end(stop.at)) == whole)
}

// Where a stop falls in the repeat that brings it nearest to the ray's end.
fn Draft.copy_near_end(self, at: Position) -> Int {
  if not @is_repeating { return at }

  period = @stops[@stops.size - 1].at - @stops[0].at
  at + (whole - at + period / 2).floor_div(period) * period
}

// Whether there are other colors than the last one beyond the ray. It ends at this box's corner, so
// they were left out, and could show in a longer box.
pub fn Draft.goes_on_past_end(self, is_last_color: fn(Color) -> Bool) -> Bool {
  @is_repeating
    or @stops.any(stop => nearest_step(stop.at) >= whole and not is_last_color(stop.color))
}

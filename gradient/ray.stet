// A radial gradient. Its stops lie along a ray from its center, as a linear one's do along a line.

import ../color/blend { Blend }
import ../color/color { Color }
import ../outcome { Loss, Problem }
import ./direction { BoxSize }
import ./draft { Draft }
import ./point { Point }
import ./span { Span }
import ./spread { Spread, lay_out }
import ./stops { Position, Stop, nearest_step, position, runs_forward, whole }

// In shares of the box's width and of its height.
pub data Radii { x: F64, y: F64 }

// What the radii follow as the box changes shape.
// - stretched: each is a share of its own side, as in XAML and CSS's ellipses.
// - shorter_side: it's a circle whose radius is a share of that side, as on Android and in Flutter.
// - farthest_corner: it's a circle through that corner, as CSS's is by default.
// - other: it's a circle that follows something else.
pub type Sizing = stretched | shorter_side | farthest_corner | other

pub data Ray {
  center: Point,
  radii: Radii,
  sizing: Sizing,
  is_repeating: Bool,
  // How far the ray runs, in radii.
  length: F64,
  // Where the gradient's own radius falls on it.
  rim: Position,
  // The stops on it as they were read, before any was repeated, rounded or cut off at its end.
  unrounded: List<Stop> = [],
  // Whether a fade ran past the radius, and was cut there, as XAML's are.
  is_cut_at_rim: Bool = false,
} where rim >= 0

// The ray reaches the farthest corner. Without repeats it also covers the gradient's own radius.
pub fn Ray.new(center: Point, radii: Radii, sizing: Sizing, is_repeating: Bool) -> Ray
    fails Problem {
  if not (radii.x > 0.0 and radii.y > 0.0) { fail :bad_ray }

  sides = farthest_sides(center)
  corner = (sides.x / radii.x).hypot(sides.y / radii.y)
  length = if corner < 1.0 and not is_repeating { 1.0 } else { corner }

  // The platforms draw with 32-bit floats, and a reflection takes a second radius.
  if not F32(length * (radii.x + radii.y)).is_finite() or position(2.0 / length) is none {
    fail :bad_ray
  }

  rim = position(1.0 / length) else panic("twice as far is a position")
  Ray { center, radii, sizing, is_repeating, length, rim }
}

// Moves stops that were measured from the center to the gradient's own radius onto the ray.
pub fn Ray.draft(
  self,
  stops: [Stop],
  spread: Spread,
  blend: Blend,
  edit losses: List<Loss>,
) -> Draft fails Problem {
  proved require runs_forward(stops)

  if stops.size < 2 { fail :too_few_stops }

  laid = lay_out(stops, spread, @span(), blend, edit losses)
  is_cut_at_rim = stops.first_where(stop => nearest_step(stop.at) >= whole) is some(next)
    and nearest_step(next.at) > whole
  Draft {
    form: :radial(Ray { ..self, unrounded: laid, is_cut_at_rim }),
    stops: laid,
    is_repeating: spread != :pad,
  }
}

pub fn Ray.span(self) -> Span { Span { start: 0, end: @rim } }

// How far a point is from the farther side of the box, across and down.
pub fn farthest_sides(center: Point) -> Radii {
  Radii { x: (center.x.abs() + 1.0) / 2.0, y: (center.y.abs() + 1.0) / 2.0 }
}

pub fn closest_sides(center: Point) -> Radii {
  Radii { x: (center.x.abs() - 1.0).abs() / 2.0, y: (center.y.abs() - 1.0).abs() / 2.0 }
}

// The radius is a share of the box's height.
pub fn Radii.circle(radius: F64, box: BoxSize) -> Radii {
  Radii { x: radius / box.ratio(), y: radius }
}

pub fn Radii.of_shorter_side(radius: F64, box: BoxSize) -> Radii {
  Radii.circle(radius * min(box.ratio(), 1.0), box)
}

pub fn Radii.times(self, factor: F64) -> Radii { Radii { x: @x * factor, y: @y * factor } }

// The ellipse on which the ray ends.
fn Ray.end(self) -> Radii { @radii.times(@length) }

// Where the stop that was rounded to this step was read to be. A stop that was added is just there.
pub fn Ray.before_rounding(self, at: Position) -> Position {
  @unrounded.first_where(stop => nearest_step(stop.at) == at)?.at else at
}

// Whether the resolved stop at this step is where a fade was cut, and not one that was read.
pub fn Ray.is_cut_at(self, at: Position) -> Bool {
  if @is_cut_at_rim and at == nearest_step(@rim) { return true }
  at == whole and not @unrounded.any(stop => nearest_step(@copy_near_end(stop.at)) == whole)
}

// Where a stop falls in the repeat that brings it nearest to the ray's end.
fn Ray.copy_near_end(self, at: Position) -> Int {
  if not @is_repeating { return at }

  period = @unrounded[@unrounded.size - 1].at - @unrounded[0].at
  at + (whole - at + period / 2).floor_div(period) * period
}

// The ray ends at this box's corner, so what was left out beyond it could show in a longer box.
pub fn Ray.goes_on_past_end(self, is_last_color: fn(Color) -> Bool) -> Bool {
  @is_repeating
    or @unrounded.any(stop => nearest_step(stop.at) >= whole and not is_last_color(stop.color))
}

// Whether its radii are within 0.01% of each other on screen.
pub fn Ray.is_circle(self, box: BoxSize) -> Bool {
  (across, down) = (@radii.x * box.ratio(), @radii.y)

  // Rounding removes a float's noise, which would otherwise decide a tie.
  (min(across, down) / max(across, down)).round_to(12) >= 0.9999
}

// Returns the radius of the circle with the same area as the ray's end, as a share of the box's
// shorter side.
pub fn Ray.to_circle(self, box: BoxSize) -> F64 {
  (@end().x * @end().y * box.ratio()).sqrt() / min(box.ratio(), 1.0)
}

// Returns the radii of the ray's end, for a platform that stretches them with the box.
pub fn Ray.to_ellipse(self, edit losses: List<Loss>) -> Radii {
  if @sizing != :stretched { note_tie(edit losses) }
  @end()
}

pub fn note_tie(edit losses: List<Loss>) {
  // Pixels tie a result to the box's size, which includes its shape.
  if not losses.has(:pixels_tied_to_box) { losses.push_unique(:radii_tied_to_box) }
}

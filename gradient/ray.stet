// A radial gradient. Its stops lie along a ray from its center, as a linear one's do along a line.

import ../color/blend { Blend }
import ../outcome { Loss, Problem }
import ./direction { BoxSize }
import ./draft { Draft }
import ./line { Point, Spread, lay_out }
import ./span { Span }
import ./stops { Position, Stop, position, runs_forward }

// In shares of the box's width and of its height.
pub data Radii { x: F64, y: F64 }

// What the radii follow as the box changes shape.
// - stretched: each is a share of its own side, as in XAML and CSS's ellipses.
// - farthest_corner: it's a circle through that corner, as CSS's is by default.
// - other: it's a circle that follows something else.
pub type Sizing = stretched | farthest_corner | other

pub data Ray {
  center: Point,
  radii: Radii,
  sizing: Sizing,
  is_repeating: Bool,
  // How far the ray runs, in radii.
  length: F64,
  // Where the gradient's own radius falls on it.
  rim: Position,
} where rim >= 0

// The ray reaches the farthest corner. Without repeats it also covers the gradient's own radius.
pub fn Ray.new(center: Point, radii: Radii, sizing: Sizing, is_repeating: Bool) -> Ray
    fails Problem {
  if not (radii.x > 0.0 and radii.y > 0.0) { fail :bad_ray }

  sides = farthest_sides(center)
  corner = (sides.x / radii.x).hypot(sides.y / radii.y)
  length = if corner < 1.0 and not is_repeating { 1.0 } else { corner }

  // The platforms draw with 32-bit floats, and a reflection takes a second radius.
  if not F32(length * (radii.x + radii.y)).is_finite() or position(2.0 / length) is none {
    fail :bad_ray
  }

  rim = position(1.0 / length) else panic("twice as far is a position")
  Ray { center, radii, sizing, is_repeating, length, rim }
}

// Moves stops that were measured from the center to the gradient's own radius onto the ray.
pub fn Ray.draft(
  self,
  stops: [Stop],
  spread: Spread,
  blend: Blend,
  edit losses: List<Loss>,
) -> Draft fails Problem {
  proved require runs_forward(stops)

  if stops.size < 2 { fail :too_few_stops }

  laid = lay_out(stops, spread, @span(), blend, edit losses)
  Draft { form: :radial(self), stops: laid, is_repeating: spread != :pad }
}

pub fn Ray.span(self) -> Span { Span { start: 0, end: @rim } }

// How far a point is from the farther side of the box, across and down.
pub fn farthest_sides(center: Point) -> Radii {
  Radii { x: (center.x.abs() + 1.0) / 2.0, y: (center.y.abs() + 1.0) / 2.0 }
}

pub fn closest_sides(center: Point) -> Radii {
  Radii { x: (center.x.abs() - 1.0).abs() / 2.0, y: (center.y.abs() - 1.0).abs() / 2.0 }
}

// The radius is a share of the box's height.
pub fn Radii.circle(radius: F64, box: BoxSize) -> Radii {
  Radii { x: radius / box.ratio(), y: radius }
}

pub fn Radii.times(self, factor: F64) -> Radii { Radii { x: @x * factor, y: @y * factor } }

// The ellipse on which the ray ends.
pub fn Ray.end(self) -> Radii { @radii.times(@length) }

// Lists the loss if radii with this sizing would only match in a box of one shape.
pub fn Ray.note_sizing(self, sizing: Sizing, edit losses: List<Loss>) {
  // A size has a shape, so pixels say it already.
  if sizing != @sizing and not losses.has(:pixels_tied_to_box) {
    losses.push_unique(:radii_tied_to_box)
  }
}

// A radial gradient's shape. Its stops lie along a ray from its center, as a linear one's do along
// a line.

import ../outcome { Loss, Problem }
import ./direction { BoxSize }
import ./point { Point }
import ./span { Span }
import ./stops { Position, position }

// In shares of the box's width and of its height.
pub data Radii { x: F64, y: F64 }

// What the radii follow as the box changes shape.
// - stretched: each is a share of its own side, as in XAML and CSS's ellipses.
// - shorter_side: it's a circle whose radius is a share of that side, as on Android and in Flutter.
// - farthest_corner: it's a circle through that corner, as CSS's is by default.
// - other: it's a circle that follows something else.
pub type Sizing = stretched | shorter_side | farthest_corner | other

pub data Ray {
  center: Point,
  radii: Radii,
  sizing: Sizing,
  // How far the ray runs, in radii.
  length: F64,
  // Where the gradient's own radius falls on it.
  rim: Position,
} where rim >= 0

// The ray reaches the farthest corner. Without repeats it also covers the gradient's own radius.
pub fn Ray.new(center: Point, radii: Radii, sizing: Sizing, is_repeating: Bool) -> Ray
    fails Problem {
  if not (radii.x > 0.0 and radii.y > 0.0) { fail :bad_ray }

  sides = farthest_sides(center)
  corner = (sides.x / radii.x).hypot(sides.y / radii.y)
  length = if corner < 1.0 and not is_repeating { 1.0 } else { corner }

  // The platforms draw with 32-bit floats, and a reflection takes a second radius.
  if not F32(length * (radii.x + radii.y)).is_finite() or position(2.0 / length) is none {
    fail :bad_ray
  }

  rim = position(1.0 / length) else panic("twice as far is a position")
  Ray { center, radii, sizing, length, rim }
}

pub fn Ray.span(self) -> Span { Span { start: 0, end: @rim } }

// How far a point is from the farther side of the box, across and down.
pub fn farthest_sides(center: Point) -> Radii {
  Radii { x: (center.x.abs() + 1.0) / 2.0, y: (center.y.abs() + 1.0) / 2.0 }
}

pub fn closest_sides(center: Point) -> Radii {
  Radii { x: (center.x.abs() - 1.0).abs() / 2.0, y: (center.y.abs() - 1.0).abs() / 2.0 }
}

// The radius is a share of the box's height.
pub fn Radii.circle(radius: F64, box: BoxSize) -> Radii {
  Radii { x: radius / box.ratio(), y: radius }
}

pub fn Radii.of_shorter_side(radius: F64, box: BoxSize) -> Radii {
  Radii.circle(radius * min(box.ratio(), 1.0), box)
}

pub fn Radii.times(self, factor: F64) -> Radii { Radii { x: @x * factor, y: @y * factor } }

// The ellipse on which the ray ends.
fn Ray.end(self) -> Radii { @radii.times(@length) }

// Whether its radii are within 0.01% of each other on screen.
pub fn Ray.is_circle(self, box: BoxSize) -> Bool {
  (across, down) = (@radii.x * box.ratio(), @radii.y)

  // Rounding removes a float's noise, which would otherwise decide a tie.
  (min(across, down) / max(across, down)).round_to(12) >= 0.9999
}

// Returns the radius of the circle with the same area as the ray's end, as a share of the box's
// shorter side.
pub fn Ray.to_circle(self, box: BoxSize) -> F64 {
  (@end().x * @end().y * box.ratio()).sqrt() / min(box.ratio(), 1.0)
}

// Returns the radii of the ray's end, for a platform that stretches them with the box.
pub fn Ray.to_ellipse(self, edit losses: List<Loss>) -> Radii {
  if @sizing != :stretched { note_tie(edit losses) }
  @end()
}

pub fn note_tie(edit losses: List<Loss>) {
  // Pixels tie a result to the box's size, which includes its shape.
  if not losses.has(:pixels_tied_to_box) { losses.push_unique(:radii_tied_to_box) }
}

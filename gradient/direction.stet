// Which way a gradient runs. The platforms agree in a square box, and along the sides of any box,
// but each tilts a slanted gradient in its own way as the box gets wider.

import ../outcome { Loss }

pub type Pixels = Int where it >= 1

// The size of what the gradient fills.
pub data BoxSize { width: Pixels, height: Pixels }

pub const square = BoxSize { width: 1, height: 1 }

// What a direction does as its box changes shape.
// - stretched: it's drawn in a square, which is then stretched, as in XAML or CSS's `to top right`.
// - fixed: it keeps its angle, as with CSS's `45deg`.
// - anchored: its end points move with the box, and its bands stay at right angles to the line
//   between them, as on Android and in Flutter.
// In a box r times as wide as it's high, the tangent of the angle on screen is multiplied by r to
// this power.
pub table Slant | power: Int {
  stretched     | -1
  fixed         | 0
  anchored      | 1
}

// The angle is the one seen in a square box, in degrees clockwise from straight up, as in CSS.
pub data Direction { degrees: F64, slant: Slant }

pub fn Direction.new(degrees: F64, slant: Slant) -> Direction {
  // Rounding removes a float's noise, so that a side or a corner is still recognized.
  Direction { degrees: degrees.round_to(9).floor_mod(360.0), slant }
}

// On screen, x grows to the right and y downward.
pub fn Direction.toward(x: F64, y: F64, slant: Slant) -> Direction {
  Direction(x.atan2(-y).to_degrees(), slant)
}

pub fn Direction.vector(self) -> (F64, F64) {
  // Along a side one part has to be exactly 0, or a very wide box would magnify it into a slant.
  (@degrees.to_radians().sin().round_to(15), -@degrees.to_radians().cos().round_to(15))
}

pub fn Direction.is_slanted(self) -> Bool { @degrees.floor_mod(90.0) != 0.0 }

pub fn Direction.is_diagonal(self) -> Bool { @degrees.floor_mod(90.0) == 45.0 }

// The nearest side or corner, from 0 for the top to 7 for the top left.
pub fn Direction.nearest_eighth(self) -> Int {
  ((@degrees / 45.0).round().to_int() else panic("an angle is from 0 to 360")).floor_mod(8)
}

pub fn BoxSize.ratio(self) -> F64 { F64(@width) / F64(@height) }

// Returns the direction with another slant that looks the same in this box.
pub fn Direction.with_slant(
  self,
  slant: Slant,
  box: BoxSize,
  edit losses: List<Loss>,
) -> Direction {
  if slant == @slant or not @is_slanted() { return Direction { ..self, slant } }

  losses.push_unique(:slant_tied_to_box)
  (x, y) = @vector()
  Direction.toward(x * box.ratio().powi(@slant.power - slant.power), y, slant)
}

// The angle on screen in this box.
pub fn Direction.on_screen(self, box: BoxSize) -> Direction {
  var ignored = List<Loss>()
  @with_slant(:fixed, box, edit ignored)
}

// How many pixels a gradient covers between the box's first corner and its last.
pub fn Direction.length_in(self, box: BoxSize) -> F64 {
  (x, y) = @on_screen(box).vector()
  F64(box.width) * x.abs() + F64(box.height) * y.abs()
}

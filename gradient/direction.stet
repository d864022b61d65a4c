// Which way a gradient runs. The platforms agree in a square box, and along the sides of any box,
// but each tilts a slanted gradient in its own way as the box gets wider.

import ../outcome { Loss }

pub type Pixels = Int where it >= 1

// The size of what the gradient fills.
pub data BoxSize { width: Pixels, height: Pixels }

pub const square = BoxSize { width: 1, height: 1 }

// What a direction does as its box changes shape.
// - stretched: it's drawn in a square, which is then stretched, as in XAML or CSS's `to top right`.
// - fixed: it keeps its angle, as with CSS's `45deg`.
// - anchored: its end points move with the box, and its bands stay at right angles to the line
//   between them, as on Android and in Flutter.
// In a box r times as wide as it's high, the tangent of the angle on screen is multiplied by r to
// this power.
pub table Slant | power: Int {
  stretched     | -1
  fixed         | 0
  anchored      | 1
}

// The angle is the one seen in a square box, in degrees clockwise from straight up, as in CSS.
pub data Direction { degrees: F64, slant: Slant }

pub fn Direction.new(degrees: F64, slant: Slant) -> Direction {
  // Rounding removes a float's noise, so that a side or a corner is still recognized.
  Direction { degrees: degrees.round_to(9).floor_mod(360.0), slant }
}

// On screen, x grows to the right and y downward.
pub fn Direction.toward(x: F64, y: F64, slant: Slant) -> Direction {
  Direction(x.atan2(-y).to_degrees(), slant)
}

pub fn Direction.vector(self) -> (F64, F64) {
  // Along a side one part has to be exactly 0, or a very wide box would magnify it into a slant.
  (@degrees.to_radians().sin().round_to(15), -@degrees.to_radians().cos().round_to(15))
}

pub fn Direction.is_slanted(self) -> Bool { @degrees.floor_mod(90.0) != 0.0 }

pub fn Direction.is_diagonal(self) -> Bool { @degrees.floor_mod(90.0) == 45.0 }

// The anchored side or corner that looks nearest in this box, from 0 for the top to 7 for the top
// left. That's the one whose bands are turned least from these, once the box is squeezed into a
// square. A tie goes clockwise.
pub fn Direction.nearest_eighth(self, box: BoxSize) -> Int {
  eighth = (@degrees / 45.0).floor().to_int() else panic("an angle is from 0 to 360")

  // A diagonal of any slant is nearest to its own corner, though in a very lopsided box by less
  // than a float can show.
  if @is_diagonal() or not @is_slanted() { return eighth }

  // Turn the box, so that the direction lies between its top and its right.
  quarters = eighth / 2
  turned = Direction(@degrees - 90.0 * F64(quarters), @slant)
  turned_box = if quarters % 2 == 0 {
    box
  } else {
    BoxSize { width: box.height, height: box.width }
  }

  passed = midways(@slant, turned_box).count(midway => turned.degrees >= midway.degrees)
  (2 * quarters + passed) % 8
}

// The directions that look midway from the top to the anchored top right, and from there to the
// right.
fn midways(slant: Slant, box: BoxSize) -> [Direction; 2] {
  // This is the corner's unit vector in the squeezed box. Adding a side's gives the one midway.
  across = horizontal_weight(:anchored, box)
  (x, y) = (across / across.hypot(1.0), -1.0 / across.hypot(1.0))

  weight = horizontal_weight(slant, box)
  [Direction.toward(x / weight, y - 1.0, slant), Direction.toward((x + 1.0) / weight, y, slant)]
}

pub fn BoxSize.ratio(self) -> F64 { F64(@width) / F64(@height) }

// How much more a step across counts than a step down, in deciding which points share a color.
pub fn horizontal_weight(slant: Slant, box: BoxSize) -> F64 { box.ratio().powi(slant.power + 1) }

// Whether a change to this slant would keep the look in boxes of one shape only.
pub fn Direction.is_tied_to_box_by(self, slant: Slant) -> Bool { slant != @slant and @is_slanted() }

// Returns the direction with another slant that looks the same in this box.
pub fn Direction.with_slant(
  self,
  slant: Slant,
  box: BoxSize,
  edit losses: List<Loss>,
) -> Direction {
  if not @is_tied_to_box_by(slant) { return Direction { ..self, slant } }

  losses.push_unique(:slant_tied_to_box)
  (x, y) = @vector()
  Direction.toward(x * box.ratio().powi(@slant.power - slant.power), y, slant)
}

// The angle on screen in this box.
pub fn Direction.on_screen(self, box: BoxSize) -> Direction {
  var ignored = List<Loss>()
  @with_slant(:fixed, box, edit ignored)
}

// Whether the two are the same on screen in this box, to the 0.001 degrees that angles are kept to.
pub fn Direction.looks_like(self, other: Direction, box: BoxSize) -> Bool {
  turn = @on_screen(box).degrees - other.on_screen(box).degrees

  // Half a turn is added, so that a small turn either way doesn't wrap around.
  Direction(180.0 + turn, :fixed).degrees.round_to(3) == 180.0
}

// How many pixels a gradient covers between the box's first corner and its last.
pub fn Direction.length_in(self, box: BoxSize) -> F64 {
  (x, y) = @on_screen(box).vector()
  F64(box.width) * x.abs() + F64(box.height) * y.abs()
}

// How many decimal places the angle needs, so that no color moves by 0.009% of the line. Three are
// enough unless one side of the box is over ten times the other.
pub fn Direction.places_needed(self, box: BoxSize) -> Int {
  for places in 3..9 {
    rounded = Direction(@degrees.round_to(places), @slant)
    if rounded.share_across(box).is_near(@share_across(box), 0.00009) { return places }
  }

  9  // A direction holds no more.
}

// How much of the gradient passes from the box's left to its right. The rest passes downward.
fn Direction.share_across(self, box: BoxSize) -> F64 {
  F64(box.width) * @on_screen(box).vector().0.abs() / @length_in(box)
}

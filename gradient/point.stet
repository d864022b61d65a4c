// The box's center is at 0, 0, and its sides are at -1 and 1.
pub data Point { x: F64, y: F64 }

pub fn Point.from_shares(x: F64, y: F64) -> Point { Point { x: 2.0 * x - 1.0, y: 2.0 * y - 1.0 } }

// As shares of the box's width and height, from its top left.
pub fn Point.shares(self) -> (F64, F64) { ((@x + 1.0) / 2.0, (@y + 1.0) / 2.0) }

pub fn Point.round_to(self, places: Int) -> Point {
  Point { x: @x.round_to(places), y: @y.round_to(places) }
}

// The boxes that tests draw gradients in.

import ../gradient/direction { BoxSize }

pub const button = BoxSize { width: 360, height: 48 }
pub const card = BoxSize { width: 400, height: 100 }

// A side of an ordinary box.
pub type Side = Int where 40 <= it <= 400

// The sides of a long, thin one.
pub type Long = Int where 1 <= it <= 2000
pub type Thin = Int where 1 <= it <= 8

// The size that's given to the library, and another that the result might be drawn at.
pub data Boxes { given: BoxSize, other: BoxSize }

pub fn Boxes.new(sides: [Side; 4]) -> Boxes {
  Boxes {
    given: BoxSize { width: sides[0], height: sides[1] },
    other: BoxSize { width: sides[2], height: sides[3] },
  }
}

// The boxes that tests draw gradients in.

import ../gradient/direction { BoxSize }

pub const button = BoxSize { width: 360, height: 48 }
pub const card = BoxSize { width: 400, height: 100 }

// A side of an ordinary box.
pub type Side = Int where 40 <= it <= 400

// Colors for tests that only need to tell them apart.

import ../color/color { Color }

pub fn gray(level: u8) -> Color { Color { red: level, green: level, blue: level } }

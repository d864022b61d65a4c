// A color in sRGB. An alpha of 255 is opaque, and the other channels aren't multiplied by it.
pub data Color { red: u8, green: u8, blue: u8, alpha: u8 = 255 }

import ../outcome { Loss }

// A color in sRGB. An alpha of 255 is opaque, and the other channels aren't multiplied by it.
pub data Color { red: u8, green: u8, blue: u8, alpha: u8 = 255 }

// Rounds a share from 0 to 1 to the nearest of 256 levels, with halves going up as in CSS.
pub fn to_channel(share: F64, edit losses: List<Loss>) -> u8 {
  // The first rounding removes a float's noise, which would otherwise decide a tie.
  exact = (share * 255.0).round_to(6)
  if exact != exact.round() { losses.push_unique(:color_rounded) }
  u8(exact.round().to_int(0, 255) else panic("a share is from 0 to 1"))
}

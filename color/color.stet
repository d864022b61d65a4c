import ../outcome { Loss }

// A color in sRGB. An alpha of 255 is opaque, and the other channels aren't multiplied by it.
pub data Color { red: u8, green: u8, blue: u8, alpha: u8 = 255 }

// Fully transparent colors all show nothing, whatever their other channels are.
pub fn Color.looks_like(self, other: Color) -> Bool {
  claim result == looks_alike(self, other)

  self == other or (@alpha == 0 and other.alpha == 0)
}

// Whether the two add the same light to the screen, and hide as much of what's behind them.
pub spec fn looks_alike(color: Color, other: Color) -> Bool {
  color.alpha == other.alpha and (color.alpha == 0 or color == other)
}

// Rounds a share from 0 to 1 to the nearest of 256 levels, with halves going up as in CSS.
pub fn to_channel(share: F64, edit losses: List<Loss>) -> u8 {
  // The first rounding removes a float's noise, which would otherwise decide a tie.
  exact = (share * 255.0).round_to(6)
  if exact != exact.round() { losses.push_unique(:color_rounded) }
  u8(exact.round().to_int(0, 255) else panic("a share is from 0 to 1"))
}

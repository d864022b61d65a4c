// Turns hue-based colors into shares of red, green and blue. A hue is in degrees from 0 to 360,
// and every other number is from 0 to 1.

pub fn from_hsl(hue: F64, saturation: F64, lightness: F64) -> [F64; 3] {
  spread = saturation * min(lightness, 1.0 - lightness)
  between(hue, lightness - spread, lightness + spread)
}

pub fn from_hsv(hue: F64, saturation: F64, value: F64) -> [F64; 3] {
  between(hue, value * (1.0 - saturation), value)
}

pub fn from_hwb(hue: F64, whiteness: F64, blackness: F64) -> [F64; 3] {
  if whiteness + blackness >= 1.0 { return [whiteness / (whiteness + blackness); 3] }
  between(hue, whiteness, 1.0 - blackness)
}

// Returns the color of this hue whose weakest channel is `low` and whose strongest is `high`.
fn between(hue: F64, low: F64, high: F64) -> [F64; 3] {
  [
    low + (high - low) * strength(hue, 0.0),
    low + (high - low) * strength(hue, 120.0),
    low + (high - low) * strength(hue, 240.0),
  ]
}

// A channel is full within 60 degrees of its primary color, and is gone at 120.
fn strength(hue: F64, primary: F64) -> F64 {
  distance = ((hue - primary + 180.0).floor_mod(360.0) - 180.0).abs()
  (2.0 - distance / 60.0).clamp(0.0, 1.0)
}

// A length in CSS, which places a stop, or gives a radial gradient's center or a radius.

import ../outcome { Loss, Problem }
import ./syntax

pub fn starts_with_number(text: Str) -> Bool { text.get(0) is some('0'..='9' | '.' | '-' | '+') }

// Returns a share of `length`, which is in pixels if it's known.
pub fn read_share(text: Str, length: F64?, edit losses: List<Loss>) -> F64 fails Problem {
  if text.to_float() == 0.0 or syntax.quantity(text, "px") == 0.0 { return 0.0 }
  if syntax.quantity(text, "%") is some(percent) { return percent / 100.0 }

  pixels = syntax.quantity(text, "px") else fail :bad_position(text)
  share = pixels / (length else fail :needs_box(text))
  losses.push_unique(:pixels_tied_to_box)
  share
}

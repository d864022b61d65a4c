import ../outcome { Loss }
import ./color { Color, to_channel }

// How a platform fades between two colors. With `premultiplied`, each color counts in proportion
// to its opacity. With `straight`, even an invisible one tints the fade.
pub type Blend = premultiplied | straight

// Returns the color that's `share` of the way from one color to another.
pub fn Blend.mix(self, from: Color, to: Color, share: F64, edit losses: List<Loss>) -> Color {
  alpha = part_way(from.alpha, to.alpha, share)
  weight = if self == :premultiplied and alpha > 0.0 {
    share * F64(to.alpha) / 255.0 / alpha
  } else {
    share
  }

  Color {
    red: to_channel(part_way(from.red, to.red, weight), edit losses),
    green: to_channel(part_way(from.green, to.green, weight), edit losses),
    blue: to_channel(part_way(from.blue, to.blue, weight), edit losses),
    alpha: to_channel(alpha, edit losses),
  }
}

// Whether the two blends give different fades between these colors.
pub fn blends_disagree(from: Color, to: Color) -> Bool {
  from.alpha != to.alpha and Color { ..from, alpha: to.alpha } != to
}

fn part_way(from: u8, to: u8, share: F64) -> F64 {
  (F64(from) * (1.0 - share) + F64(to) * share) / 255.0
}

import ../outcome { Loss }
import ./color { Color, to_channel }

// How a platform fades between two colors. With `premultiplied`, each color counts in proportion
// to its opacity. With `straight`, even an invisible one tints the fade.
pub type Blend = premultiplied | straight

// Returns the color that's `share` of the way from one color to another.
pub fn Blend.mix(self, from: Color, to: Color, share: F64, edit losses: List<Loss>) -> Color {
  alpha = part_way(from.alpha, to.alpha, share)
  weight = if self == :premultiplied and alpha > 0.0 {
    share * F64(to.alpha) / 255.0 / alpha
  } else {
    share
  }

  Color {
    red: to_channel(part_way(from.red, to.red, weight), edit losses),
    green: to_channel(part_way(from.green, to.green, weight), edit losses),
    blue: to_channel(part_way(from.blue, to.blue, weight), edit losses),
    alpha: to_channel(alpha, edit losses),
  }
}

// Whether the two blends give different fades between these colors.
pub fn blends_disagree(from: Color, to: Color) -> Bool {
  claim result == not looks_the_same(from, to, from, to)

  from.alpha != to.alpha and Color { ..from, alpha: to.alpha } != to
}

// Whether a straight fade from `start` to `end` shows just what a premultiplied one from `from` to
// `to` does, all the way along.
pub spec fn looks_the_same(from: Color, to: Color, start: Color, end: Color) -> Bool {
  start.alpha == from.alpha and end.alpha == to.alpha and every done: Size, left: Size {
    alpha = left * start.alpha + done * end.alpha
    (left * start.red + done * end.red) * alpha
        == (left + done) * (left * from.red * from.alpha + done * to.red * to.alpha)
      and (left * start.green + done * end.green) * alpha
        == (left + done) * (left * from.green * from.alpha + done * to.green * to.alpha)
      and (left * start.blue + done * end.blue) * alpha
        == (left + done) * (left * from.blue * from.alpha + done * to.blue * to.alpha)
  }
}

fn part_way(from: u8, to: u8, share: F64) -> F64 {
  (F64(from) * (1.0 - share) + F64(to) * share) / 255.0
}

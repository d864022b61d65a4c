// What a conversion gives back: the new text with its losses, or the reason for refusing.

// The value in the target's notation. Each kind of loss is listed once.
pub data Converted { text: Text, losses: List<Loss> }

// A way in which a result differs from the value that it came from.
pub type Loss = color_rounded | color_clamped | cropped | unrolled | slant_tied_to_box

pub Loss is Shown {
  fn text(self) -> Text {
    match self {
      :color_rounded => "a color or an opacity was rounded to eight bits"
      :color_clamped =>
        "a color or an opacity was out of range, and became the nearest one in range"
      :cropped => "stops outside the box were cut off"
      :unrolled => "a repeating gradient was written out stop by stop"
      :slant_tied_to_box => "the slant only matches in a box of the given shape, or else a square"
    }
  }
}

// Why a value was refused. A case that holds text holds the part of the value that's at fault.
pub type Problem = bad_color(Text) | too_few_stops | empty_repeat

pub Problem is Shown {
  fn text(self) -> Text {
    match self {
      :bad_color(text) => "`{text}` isn't a color in this dialect"
      :too_few_stops => "a gradient needs at least two stops"
      :empty_repeat => "a repeating gradient's first and last stops are at the same position"
    }
  }
}

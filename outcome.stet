// What a conversion gives back: the new text with its losses, or the reason for refusing.

import ./color/color { Color }

// The value in the target's notation. Each kind of loss is listed once.
pub data Converted { text: Text, losses: List<Loss> }

// A gradient's stop as a caller sees it, at millionths of the way across the box or along the ray.
pub data Stop { color: Color, at: Int }

// A radial gradient's center and radii, in shares of the box's width and height from its top left.
pub data Radial {
  center_x: F64,
  center_y: F64,
  radius_x: F64,
  radius_y: F64,
  // How far out the ray that its stops lie along ends, in radii.
  ray_length: F64,
}

// A way in which a result differs from the value that it came from.
pub type Loss =
  | color_rounded
  | color_clamped
  | hint_approximated
  | cropped
  | unrolled
  | slant_tied_to_box
  | angle_rounded
  | pixels_tied_to_box
  | blend_differs
  | radii_tied_to_box
  | ellipse_made_circle

pub Loss is Shown {
  fn text(self) -> Text {
    match self {
      :color_rounded => "a color or an opacity was rounded to eight bits"
      :color_clamped =>
        "a color or an opacity was out of range, and became the nearest one in range"
      :hint_approximated => "a hint's curved fade became two straight ones"
      :cropped => "stops outside the box were cut off"
      :unrolled => "a repeating gradient was written out stop by stop"
      :slant_tied_to_box => "the slant only matches in a box of the given shape, or else a square"
      :angle_rounded => "the angle was rounded to a multiple of 45 degrees"
      :pixels_tied_to_box => "positions in pixels only match in a box of the given size"
      :blend_differs => "the target tints a fade differently where both color and opacity change"
      :radii_tied_to_box => "the radii only match in a box of the given shape, or else a square"
      :ellipse_made_circle => "an ellipse became the circle of the same area and center"
    }
  }
}

// Why a value was refused. A case that holds text holds the part of the value that's at fault.
pub type Problem =
  | bad_color(Text)
  | bad_position(Text)
  | bad_direction(Text)
  | bad_gradient(Text)
  | unsupported(Text)
  | needs_box(Text)
  | bad_line
  | too_few_stops
  | empty_repeat
  | too_many_stops(needed: Int, allowed: Int)
  | bad_radius(Text)
  | bad_ray
  | ellipse_with_rings
  | not_halfway
  | no_direction
  | not_halfway_to_cut

pub Problem is Shown {
  fn text(self) -> Text {
    match self {
      :bad_color(text) => "`{text}` isn't a color in this dialect"
      :bad_position(text) => "`{text}` isn't a position that can be converted"
      :bad_direction(text) => "`{text}` isn't a direction"
      :bad_gradient(text) => "`{text}` isn't a gradient, or a part of one, in this dialect"
      :unsupported(text) => "`{text}` isn't supported"
      :needs_box(text) => "`{text}` can't be converted without the size of the box"
      :bad_line => "the gradient's two end points are the same, or are too far from the box"
      :too_few_stops => "a gradient needs at least two stops"
      :empty_repeat => "a repeating gradient's first and last stops are less than 0.0001% apart"
      :too_many_stops(needed, allowed) => {
        "the gradient needs {needed} stops, and the target allows {allowed}"
      }
      :bad_radius(text) => "`{text}` isn't a radius that can be converted"
      :bad_ray => "the gradient has no radius above zero, or is out of all proportion to the box"
      :ellipse_with_rings =>
        "the target draws only circles, and this ellipse has a hard edge or repeats"
      :not_halfway => "the middle stop isn't halfway out, which is where Android draws it"
      :no_direction => "a radial gradient has no direction"
      :not_halfway_to_cut => "the last fade was cut, and the middle stop isn't halfway to the cut, "
        + "which is where Android draws it"
    }
  }
}

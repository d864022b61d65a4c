import ../gradient/direction { BoxSize }
import ../outcome { Loss }
import ../tint { Gradient, Options, convert }
import ./boxes { card }

// The center and the radii, in pixels.
fn shape(text: Str) -> Text {
  radial = Gradient.read("radial-gradient({text}, red, blue)", :css, card).radial()
    else panic("it's radial")
  [
    400.0 * radial.center_x,
    100.0 * radial.center_y,
    400.0 * radial.radius_x,
    100.0 * radial.radius_y,
  ]
    .map(pixels => "{pixels.round_to(2)}")
    .join(" ")
}

test shape {
  "lime"                             => "200 50 282.84 70.71"
  "ellipse"                          => "200 50 282.84 70.71"
  "CIRCLE"                           => "200 50 206.16 206.16"
  "closest-side at 10% 70%"          => "40 70 40 30"
  "farthest-side ellipse at 10% 70%" => "40 70 360 70"
  "closest-corner at 10% 70%"        => "40 70 56.57 42.43"
  "farthest-corner at 10% 70%"       => "40 70 509.12 98.99"
  "circle closest-side at 10% 70%"   => "40 70 30 30"
  "farthest-side circle at 10% 70%"  => "40 70 360 360"
  "circle closest-corner at 10% 70%" => "40 70 50 50"
  "closest-side at -20px 130%"       => "-20 130 20 30"
  "30px"                             => "200 50 30 30"
  "30px circle at 0 0"               => "0 0 30 30"
  "25% 30px"                         => "200 50 100 30"
  "ellipse 30px 25%"                 => "200 50 30 25"
}

fn center(place: Str) -> Text { shape("at {place}").words().list()[..2].join(" ") }

test center {
  "center"      => "200 50"
  "right"       => "400 50"
  "bottom"      => "200 100"
  "30px"        => "30 50"
  "left bottom" => "0 100"
  "top right"   => "400 0"
  "center left" => "0 50"
  "top center"  => "200 0"
  "left 10px"   => "0 10"
  "10% bottom"  => "40 100"
}

// Returns what's between the result's parentheses.
fn rewritten(arguments: Str, box_size: BoxSize? = none) -> (Text, List<Loss>) {
  converted = convert("radial-gradient({arguments})", :css, :css, Options { box_size })
  (copy converted.text.trim_prefix("radial-gradient(").trim_suffix(")"), converted.losses)
}

test "the ray runs to the farthest corner, or else to the gradient's own radius" {
  expect rewritten("30% 40% at 40% 20%, red, lime, blue")
    == ("ellipse 84.8528% 113.1371% at 40% 20%, #ff0000 0%, #00ff00 17.6777%, #0000ff 35.3553%", [])
  expect rewritten("200% 300%, red, blue")
    == ("ellipse 200% 300% at 50% 50%, #ff0000 0%, #0000ff 100%", [])
}

test "a stop beyond the ray, or before the center, is cut off" {
  expect rewritten("#000 -100%, #888 300%")
    == ("ellipse 70.7107% 70.7107% at 50% 50%, #222222 0%, #444444 100%", [:cropped])
}

test "repeats end at the corner, even inside the gradient's own radius" {
  converted = convert("repeating-radial-gradient(500% 500% at 0 0, #000, #888 20%)", :css, :css)
  expect converted.text
    == "radial-gradient(ellipse 141.4214% 141.4214% at 0% 0%, "
      + "#000000 0%, #888888 70.7107%, #000000 70.7107%, #383838 100%)"
}

test "only a circle through the farthest corner is kept for any box" {
  expect rewritten("circle at top, red, blue", card)
    == ("circle at 50% 0%, #ff0000 0%, #0000ff 100%", [])
  expect rewritten("circle farthest-side, red, blue", card).1 == [:radii_tied_to_box]
}

test "pixels need a box, and are listed" {
  arguments = each("9px, red, blue", "9% 9px, red, blue", "at 9px, red, blue", "red 9px, blue")
  expect rewritten(arguments) fails :needs_box("9px")
  expect rewritten(arguments, card).1 == [:pixels_tied_to_box]
}

test "pixels along an ellipse's ray are measured across" {
  expect rewritten("800px 200px, red 200px, blue", card).0
    == "ellipse 200% 200% at 50% 50%, #ff0000 25%, #0000ff 100%"
}

test "a radius of zero or less is refused" {
  size =
    each("0", "0px", "-5px", "10% 0", "-10% -10%", "closest-side at left", "closest-corner at top")
  expect shape(size) fails :bad_ray
}

test "a shape that CSS doesn't allow is refused" {
  text = each(
    "circle 50%",
    "50%",
    "ellipse 5px",
    "circle 5px 5px",
    "1px 2px 3px",
    "at",
    "at left 1px top 2px",
  )
  expect shape(text) fails :bad_gradient(_)
}

test "a misplaced word is refused" {
  expect shape("at top 5%") fails :bad_position("top")
  expect shape("at 5% left") fails :bad_position("left")
  expect shape(each("at left right", "at top top", "circle circle")) fails :bad_position(_)
  expect shape("2em") fails :bad_position("2em")
  expect shape("circle in oklab") fails :unsupported("circle in oklab")
  expect rewritten("circle, red") fails :too_few_stops
}

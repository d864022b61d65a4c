// The shape, the size and the center of a radial gradient in CSS.

import ../gradient/direction { BoxSize, square }
import ../gradient/point { Point }
import ../gradient/ray { Radii, Ray, Sizing, closest_sides, farthest_sides }
import ../outcome { Loss, Problem }
import ./css_length { read_share, starts_with_number }
import ./syntax

// Whether a radial gradient's first argument is one of these, and not a stop.
pub fn is_shape(text: Str) -> Bool {
  first = text.words().first() else return false
  first is "circle" | "ellipse" | "at" | "in" or is_size_keyword(first) or starts_with_number(first)
}

fn is_size_keyword(word: Str) -> Bool {
  word is "closest-side" | "closest-corner" | "farthest-side" | "farthest-corner"
}

// An empty text gives CSS's defaults.
pub fn read(text: Str, is_repeating: Bool, box: BoxSize?, edit losses: List<Loss>) -> Ray
    fails Problem {
  words = text.words().list()
  if words.has("in") { fail :unsupported(text) }

  at = words.find("at") else words.size
  center = if at == words.size {
    Point { x: 0.0, y: 0.0 }
  } else {
    read_center(words[at + 1..], box, edit losses) else fail :bad_gradient(text)
  }

  (radii, sizing) = read_size(words[..at], center, box, edit losses) else fail :bad_gradient(text)
  Ray(center, radii, sizing, is_repeating)
}

fn read_center(words: [Str], box: BoxSize?, edit losses: List<Loss>) -> Point? fails Problem {
  if words.size is not 1 | 2 { return none }

  // Only keywords may come in either order.
  var across = words[0], down = words.get(1) else "center"
  if not words.any(word => starts_with_number(word))
      and (across is "top" | "bottom" or down is "left" | "right") {
    swap(edit across, edit down)
  }

  Point.from_shares(
    read_place(across, ["left", "center", "right"], box?.width, edit losses),
    read_place(down, ["top", "center", "bottom"], box?.height, edit losses),
  )
}

fn read_place(word: Str, keywords: [Str], side: Int?, edit losses: List<Loss>) -> F64
    fails Problem {
  if keywords.find(word) is some(index) { return F64(index) / 2.0 }
  read_length(word, side, edit losses)
}

// Returns a share of a side, which is this many pixels long.
fn read_length(word: Str, side: Int?, edit losses: List<Loss>) -> F64 fails Problem {
  read_share(word, side.map(pixels => F64(pixels)), edit losses)
}

// The shape may come before the size or after it.
fn read_size(
  words: [Str],
  center: Point,
  box: BoxSize?,
  edit losses: List<Loss>,
) -> (Radii, Sizing)? fails Problem {
  (shape, size) = if words.first() is some("circle" | "ellipse") {
    (words[0], words[1..])
  } else if words.last() is some("circle" | "ellipse") {
    (words[words.size - 1], words[..words.size - 1])
  } else {
    ("", words)
  }

  match size {
    [] => by_keyword("farthest-corner", shape == "circle", center, box else square)
    [word] if is_size_keyword(word) => by_keyword(word, shape == "circle", center, box else square)
    [radius] if shape != "ellipse" and not radius.ends_with("%") =>
      (Radii.circle(read_length(radius, box?.height, edit losses), box else square), :other)
    [across, down] if shape != "circle" => {
      x = read_length(across, box?.width, edit losses)
      (Radii { x, y: read_length(down, box?.height, edit losses) }, :stretched)
    }
    else => none
  }
}

fn by_keyword(keyword: Str, is_circle: Bool, center: Point, box: BoxSize) -> (Radii, Sizing) {
  sides = if keyword.starts_with("closest") {
    closest_sides(center)
  } else {
    farthest_sides(center)
  }

  // An ellipse through a corner has the proportions of the one that touches the sides.
  if not is_circle {
    return (if keyword.ends_with("corner") { sides.times(2.0.sqrt()) } else { sides }, :stretched)
  }

  (across, down) = (sides.x * box.ratio(), sides.y)
  (heights, sizing): (F64, Sizing) = match keyword {
    "closest-side" if sides.x.is_near(sides.y, 1e-12) => (min(across, down), :shorter_side)
    "closest-side" => (min(across, down), :other)
    "farthest-side" => (max(across, down), :other)
    "closest-corner" => (across.hypot(down), :other)
    else => (across.hypot(down), :farthest_corner)
  }

  (Radii.circle(heights, box), sizing)
}

pub fn write(ray: Ray, edit losses: List<Loss>) -> Text {
  (x, y) = ray.center.shares()
  center = "at {percent(x)} {percent(y)}"
  if ray.sizing == :farthest_corner { return "circle {center}" }

  radii = ray.to_ellipse(edit losses)
  "ellipse {percent(radii.x)} {percent(radii.y)} {center}"
}

fn percent(share: F64) -> Text { syntax.decimal(100.0 * share, 4) + "%" }

// A model of which targets have to refuse a gradient, and why. The others have to draw its picture.

import ../dialects/dialect { Dialect }
import ../tint { Gradient }
import ./boxes { Boxes }
import ./comparison { expect_only_listed_losses }
import ./joining_model { joined }
import ./screen { Picture }

// Only Android may refuse, and only for want of room.
pub fn expect_faithful_everywhere(text: Str, from: Dialect, boxes: Boxes) {
  stops = joined(Gradient.read(text, from, boxes.given).stops())
  for to in Dialect.all {
    if to == :android and stops.count(stop => 0 < stop.at < 1_000_000) > 1 {
      expect expect_only_listed_losses(text, from, to, boxes) fails :too_many_stops(_, 3)
    } else {
      _ = expect_only_listed_losses(text, from, to, boxes)
    }
  }
}

// Both are in millionths of the ray.
fn is_halfway(middle: Int, end: Int) -> Bool {
  middle < end and (F64(middle) - F64(end) / 2.0).abs() <= max(0.0001 * F64(end), 1.0)
}

// Whether the source has no stop or hint of its own at these millionths of the ray, in any repeat.
fn is_within_a_fade(picture: Picture, millionths: Int) -> Bool {
  (low, high) = picture.range()
  share = low + F64(millionths) / 1e6 * (high - low)
  own = picture.pins.map(pin => pin.at) + picture.pins.filter_map(pin => pin.hint)
  copies = own.flat_map(at => match picture.beyond {
    :padded => [at, at]
    :repeated => [at + (share - at).round(), at]
    :reflected => [at, -at].map(first => first + 2.0 * ((share - first) / 2.0).round())
  })

  not copies.any(at => at.is_near(share, 0.51e-6 * (high - low)))
}

// Says from the model's radii, and the stops that were read, just which targets have to refuse.
pub fn expect_radial_faithful_everywhere(text: Str, from: Dialect, boxes: Boxes) {
  picture = Picture.of(text, from, boxes.given)
  ratio = picture.across / F64(boxes.given.width) / (picture.down / F64(boxes.given.height))
  is_ellipse = min(ratio, 1.0 / ratio) < 0.9999
  at = joined(Gradient.read(text, from, boxes.given).stops()).map(stop => stop.at)
  has_rings = picture.beyond != :padded or Set.of(at).size < at.size
  outer = at.filter(position => position > 0)
  for to in Dialect.all {
    is_squeezed = is_ellipse and to is :android | :flutter
    if is_squeezed and has_rings {
      expect expect_only_listed_losses(text, from, to, boxes) fails :ellipse_with_rings
    } else if to == :android and outer.size > 2 {
      expect expect_only_listed_losses(text, from, to, boxes) fails :too_many_stops(_, 3)
    } else if to == :android and outer is [middle, end] and not is_halfway(middle, end) {
      if is_within_a_fade(picture, end) {
        expect expect_only_listed_losses(text, from, to, boxes) fails :not_halfway_to_cut
      } else {
        expect expect_only_listed_losses(text, from, to, boxes) fails :not_halfway
      }
    } else {
      expect expect_only_listed_losses(text, from, to, boxes).has(:ellipse_made_circle)
        == is_squeezed
    }
  }
}

// A straight blend tints a fade with the color of its transparent end, which a premultiplied one
// never shows. That fringe goes away if the end has the visible color, with no opacity.

import ../color/blend { blends_disagree }
import ../color/color { Color }
import ./stops { Stop }

// Returns stops whose fades to and from transparent look the same in either blend.
pub fn mend(stops: [Stop]) -> List<Stop> {
  var mended = List<Stop>()
  for index, stop in stops {
    before = if index > 0 { end_of_fade(stop, stops[index - 1]) } else { none }
    after = if index + 1 < stops.size { end_of_fade(stop, stops[index + 1]) } else { none }

    // A stop that ends two fades needs a copy for each, unless they agree.
    first = before else after else stop
    last = after else first
    if mended.last() != first { mended.push(first) }
    if last != first { mended.push(last) }
  }

  mended
}

// What to write for a transparent stop that fades to a visible neighbor. Otherwise it's none.
fn end_of_fade(stop: Stop, neighbor: Stop) -> Stop? {
  if stop.color.alpha > 0 or neighbor.color.alpha == 0 or stop.at == neighbor.at { return none }
  Stop { ..stop, color: Color { ..neighbor.color, alpha: 0 } }
}

// Whether some fade looks different in the two blends.
pub fn depends_on_blend(stops: [Stop]) -> Bool {
  (stops.size - 1).any_below(index => {
    (from, to) = (stops[index], stops[index + 1])
    from.at < to.at and blends_disagree(from.color, to.color)
  })
}

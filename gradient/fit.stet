// Fits a gradient to its box, since most platforms only take stops from 0 to 100%.

import ../color/blend { Blend }
import ../color/color { Color }
import ../outcome { Loss }
import ./knots { Knot, has_knot, knots_pass_over, rises }
import ./stops { whole }

// Returns the knots from 0 to `whole`, with one at each of those ends.
pub fn crop(knots: [Knot], blend: Blend, edit losses: List<Loss>) -> List<Knot> {
  require not knots.is_empty()
  proved require rises(knots)
  claim rises(result)
  claim result.size >= 2 and result[0].at == 0 and result[result.size - 1].at == whole
  claim every knot in knots {
    if 0 <= knot.at <= whole { has_knot(result, knot.at, knot.before, knot.after) }
  }

  claim every knot in result { knot.at == 0 or knot.at == whole or knots.has(knot) }
  claim if knots[0].at > 0 { result[0].after == knots[0].before }
  claim if knots[knots.size - 1].at < whole {
    result[result.size - 1].before == knots[knots.size - 1].after
  }

  var cropped: List<Knot> = [knot_at(knots, 0, blend, edit losses)]
  for index, knot in knots {
    invariant every kept in cropped, later in knots[index..] { kept.at == 0 or kept.at < later.at }
    invariant every done in knots[..index] {
      if 0 < done.at < whole { has_knot(cropped, done.at, done.before, done.after) }
    }

    if 0 < knot.at < whole { cropped.push(knot) }
  }

  cropped.push(knot_at(knots, whole, blend, edit losses))
  cropped
}

// Returns the knot at this position, or else one that could be added there and change nothing.
fn knot_at(knots: [Knot], at: Int, blend: Blend, edit losses: List<Loss>) -> Knot {
  proved require not knots.is_empty() and rises(knots)
  claim result.at == at
  claim every knot in knots {
    if knot.at == at { result == knot }
  }

  claim if at < knots[0].at { result.after == knots[0].before }
  claim if at > knots[knots.size - 1].at { result.before == knots[knots.size - 1].after }

  index = knots.find_where(knot => knot.at >= at) else return soft(at, knots[knots.size - 1].after)
  next = knots[index]
  if next.at == at { return next }
  if index == 0 { return soft(at, next.before) }

  previous = knots[index - 1]
  share = F64(at - previous.at) / F64(next.at - previous.at)
  soft(at, blend.mix(previous.after, next.before, share, edit losses))
}

fn soft(at: Int, color: Color) -> Knot { Knot { at, before: color, after: color } }

// Leaves out what makes no difference inside the box, so that it doesn't count against a target's
// limit: the outer side of each end, and knots within a stretch of one color. Every platform
// extends the first and the last color, so that includes the ends.
pub fn simplify(cropped: [Knot]) -> List<Knot> {
  proved require rises(cropped)
  proved require cropped.size >= 2 and cropped[0].at == 0 and cropped[cropped.size - 1].at == whole
  claim rises(result)
  claim every knot in result { 0 <= knot.at <= whole }
  claim every knot in result { knot.at == 0 or knot.at == whole or cropped.has(knot) }
  claim result.size >= 2 or (result.size == 1 and result[0].before != result[0].after)
  claim every knot in cropped {
    if 0 < knot.at < whole and knot.before != knot.after {
      has_knot(result, knot.at, knot.before, knot.after)
    }
  }

  // A gradient is never thinned out, and never refused for a knot that changes nothing.
  claim every index in 1..cropped.size - 1 {
    result.has(cropped[index]) == not is_in_one_color(cropped, index)
  }

  claim every index in 1..cropped.size - 1 {
    if is_in_one_color(cropped, index) {
      knots_pass_over(result, cropped[index].at, cropped[index].before)
    }
  }

  last = cropped.size - 1
  var kept = List<Knot>()
  if cropped[0].after != cropped[1].before { kept.push(soft(0, cropped[0].after)) }
  for index in 1..last {
    invariant if cropped[index - 1].after != cropped[index].before {
      kept.size >= 1
    } else {
      kept.size != 1 or kept[0].before != kept[0].after
    }

    knot = cropped[index]
    is_flat = cropped[index - 1].after == knot.before and knot.after == cropped[index + 1].before
    if knot.before != knot.after or not is_flat { kept.push(knot) }
  }

  if cropped[last - 1].after != cropped[last].before {
    kept.push(soft(whole, cropped[last].before))
  }

  // Even a gradient of one color has to be written with two stops.
  if kept.is_empty() { [soft(0, cropped[0].after), soft(whole, cropped[0].after)] } else { kept }
}

spec fn is_in_one_color(knots: [Knot], index: Int) -> Bool {
  require 0 < index < knots.size - 1

  color = knots[index - 1].after
  knots[index].before == color and knots[index].after == color and knots[index + 1].before == color
}

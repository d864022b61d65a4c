part proofs/unroll

import ../color/color { Color }
import ./knots { Knot, has_knot, rises }
import ./rounding { is_alone, merge_close }
import ./stops { step, whole }

// Repeats the stretch from the first knot to the last in both directions, until it covers the box.
pub fn unroll(knots: [Knot]) -> List<Knot> {
  require knots.size >= 2 and knots[0].at + step <= knots[knots.size - 1].at
  proved require rises(knots)
  claim rises(result) and not result.is_empty()
  claim every at: Int, before: Color, after: Color {
    if 0 < at < whole and repeats_at(knots, at, before, after) {
      has_knot(result, at, before, after) and is_alone(result, at)
    }
  }

  repeat(one_repeat(knots), knots[knots.size - 1].at - knots[0].at)
}

// The knots that each repeat has. Merging leaves about one for each step at most, so however
// crowded the stretch is, a few million cover the box.
fn one_repeat(knots: [Knot]) -> List<Knot> {
  proved require rises(knots) and knots.size >= 2
  spec last = knots.size - 1
  claim rises(result) and not result.is_empty() and result[0].at == knots[0].at
  claim every knot in result { knots[0].at <= knot.at < knots[last].at }
  claim every index in 0..last {
    if stays_alone(knots, index) {
      has_knot(result, knots[index].at, color_before(knots, index), knots[index].after)
        and is_clear(result, knots[last].at - knots[0].at, knots[index].at)
    }
  }

  // Where one repeat meets the next, the last color jumps to the first.
  var pattern = copy knots[..knots.size - 1]
  pattern[0].before = knots[knots.size - 1].before
  merge_close(pattern)
}

fn repeat(pattern: [Knot], period: Int) -> List<Knot> {
  proved require rises(pattern) and not pattern.is_empty()
  proved require every knot in pattern { pattern[0].at <= knot.at < pattern[0].at + period }
  claim rises(result) and not result.is_empty()
  claim every knot in pattern, count: Int {
    if 0 < knot.at + count * period < whole {
      has_knot(result, knot.at + count * period, knot.before, knot.after)
    }
  }

  claim every at: Int, count: Int {
    if is_clear(pattern, period, at) { is_alone(result, at + count * period) }
  }

  first = pattern[0]
  first_count = (-first.at).floor_div(period)
  end_count = (whole - first.at).ceil_div(period)

  var unrolled = List<Knot>()
  for count in first_count..end_count {
    invariant rises(unrolled) and every knot in unrolled { knot.at < first.at + count * period }
    invariant every done in first_count..count, knot in pattern {
      has_knot(unrolled, knot.at + done * period, knot.before, knot.after)
    }

    // Nothing but copies is added, so nothing can come near a knot that was clear of the others.
    invariant every knot in unrolled { is_copy(pattern, period, knot.at) }

    add_shifted(edit unrolled, pattern, count * period)
  }

  unrolled.push(Knot { ..first, at: first.at + end_count * period })

  prove every knot in pattern, count: Int {
    if 0 < knot.at + count * period < whole { first_count <= count < end_count }
  } by {
    in_range(first.at, period, knot.at, count)
  }

  prove every knot in unrolled { is_copy(pattern, period, knot.at) }
  prove every at: Int, count: Int {
    if is_clear(pattern, period, at) { is_alone(unrolled, at + count * period) }
  } by {
    copies_stay_apart(pattern, period, unrolled, at, count)
  }

  unrolled
}

fn add_shifted(edit knots: List<Knot>, pattern: [Knot], shift: Int) {
  claim knots.size == old knots.size + pattern.size
  claim every i in 0..old knots.size { knots[i] == (old knots)[i] }
  claim every i, knot in pattern {
    knots[old knots.size + i] == Knot { ..knot, at: knot.at + shift }
  }

  for knot in pattern { knots.push(Knot { ..knot, at: knot.at + shift }) }
}

// Whether a knot with these colors falls here when the knots are repeated without end, at least a
// step from any other.
pub spec fn repeats_at(knots: [Knot], at: Int, before: Color, after: Color) -> Bool {
  last = knots.size - 1
  last > 0 and any index in 0..last, count: Int {
    at == knots[index].at + count * (knots[last].at - knots[0].at)
      and before == color_before(knots, index)
      and after == knots[index].after
      and stays_alone(knots, index)
  }
}

spec fn color_before(knots: [Knot], index: Int) -> Color {
  require 0 <= index < knots.size

  knots[if index == 0 { knots.size - 1 } else { index }].before
}

// The first knot is also the last, once they're repeated.
spec fn stays_alone(knots: [Knot], index: Int) -> Bool {
  require 0 <= index < knots.size

  is_alone(knots, knots[index].at) and (index > 0 or is_alone(knots, knots[knots.size - 1].at))
}

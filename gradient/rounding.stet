// Rounds positions to the steps that a caller gets. That's done once, after any repeat is unrolled.

import ../color/color { Color }
import ./knots { Knot, has_knot, rises, rounds_to_knot }
import ./stops { nearest_step, step }

// Whether every knot is either here or at least a step away, and so can't round to the same place.
pub spec fn is_alone(knots: [Knot], at: Int) -> Bool {
  every knot in knots { knot.at == at or (knot.at - at).abs() >= step }
}

// Moves each knot to its nearest step. Those that meet there become one.
pub fn round_knots(knots: [Knot]) -> List<Knot> {
  proved require rises(knots)
  claim rises(result) and result.is_empty() == knots.is_empty()
  claim every knot in result { knot.at % step == 0 }
  claim every knot in knots {
    if is_alone(knots, knot.at) {
      has_knot(result, nearest_step(knot.at), knot.before, knot.after)
    }
  }

  claim every at: Int, before: Color, after: Color {
    if rounds_to_knot(knots, at, before, after) { has_knot(result, at, before, after) }
  }

  merge_close(knots).map(knot => Knot { ..knot, at: nearest_step(knot.at) })
}

// Joins the knots that round to the same step, at the first one's position. As with stops that
// share a position, only the outer two colors can be seen.
pub fn merge_close(knots: [Knot]) -> List<Knot> {
  proved require rises(knots)
  claim rises(result) and result.first()?.at == knots.first()?.at
  claim every i in 0..result.size, j in i + 1..result.size {
    nearest_step(result[i].at) < nearest_step(result[j].at)
  }

  claim every kept in result {
    any knot in knots { knot.at == kept.at }
  }

  claim every knot in knots {
    if is_alone(knots, knot.at) { has_knot(result, knot.at, knot.before, knot.after) }
  }

  claim every at: Int, before: Color, after: Color {
    if rounds_to_knot(knots, at, before, after) {
      any kept in result {
        nearest_step(kept.at) == at and kept.before == before and kept.after == after
      }
    }
  }

  var merged = List<Knot>()
  for index, knot in knots {
    invariant every i in 0..merged.size, j in i + 1..merged.size {
      nearest_step(merged[i].at) < nearest_step(merged[j].at)
    }

    invariant index == 0
      or nearest_step(merged[merged.size - 1].at) == nearest_step(knots[index - 1].at)

    // Each one that's kept has the outer colors of the knots so far that round to its step.
    invariant every i in 0..index, kept in merged {
      at = nearest_step(knots[i].at)
      if at == nearest_step(kept.at) {
        (kept.before == knots[i].before or (i > 0 and nearest_step(knots[i - 1].at) == at))
          and (kept.after == knots[i].after
            or (i + 1 < index and nearest_step(knots[i + 1].at) == at))
      }
    }

    invariant every done in knots[..index] {
      any kept in merged { nearest_step(kept.at) == nearest_step(done.at) }
    }

    if merged.last() is some(last) and nearest_step(last.at) == nearest_step(knot.at) {
      merged[merged.size - 1].after = knot.after
    } else {
      merged.push(knot)
    }
  }

  merged
}

import ../color/color { Color }
import ./knots { Knot, has_knot, rises }
import ./rounding { is_alone, merge_close }
import ./stops { step, whole }

// Repeats the stretch from the first knot to the last in both directions, until it covers the box.
pub fn unroll(knots: [Knot]) -> List<Knot> {
  require knots.size >= 2 and knots[0].at + step <= knots[knots.size - 1].at
  proved require rises(knots)
  claim rises(result) and not result.is_empty()
  claim every at: Int, before: Color, after: Color {
    if 0 < at < whole and repeats_at(knots, at, before, after) {
      has_knot(result, at, before, after)
    }
  }

  first = knots[0]
  last = knots[knots.size - 1]
  period = last.at - first.at

  // Where one repeat meets the next, the last color jumps to the first. Merging leaves about one
  // knot for each step at most, so however crowded the stretch is, a few million will do.
  seam = Knot { ..first, before: last.before }
  pattern = merge_close([seam] + knots[1..knots.size - 1])
  first_count = (-first.at).floor_div(period)
  end_count = (whole - first.at).ceil_div(period)

  var unrolled = List<Knot>()
  for count in first_count..end_count {
    invariant rises(unrolled) and every knot in unrolled { knot.at < first.at + count * period }
    invariant every done in first_count..count, knot in pattern {
      has_knot(unrolled, knot.at + done * period, knot.before, knot.after)
    }

    add_shifted(edit unrolled, pattern, count * period)
  }

  unrolled.push(Knot { ..seam, at: seam.at + end_count * period })

  prove every index in 0..pattern.size, count: Int {
    if 0 < knots[index].at + count * period < whole { first_count <= count < end_count }
  } by {
    in_range(first.at, period, knots[index].at, count)
  }

  prove every index in 0..pattern.size, count: Int {
    if 0 < knots[index].at + count * period < whole {
      has_knot(
        unrolled,
        knots[index].at + count * period,
        pattern[index].before,
        knots[index].after,
      )
    }
  }

  unrolled
}

proof fn in_range(start: Int, period: Int, at: Int, count: Int) {
  require start <= at < start + period
  claim if 0 < at + count * period < whole {
    (-start).floor_div(period) <= count < (whole - start).ceil_div(period)
  }
}

fn add_shifted(edit knots: List<Knot>, pattern: [Knot], shift: Int) {
  claim knots.size == old knots.size + pattern.size
  claim every i in 0..old knots.size { knots[i] == (old knots)[i] }
  claim every i, knot in pattern {
    knots[old knots.size + i] == Knot { ..knot, at: knot.at + shift }
  }

  for knot in pattern { knots.push(Knot { ..knot, at: knot.at + shift }) }
}

// Whether a knot with these colors falls here when the knots are repeated without end.
pub spec fn repeats_at(knots: [Knot], at: Int, before: Color, after: Color) -> Bool {
  last = knots.size - 1
  last > 0 and any index in 0..last, count: Int {
    at == knots[index].at + count * (knots[last].at - knots[0].at)
      and before == knots[if index == 0 { last } else { index }].before
      and after == knots[index].after
  }
}

// Why the repeats cover the box, and why a knot that's alone in one is alone in them all.

part of unroll

// Whether the other knots are at least a step away, in this repeat and in those beside it.
spec fn is_clear(pattern: [Knot], period: Int, at: Int) -> Bool {
  is_alone(pattern, at) and every knot in pattern { (knot.at - at).abs() + step <= period }
}

spec fn is_copy(pattern: [Knot], period: Int, at: Int) -> Bool {
  any knot in pattern, count: Int { at == knot.at + count * period }
}

proof fn in_range(start: Int, period: Int, at: Int, count: Int) {
  require start <= at < start + period
  claim if 0 < at + count * period < whole {
    (-start).floor_div(period) <= count < (whole - start).ceil_div(period)
  }
}

proof fn copies_stay_apart(pattern: [Knot], period: Int, copies: [Knot], at: Int, count: Int) {
  require is_clear(pattern, period, at), every knot in copies { is_copy(pattern, period, knot.at) }
  claim is_alone(copies, at + count * period)
}

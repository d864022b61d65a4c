// Why an edge that repeating stops show is one that their knots repeat.

part of resolve

// What `from_stops` keeps of the stops.
spec fn are_knots_of(knots: [Knot], stops: [FineStop]) -> Bool {
  rises(knots)
    and knots.size > 0
    and stops.size > 0
    and knots[0].at == stops[0].at
    and knots[knots.size - 1].at == stops[stops.size - 1].at
    and (every at: Int, before: Color, after: Color {
      if has_run(stops, at, before, after) { has_knot(knots, at, before, after) }
    })
    and every at: Int {
      if stands_apart(stops, at) { is_alone(knots, at) }
    }
}

proof fn edge_repeats(stops: [FineStop], knots: [Knot], at: Int, before: Color, after: Color) {
  require are_knots_of(knots, stops), shows_edge(stops, true, at, before, after)
  claim before != after and repeats_at(knots, at, before, after)

  spec start = stops[0].at
  spec end = stops[stops.size - 1].at
  prove every count: Int {
    if start < end
        and at == start + count * (end - start)
        and has_seam(stops, before, after)
        and stands_apart(stops, start)
        and stands_apart(stops, end) {
      repeats_at(knots, at, before, after)
    }
  } by {
    prove every i in 0..stops.size {
      if is_run(stops, 0, i) { has_run(stops, start, stops[0].color, stops[i].color) }
    }

    prove every i in 0..stops.size {
      if is_run(stops, i, stops.size - 1) {
        has_run(stops, end, stops[i].color, stops[stops.size - 1].color)
      }
    }

    prove knots[0].after == after and knots[knots.size - 1].before == before
    knot_repeats(knots, 0, count, at, before, after)
  }

  prove every source in start + 1..end, count: Int {
    if at == source + count * (end - start)
        and has_edge(stops, source, before, after)
        and stands_apart(stops, source) {
      repeats_at(knots, at, before, after)
    }
  } by {
    prove has_knot(knots, source, before, after) and is_alone(knots, source)
    prove every index, knot in knots {
      if knot.at == source and knot.before == before and knot.after == after {
        repeats_at(knots, at, before, after)
      }
    } by {
      knot_repeats(knots, index, count, at, before, after)
    }
  }
}

proof fn knot_repeats(knots: [Knot], index: Int, count: Int, at: Int, before: Color, after: Color) {
  require 0 <= index < knots.size - 1, Int.min_value() <= count <= Int.max_value()
  require at == knots[index].at + count * (knots[knots.size - 1].at - knots[0].at)
  require is_alone(knots, knots[index].at), index > 0 or is_alone(knots, knots[knots.size - 1].at)
  require before == knots[if index == 0 { knots.size - 1 } else { index }].before
  require after == knots[index].after
  claim repeats_at(knots, at, before, after)
}

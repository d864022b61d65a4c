// Mends fades to transparent. A straight blend tints a fade with the color of its transparent end,
// which a premultiplied one never shows. That fringe goes away if the end has the visible color,
// with no opacity.

part proofs/mending

import ../color/blend { blends_disagree, looks_the_same }
import ../color/color { Color }
import ./knots { is_run }
import ./stops { FineStop, is_resolved, runs_forward }

// Returns stops whose fades to and from transparent look the same in either blend.
pub fn mend(stops: [FineStop]) -> List<FineStop> {
  proved require is_resolved(stops) and stops[0].at < stops[stops.size - 1].at
  claim is_resolved(result)
  claim mends_fades(stops, result)
  claim keeps_edges(stops, result)
  claim adds_only_copies(stops, result)

  var mended = List<FineStop>()

  // Where each stop's first and last copies went.
  spec var starts: [Int] = []
  spec var ends: [Int] = []
  for index in 0..stops.size {
    invariant starts.size == index and is_traced(stops, mended, starts, ends)
    invariant mended.size <= index + range_list(0, index).count(i => needs_a_copy(stops, i))

    (first, last) = sides_of(stops, index)
    if mended.last() != first { mended.push(first) }
    spec starts = starts + [mended.size - 1]
    if last != first { mended.push(last) }
    spec ends = ends + [mended.size - 1]
  }

  proof trace_shows_mending(stops, mended, starts, ends)
  mended
}

// What a stop has to be for the fade before it, and for the one after it.
fn sides_of(stops: [FineStop], index: Size) -> (FineStop, FineStop) {
  require index < stops.size
  claim are_sides_of(stops, index, result.0, result.1)
  claim (result.0 != result.1) == needs_a_copy(stops, index)

  stop = stops[index]
  before = if index > 0 { end_of_fade(stop, stops[index - 1]) } else { none }
  after = if index + 1 < stops.size { end_of_fade(stop, stops[index + 1]) } else { none }
  (before else after else stop, after else before else stop)
}

// What to write for a transparent stop that fades to a visible neighbor. Otherwise it's none.
fn end_of_fade(stop: FineStop, neighbor: FineStop) -> FineStop? {
  if stop.color.alpha > 0 or neighbor.color.alpha == 0 or stop.at == neighbor.at { return none }
  FineStop { ..stop, color: Color { ..neighbor.color, alpha: 0 } }
}

// Whether some fade looks different in the two blends.
pub fn depends_on_blend(stops: [FineStop]) -> Bool {
  claim result == has_tinted_fade(stops)

  (stops.size - 1).any_below(index => {
    (from, to) = (stops[index], stops[index + 1])
    from.at < to.at and blends_disagree(from.color, to.color)
  })
}

pub spec fn has_tinted_fade(stops: [FineStop]) -> Bool {
  any i in 1..stops.size {
    (from, to) = (stops[i - 1], stops[i])
    from.at < to.at and not looks_the_same(from.color, to.color, from.color, to.color)
  }
}

pub spec fn is_mending_of(stops: [FineStop], mended: [FineStop]) -> Bool {
  mends_fades(stops, mended) and keeps_edges(stops, mended) and adds_only_copies(stops, mended)
}

// Each fade is still there. One with a transparent end looks the same in a straight blend as it
// did in a premultiplied one.
spec fn mends_fades(stops: [FineStop], mended: [FineStop]) -> Bool {
  every i in 1..stops.size {
    (from, to) = (stops[i - 1], stops[i])
    from.at == to.at or any j in 1..mended.size {
      is_written_as(stops, i - 1, mended[j - 1])
        and is_written_as(stops, i, mended[j])
        and if from.color.alpha == 0 or to.color.alpha == 0 {
          looks_the_same(from.color, to.color, mended[j - 1].color, mended[j].color)
        }
    }
  }
}

// Each position that has stops keeps the colors on both sides of it.
spec fn keeps_edges(stops: [FineStop], mended: [FineStop]) -> Bool {
  every first in 0..stops.size, last in first..stops.size {
    if is_run(stops, first, last) {
      any start in 0..mended.size, end in start..mended.size {
        is_run(mended, start, end)
          and is_written_as(stops, first, mended[start])
          and is_written_as(stops, last, mended[end])
      }
    }
  }
}

// No stop is made up, and the only extra ones are those that two fades can't share.
spec fn adds_only_copies(stops: [FineStop], mended: [FineStop]) -> Bool {
  mended.size <= stops.size + range_list(0, stops.size).count(i => needs_a_copy(stops, i))
    and every written in mended {
      any i in 0..stops.size { is_written_as(stops, i, written) }
    }
}

spec fn needs_a_copy(stops: [FineStop], index: Int) -> Bool {
  fades_in(stops, index, index - 1)
    and fades_in(stops, index, index + 1)
    and Color { ..stops[index - 1].color, alpha: 0 } != Color { ..stops[index + 1].color, alpha: 0 }
}

// Whether `written` is this stop. One that fades in may have any fully transparent color.
spec fn is_written_as(stops: [FineStop], index: Int, written: FineStop) -> Bool {
  require 0 <= index < stops.size

  if fades_in(stops, index, index - 1) or fades_in(stops, index, index + 1) {
    written.at == stops[index].at and written.color.alpha == 0
  } else {
    written == stops[index]
  }
}

// Whether this stop is fully transparent, and fades to a neighbor that's visible.
spec fn fades_in(stops: [FineStop], index: Int, neighbor: Int) -> Bool {
  0 <= index < stops.size
    and 0 <= neighbor < stops.size
    and stops[index].at != stops[neighbor].at
    and stops[index].color.alpha == 0
    and stops[neighbor].color.alpha > 0
}

// Why the stops that `mend` writes have the source's fades and edges.

part of mending

spec fn are_sides_of(stops: [FineStop], index: Int, first: FineStop, last: FineStop) -> Bool {
  0 <= index < stops.size
    and is_written_as(stops, index, first)
    and is_written_as(stops, index, last)
    and (if fades_in(stops, index, index - 1) {
      first.color == Color { ..stops[index - 1].color, alpha: 0 }
    })
    and (if fades_in(stops, index, index + 1) {
      last.color == Color { ..stops[index + 1].color, alpha: 0 }
    })
}

// Whether the copies of each stop so far run from its start to its end. They follow those of the
// stop before, or else share a copy with it.
spec fn is_traced(stops: [FineStop], mended: [FineStop], starts: [Int], ends: [Int]) -> Bool {
  starts.size == ends.size
    and starts.size <= stops.size
    and mended.size == (if ends.size == 0 { 0 } else { ends[ends.size - 1] + 1 })
    and every i in 0..starts.size {
      0 <= starts[i] <= ends[i] < mended.size
        and (if i == 0 { starts[i] == 0 } else { ends[i - 1] <= starts[i] <= ends[i - 1] + 1 })
        and are_sides_of(stops, i, mended[starts[i]], mended[ends[i]])
    }
}

proof fn trace_shows_mending(stops: [FineStop], mended: [FineStop], starts: [Int], ends: [Int]) {
  require runs_forward(stops), runs_forward(mended)
  require starts.size == stops.size, is_traced(stops, mended, starts, ends)
  claim mends_fades(stops, mended)
  claim keeps_edges(stops, mended)

  // A run begins with its first stop's first copy, and ends with its last stop's last.
  prove every first in 0..stops.size, last in first..stops.size {
    if is_run(stops, first, last) { is_run(mended, starts[first], ends[last]) }
  }
}

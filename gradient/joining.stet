// Joins neighbors that are fully transparent. Nothing shows between them, however they're spelled,
// so where a target blends by opacity and is short of room, they can be one color.

import ../color/color { Color, looks_alike }
import ./stops { FineStop, is_resolved, runs_forward, whole }

// Gives transparent neighbors the first one's color, and leaves out those that then change nothing.
pub fn join(stops: [FineStop]) -> List<FineStop> {
  proved require is_resolved(stops)
  claim is_resolved(result)
  claim is_joining_of(stops, result)

  var joined = List<FineStop>(), color = stops[0].color
  for index, stop in stops {
    invariant runs_forward(joined) and every kept in joined {
      any done in stops[..index] { kept.at == done.at }
    }

    // The last one that was kept stands for the stop before, if that was needed.
    invariant if index > 0 and is_beside_color(stops, index - 1) {
      joined.size > 0 and shows_the_same(stops[index - 1], joined[joined.size - 1])
    } else {
      joined.size == 0 or joined[joined.size - 1].color.alpha == 0
    }

    invariant has_visible_pairs_of(stops[..index], joined) and has_visible_pairs_of(joined, stops)

    // A transparent one was kept for the visible stop before it, or for the one that comes next.
    invariant if joined.size > 0 and joined[joined.size - 1].color.alpha == 0 {
      color == joined[joined.size - 1].color
        and (is_visible(stops, index) or is_visible(joined, joined.size - 2))
    }

    // Only the last gap may still be waiting for the visible stop after it.
    invariant every j in 1..joined.size {
      if is_gap(joined, j) {
        is_between_colors(joined, j)
          or (j == joined.size - 1
            and is_visible(stops, index)
            and is_visible(joined, j - 2)
            and joined[j - 1].at < joined[j].at)
      }
    }

    if not color.looks_like(stop.color) { color = stop.color }

    written = FineStop { ..stop, color }
    is_repeated = color.alpha == 0 and joined.last() == written
    if is_beside_color(stops, index) and not is_repeated { joined.push(written) }
  }

  // Even a gradient that shows nothing has to be written with two stops.
  if joined.is_empty() {
    [FineStop { color, at: 0 }, FineStop { color, at: whole }]
  } else {
    joined
  }
}

// Whether this stop or one of its neighbors is visible.
fn is_beside_color(stops: [FineStop], index: Size) -> Bool {
  is_visible(stops, index - 1) or is_visible(stops, index) or is_visible(stops, index + 1)
}

fn is_visible(stops: [FineStop], index: Int) -> Bool {
  stops.get(index) is some(stop) and stop.color.alpha > 0
}

// The two have the same fades and edges, apart from those that show nothing, and `joined` spends no
// stop on those.
pub spec fn is_joining_of(stops: [FineStop], joined: [FineStop]) -> Bool {
  has_visible_pairs_of(stops, joined)
    and has_visible_pairs_of(joined, stops)
    and if every stop in stops { stop.color.alpha == 0 } {
      joined.size == 2 and joined[0].at == 0 and joined[1].at == whole
    } else {
      every j in 1..joined.size {
        if is_gap(joined, j) { is_between_colors(joined, j) }
      }
    }
}

spec fn is_gap(stops: [FineStop], end: Int) -> Bool {
  0 < end < stops.size and stops[end - 1].color.alpha == 0 and stops[end].color.alpha == 0
}

// A gap only needs its two stops if it has a length, and something visible on each side.
spec fn is_between_colors(stops: [FineStop], end: Int) -> Bool {
  1 < end < stops.size - 1
    and stops[end - 1].at < stops[end].at
    and stops[end - 2].color.alpha > 0
    and stops[end + 1].color.alpha > 0
}

spec fn has_visible_pairs_of(stops: [FineStop], other: [FineStop]) -> Bool {
  every i in 1..stops.size {
    if stops[i - 1].color.alpha > 0 or stops[i].color.alpha > 0 {
      any j in 1..other.size {
        shows_the_same(stops[i - 1], other[j - 1]) and shows_the_same(stops[i], other[j])
      }
    }
  }
}

spec fn shows_the_same(stop: FineStop, other: FineStop) -> Bool {
  stop.at == other.at and looks_alike(stop.color, other.color)
}

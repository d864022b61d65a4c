// Where a gradient's own line lies on the one that runs from corner to corner, or on its ray.

import ../outcome { Problem }
import ./stops { FineStop, Position, far, runs_forward, step, whole }

pub data Span { start: Position, end: Position } where start <= end

// Moves stops from the line onto this span. Those of a reflected line go on for a second length.
pub fn Span.lay(self, stops: [FineStop]) -> List<FineStop> fails Problem {
  proved require runs_forward(stops) and every stop in stops { 0 <= stop.at <= 2 * whole }
  claim if @has_room() { succeeds }
  claim if succeeds { @lays(stops, result) and runs_forward(result) }

  var laid = List<FineStop>()
  for index, stop in stops {
    invariant @lays(stops[..index], laid)

    offset =
      (@end - @start).mul_div(stop.at, whole, :half_up) else panic("a period is two lines at most")
    laid.push(FineStop { color: stop.color, at: Position.of(@start + offset) else fail :bad_line })
  }

  laid
}

pub spec fn Span.lays(self, stops: [FineStop], laid: [FineStop]) -> Bool {
  laid.size == stops.size and every i in 0..stops.size {
    laid[i].color == stops[i].color and laid[i].at == @landing(stops[i].at)
  }
}

// The nearest position in the box to this one on the line.
pub spec fn Span.landing(self, at: Int) -> Int {
  opaque

  claim if at == 0 { result == @start }
  claim if at == whole { result == @end }
  claim if at == 2 * whole { result == 2 * @end - @start }

  @start + ((@end - @start) * at + whole / 2).floor_div(whole)
}

// Whether two places on the line are the same, or else are at least a step apart in the box.
pub spec fn Span.keeps_apart(self, at: Int, other: Int) -> Bool {
  opaque

  at == other or (@end - @start) * (at - other).abs() >= step * whole
}

// Whether even a reflection of the line ends at a position.
pub spec fn Span.has_room(self) -> Bool { 2 * @end - @start <= far }

proof fn keeps_order(span: Span, at: Int, other: Int) {
  about span.landing(at), span.landing(other)
  claim if at <= other { span.landing(at) <= span.landing(other) }
  claim if at < other and span.keeps_apart(at, other) {
    span.landing(at) + step <= span.landing(other)
  }
}

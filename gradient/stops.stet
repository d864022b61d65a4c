// Color stops, and the positions that an author left implied.

import ../color/color { Color }

// The length of a gradient's line, which crosses the whole box. Positions are whole numbers so that
// the two stops of a hard edge are exactly equal, whatever is done to them.
pub const whole = 1_000_000_000_000

// The positions that a caller gets are multiples of this, which is 0.0001% of the line. The finer
// ones are for working, since an error in a repeat's length is multiplied by the number of repeats.
pub const step = whole / 1_000_000

// This is a million lines from the box, which leaves room to add and subtract positions.
pub const far = 1_000_000 * whole

// A place on the line, in trillionths of its length.
pub type Position = Int where -far <= it <= far

// Rounds a share of the line to the nearest position, or returns none if it's absurdly far away.
pub fn position(share: F64) -> Position? { Position.of(try (share * F64(whole)).round().to_int()) }

// A half goes up.
pub fn nearest_step(at: Int) -> Int {
  claim result % step == 0 and -step < 2 * (result - at) <= step

  (at + step / 2).floor_div(step) * step
}

// A stop as the library works with it. A caller gets a `Stop`, whose position is in steps.
pub data FineStop { color: Color, at: Position }

// A stop as its author wrote it, perhaps with no position or with one that runs backward.
pub data Mark { color: Color, at: Position? }

pub spec fn runs_forward(stops: [FineStop]) -> Bool {
  every i in 0..stops.size, j in i..stops.size { stops[i].at <= stops[j].at }
}

// What every platform asks of a gradient's stops, with each on a step.
pub spec fn is_resolved(stops: [FineStop]) -> Bool {
  stops.size >= 2
    and runs_forward(stops)
    and every stop in stops { 0 <= stop.at <= whole and stop.at % step == 0 }
}

// The largest position that's written on a mark up to `index`.
pub spec fn furthest(marks: [Mark], index: Int) -> Int {
  written = marks.get(index)?.at
  if index <= 0 { return written else 0 }
  if written is some(at) { max(at, furthest(marks, index - 1)) } else { furthest(marks, index - 1) }
}

// Gives each stop a position by CSS's rules. The ends default to 0 and `whole`, a stop that's
// behind an earlier one moves up to it, and the others are spaced evenly between their neighbors.
pub fn place(marks: [Mark]) -> List<FineStop> {
  claim runs_forward(result)
  claim result.size == marks.size
  claim every i, mark in marks { result[i].color == mark.color }
  claim every i in 0..marks.size {
    if marks[i].at is not none { result[i].at == furthest(marks, i) }
  }

  first = marks.first() else return []
  var stops: List<FineStop> = [FineStop { color: first.color, at: first.at else 0 }]
  for index in 1..marks.size {
    invariant 1 <= stops.size <= index
    invariant stops[stops.size - 1].at == furthest(marks, index - 1) or index == marks.size
    invariant every i in stops.size..index { marks[i].at is none }

    if marks[index].at is none and index < marks.size - 1 { continue }

    start = stops[stops.size - 1].at
    end = max(start, marks[index].at else whole)
    stops.append(spread(marks[stops.size..=index], start, end))
  }

  stops
}

// Spaces stops evenly after `start`, with the last of them at `end`.
fn spread(marks: [Mark], start: Position, end: Position) -> List<FineStop> {
  require start <= end

  List.filled_by(marks.size, index => {
    offset = (end - start).mul_div(index + 1, marks.size, :half_up) else never
    FineStop { color: marks[index].color, at: start + offset }
  })
}

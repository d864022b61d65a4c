import ./direction { square }
import ./grays { gray }

// Each stop is a percentage and a level of gray. The line is horizontal.
fn moved(from: F64, to: F64, stops: [(Int, u8)], spread: Spread) -> List<(Int, u8)> {
  line = Line { start: Point { x: from, y: 0.3 }, end: Point { x: to, y: 0.3 }, slant: :stretched }
  given =
    stops.map(((percent, level)) => FineStop { color: gray(level), at: percent * (whole / 100) })
  var losses = List<Loss>()
  draft = line.draft(given, spread, :straight, square, edit losses)
  draft.stops.map(stop => (stop.at / (whole / 100), stop.color.red))
}

test "a short line's stops cover only its part of the box" {
  expect moved(0.0, 1.0, [(0, 1), (50, 2), (50, 3)], :pad) == [(50, 1), (75, 2), (75, 3)]
  expect moved(0.0, -0.5, [(0, 1), (100, 2)], :pad) == [(50, 1), (75, 2)]
}

test "nothing fades beyond the line's ends" {
  expect moved(0.0, 1.0, [(-100, 0), (100, 20)], :pad) == [(50, 10), (100, 20)]
}

test "the whole line repeats, or goes there and back" {
  stops: List<(Int, u8)> = [(20, 1), (100, 2)]
  expect moved(-1.0, 0.0, stops, :repeat) == [(0, 1), (10, 1), (50, 2)]
  expect moved(-1.0, 0.0, stops, :mirror) == [(0, 1), (10, 1), (50, 2), (50, 2), (90, 1), (100, 1)]
}

test "a line has to have a length that can be measured" {
  expect moved(0.0, each(0.0, 1e300), [(0, 1), (100, 2)], :pad) fails :bad_line
}

test "a line that's made to cross a box does so" (
  degrees: u16,
  slant: Slant,
  width: u8,
  height: u8,
) {
  box = BoxSize { width: Int(width) + 1, height: Int(height) + 1 }
  expect Line.across(Direction(F64(degrees), slant), box).span(box) == Span { start: 0, end: whole }
}

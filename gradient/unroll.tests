import ./grays { gray }

// Each knot is a percentage, and the levels of gray before and after it.
fn unrolled(knots: [(Int, u8, u8)]) -> List<(Int, u8, u8)> {
  var given = List<Knot>()
  for (percent, before, after) in knots {
    given.push(Knot { at: percent * (whole / 100), before: gray(before), after: gray(after) })
  }

  unroll(given).map(knot => (knot.at / (whole / 100), knot.before.red, knot.after.red))
}

test "each repeat has the inner edges, and one where it meets the next" {
  expect unrolled([(0, 1, 1), (25, 2, 3), (50, 4, 4)])
    == [(0, 4, 1), (25, 2, 3), (50, 4, 1), (75, 2, 3), (100, 4, 1)]
}

test "repeats reach both ends of the box, wherever the first one was written" {
  start = each(-1190, 10, 70, 6010)
  expect unrolled([(start, 1, 1), (start + 60, 2, 2)])
    == [(-50, 2, 1), (10, 2, 1), (70, 2, 1), (130, 2, 1)]
}

import ./grays { gray }

// Each knot is a position in tenths of a step, and the levels of gray before and after it.
fn rounded(knots: [(Int, u8, u8)]) -> List<(Int, u8, u8)> {
  given = knots.map(((tenths, before, after)) => {
    Knot { at: tenths * step / 10, before: gray(before), after: gray(after) }
  })

  round_knots(given).map(knot => (knot.at * 10 / step, knot.before.red, knot.after.red))
}

test "a knot goes to the nearest step, and a half goes up" {
  expect rounded([(-15, 1, 2), (4, 3, 4), (5, 5, 6)]) == [(-10, 1, 2), (0, 3, 4), (10, 5, 6)]
}

test "knots that round to the same step keep their outer colors" {
  expect rounded([(6, 1, 1), (10, 2, 3), (14, 4, 4), (15, 5, 5)]) == [(10, 1, 4), (20, 5, 5)]
}

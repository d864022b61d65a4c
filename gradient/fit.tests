import ./grays { gray }

// Each knot is a percentage, and the levels of gray before and after it.
fn fitted(knots: [(Int, u8, u8)]) -> List<(Int, u8, u8)> {
  var losses = List<Loss>(), given = List<Knot>()
  for (percent, before, after) in knots {
    given.push(Knot { at: percent * (whole / 100), before: gray(before), after: gray(after) })
  }

  kept = simplify(crop(given, :straight, edit losses))
  kept.map(knot => (knot.at / (whole / 100), knot.before.red, knot.after.red))
}

test "a fade that leaves the box is cut at the color that it had there" {
  expect fitted([(-100, 0, 0), (300, 200, 200)]) == [(0, 50, 50), (100, 100, 100)]
}

test "a hard edge at an end shows only its inner side" {
  expect fitted([(0, 1, 2), (100, 3, 4)]) == [(0, 2, 2), (100, 3, 3)]
}

test "a stretch of one color needs no knots inside it" {
  expect fitted([(0, 1, 1), (20, 1, 1), (50, 1, 2), (100, 2, 2)]) == [(50, 1, 2)]
  expect fitted([(20, 1, 1), (50, 1, 1), (80, 2, 2)]) == [(50, 1, 1), (80, 2, 2)]
}

test "a gradient that's all outside the box is one color" {
  expect fitted([(150, 1, 2), (200, 3, 3)]) == [(0, 1, 1), (100, 1, 1)]
  expect fitted([(-50, 1, 2), (-10, 3, 4)]) == [(0, 4, 4), (100, 4, 4)]
}

const wide = BoxSize { width: 400, height: 300 }

test "a direction along a side is the same everywhere" {
  var losses = List<Loss>()
  degrees = each(0.0, 90.0, 180.0, 270.0)
  changed = Direction(degrees, each(Slant.all)).with_slant(each(Slant.all), wide, edit losses)
  expect changed.degrees == degrees and losses.is_empty()
}

test "a diagonal tilts one way when it's stretched, and the other when it's anchored" {
  expect Direction(45.0, :stretched).on_screen(wide).degrees.is_near(36.8699, 0.0001)
  expect Direction(45.0, :anchored).on_screen(wide).degrees.is_near(53.1301, 0.0001)
  expect Direction(45.0, each(Slant.all)).on_screen(square).degrees == 45.0
}

test "a change of slant is a loss" {
  var losses = List<Loss>()
  _ = Direction(-30.0, :fixed).with_slant(:anchored, square, edit losses)
  expect losses == [:slant_tied_to_box]
}

test "the line reaches from corner to corner" {
  expect Direction(90.0, :fixed).length_in(wide).is_near(400.0, 0.0001)
  expect Direction(135.0, :anchored).length_in(wide).is_near(500.0, 0.0001)
}

// The positions are in steps.
fn placed(positions: [Int?]) -> List<Int> {
  black = Color { red: 0, green: 0, blue: 0 }
  marks = positions.map(at => Mark { color: black, at: at.map(steps => Position(steps * step)) })
  place(marks).map(stop => nearest_step(stop.at) / step)
}

test placed {
  [none, none]                 => [0, 1_000_000]
  [none, none, none, none]     => [0, 333_333, 666_667, 1_000_000]
  [400_000, none, none, none]  => [400_000, 600_000, 800_000, 1_000_000]
  [-500_000, none, none]       => [-500_000, 250_000, 1_000_000]
  [none, -50, 1_500_000, none] => [0, 0, 1_500_000, 1_500_000]
  [800, none, 200, none, 1000] => [800, 800, 800, 900, 1000]
  [none, 500_000, 0, none]     => [0, 500_000, 500_000, 1_000_000]
}

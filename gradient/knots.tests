const red = Color { red: 255, green: 0, blue: 0 }
const green = Color { red: 0, green: 255, blue: 0 }
const blue = Color { red: 0, green: 0, blue: 255 }

fn merged(stops: [(Color, Int)]) -> List<(Color, Int)> {
  knots = from_stops(stops.map(((color, at)) => FineStop { color, at }))
  to_stops(knots).map(stop => (stop.color, Int(stop.at)))
}

test "a hard edge keeps both of its stops" {
  stops = [(red, 0), (green, 5), (blue, 5), (red, 6), (green, 6)]
  expect merged(stops) == stops
}

test "a stop that's hidden inside a hard edge is left out" {
  expect merged([(red, 5), (green, 5), (blue, 5)]) == [(red, 5), (blue, 5)]
  expect merged([(red, 5), (green, 5), (red, 5)]) == [(red, 5)]
}

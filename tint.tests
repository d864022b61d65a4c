fn converted(text: Str, from: Dialect, to: Dialect) -> Text { convert(text, from, to).text }

test "the declared dialect decides which digits are the opacity" {
  expect converted("#11223344", :css, :android) == "#44112233"
  expect converted("#11223344", :android, :css) == "#22334411"
  expect converted("#11223344", :xaml, :android) == "#11223344"
  expect converted(" #32BCAD\n", :css, :flutter) == "Color(0xff32bcad)"
  expect converted("Color(0x8032BCAD)", :flutter, :css) == "#32bcad80"
}

test "a Flutter color without its opacity is refused" {
  expect convert("Color(0xff0000)", :flutter, :css) fails :bad_color(_)
}

test "a gradient can be read once and then looked at" {
  box_size = BoxSize { width: 400, height: 300 }
  gradient = Gradient.read("linear-gradient(to top right, red, lime, blue)", :css, box_size)
  expect gradient.stops().map(stop => Int(stop.at)) == [0, 500_000, 1_000_000]
  expect gradient.degrees().is_near(36.8699, 0.0001)
}

test "the limit is on the stops that are needed after unrolling" {
  gradient = Gradient.read("repeating-linear-gradient(red 0 25%, blue 25% 50%)", :css)
  expect gradient.write(:css, 6) succeeds
  expect gradient.write(:css, 5) fails :too_many_stops(6, 5)
}

test "a caller can tell a radial gradient from a linear one" {
  gradient = Gradient.read("radial-gradient(37.5% 25% at 12.5% 0, red, blue 200%)", :css)
  radial = gradient.radial() else panic("it's radial")
  expect (radial.center_x, radial.center_y, radial.radius_x, radial.radius_y)
    == (0.125, 0.0, 0.375, 0.25)
  expect (F64(gradient.stops()[1].at) / 1e6 * radial.ray_length).is_near(2.0, 0.00001)
  expect gradient.degrees() fails :no_direction
  expect Gradient.read("linear-gradient(red, blue)", :css).radial() is none
}

test "losses are listed in the order in which they arise" {
  text = "linear-gradient(100deg, rgb(300 0 0 / 0.5), blue)"
  expect convert(text, :css, :android).losses
    == [:color_clamped, :color_rounded, :slant_tied_to_box, :angle_rounded]
  expect convert(text, :css, :flutter).losses
    == [:color_clamped, :color_rounded, :blend_differs, :slant_tied_to_box]
}

import ../gradient/direction { BoxSize }
import ../outcome { Loss }
import ../tint { Gradient, Options, convert }

// Returns what's between the result's parentheses.
fn rewritten(text: Str, options: Options = Options {}) -> (Text, List<Loss>) {
  converted = convert(text, :css, :css, options)
  (copy converted.text.trim_prefix("linear-gradient(").trim_suffix(")"), converted.losses)
}

test "implied positions are filled in" {
  expect rewritten("linear-gradient(red, lime 40%, blue, #000)")
    == ("to bottom, #ff0000 0%, #00ff00 40%, #0000ff 70%, #000000 100%", [])
}

test "each way of writing a hard edge gives two stops at one position" {
  stops = each("red 50%, blue 50%", "red 50%,blue 0", "RED 0 50%, rgb(0,0,255)50% 100%")
  expect rewritten("linear-gradient({stops})") == ("to bottom, #ff0000 50%, #0000ff 50%", [])
}

fn direction(text: Str) -> Text { rewritten("linear-gradient({text}, red, blue)").0.cut(',').0 }

test direction {
  "to left"        => "to left"
  "TO Right\n Top" => "to top right"
  "0"              => "to top"
  "0.25turn"       => "to right"
  "45deg"          => "45deg"
  "-100.5deg"      => "259.5deg"
}

test "an angle gets more than three places only in a box that's too thin for those" {
  source = "linear-gradient(179.9776deg, red 25%, blue 25%)"
  (width, height, degrees) = each((360, 48, "179.978"), (1, 2560, "179.978"), (2560, 1, "179.9776"))
  expect rewritten(source, Options { box_size: BoxSize { width, height } })
    == ("{degrees}deg, #ff0000 25%, #0000ff 25%", [])
}

test "a hint becomes a stop of the halfway color" {
  expect rewritten("linear-gradient(#000, 25%, #222)")
    == ("to bottom, #000000 0%, #111111 25%, #222222 100%", [:hint_approximated])
  expect rewritten("linear-gradient(#000, 50%, #222)").1.is_empty()
  expect rewritten("linear-gradient(#222, 25%, #222)").1.is_empty()
}

test "a hint that touches a stop is a hard edge" {
  stops = each("red 30%, 0, blue", "red, 30%, blue 30%", "red 30%, 30%, blue 30%")
  expect rewritten("linear-gradient({stops})") == ("to bottom, #ff0000 30%, #0000ff 30%", [])
}

test "a hint has to be between two stops" {
  stops = each("5%, red, blue", "red, blue, 5%", "red, 5%, 6%, blue")
  expect rewritten("linear-gradient({stops})") fails :bad_gradient(_)
}

test "stops outside the box are cut off" {
  expect rewritten("linear-gradient(#000 -100%, #fff 100%)")
    == ("to bottom, #808080 0%, #ffffff 100%", [:cropped, :color_rounded])
}

test "a repeating gradient is unrolled" {
  expect rewritten("repeating-linear-gradient(#000, #222 40%)")
    == (
      "to bottom, #000000 0%, #222222 40%, #000000 40%, #222222 80%, #000000 80%, #111111 100%",
      [:unrolled],
    )
}

test "pixels need a box, and repeats that fill it leave no sliver" {
  text = "repeating-linear-gradient(90deg, #000 0px, #fff 100px)"
  expect rewritten(text) fails :needs_box("100px")
  expect rewritten(text, Options { box_size: BoxSize { width: 300, height: 20 } })
    == (
      "to right, #000000 0%, #ffffff 33.3333%, #000000 33.3333%, #ffffff 66.6667%, "
        + "#000000 66.6667%, #ffffff 100%",
      [:pixels_tied_to_box, :unrolled],
    )
}

test "stripes of one pixel stay on their pixels across a wide screen" {
  text = "repeating-linear-gradient(90deg, #000 0 1px, #fff 1px 2px)"
  stops = Gradient.read(text, :css, BoxSize { width: 2560, height: 48 }).stops()
  expect stops.size == 2 * 2559
  for index, stop in stops {
    expect F64(stop.at).is_near(F64(index / 2 + 1) * 1e6 / 2560.0, 0.5)
  }
}

test "an edge between a percentage and pixels is hard" {
  options = Options { box_size: BoxSize { width: 256, height: 48 } }
  expect rewritten("linear-gradient(90deg, red 0.390625%, blue 1px)", options).0
    == "to right, #ff0000 0.3906%, #0000ff 0.3906%"
}

test "stops that round to one position keep their outer two colors" {
  expect rewritten(
    "linear-gradient(#000, red 49.99996%, lime 50%, blue 50.00004%, #fff 50.00005%)"
  ).0 == "to bottom, #000000 0%, #ff0000 50%, #0000ff 50%, #ffffff 50.0001%"
  expect rewritten("linear-gradient(#000, red 49.99996%, lime 50%, red 50.00004%, #fff)").0
    == "to bottom, #000000 0%, #ff0000 50%, #ffffff 100%"
}

test "a short repeat that's crowded with stops is still quick" {
  stops = List.filled_by(20_000, index => "{["red", "blue"][index % 2]} {F64(index) / 1e8}%")
  text = "repeating-linear-gradient({stops.join(", ")})"
  expect Gradient.read(text, :css).stops().size <= 2_000_000
}

test "what can't be converted is refused, with the part that's at fault" {
  expect rewritten("conic-gradient(red, blue)") fails :unsupported("conic-gradient")
  expect rewritten("linear-gradient(in oklab, red, blue)") fails :unsupported("in oklab")
  expect rewritten("linear-gradient(to top bottom, red, blue)") fails :bad_direction(_)
  expect rewritten("linear-gradient(red 12,5%, blue)") fails :bad_position("12")
  expect rewritten("linear-gradient(red 2em, blue)") fails :bad_position("2em")
  expect rewritten("linear-gradient(red 1e300%, blue)") fails :bad_position("1e300%")
  expect rewritten("linear-gradient(red 1% 2% 3%, blue)") fails :bad_position("1% 2% 3%")
  expect rewritten("linear-gradient(red, azul)") fails :bad_color("azul")
  expect rewritten("linear-gradient(to top, red)") fails :too_few_stops
  expect rewritten("repeating-linear-gradient(red 5%, blue 5%)") fails :empty_repeat
  expect rewritten("repeating-linear-gradient(red, blue 0.00009%)") fails :empty_repeat
  expect rewritten("linear-gradient(red, blue), linear-gradient(red, blue)") fails :bad_gradient(_)
}

import ../gradient/direction { BoxSize }
import ../outcome { Converted }
import ../tint { Gradient, Options, convert }
import ./boxes { button }

const colors = "colors: [Colors.black, Colors.white]"

fn to_css(arguments: Str) -> Converted { convert("LinearGradient({arguments})", :flutter, :css) }

test "a hard edge is written as two equal stops" {
  converted = convert("linear-gradient(#32bcad80 25%, #fff 0, #000)", :css, :flutter)
  expect converted.text
    == "LinearGradient(begin: Alignment.topCenter, end: Alignment.bottomCenter, "
      + "colors: [Color(0x8032bcad), Color(0xffffffff), Color(0xff000000)], stops: [0.25, 0.25, 1])"
  expect converted.losses.is_empty()
}

test "formatted Dart is read" {
  text = """
    const LinearGradient(
      begin: const Alignment(0.0, 1.0),
      end: Alignment.center,
      colors: <Color>[
        Color(0xFF32BCAD),
        const Color.fromARGB(255, 0, 0, 0),
      ],
      stops: const <double>[0.5, 0.2],
    )
    """
  expect convert(text, :flutter, :css)
    == Converted { text: "linear-gradient(to top, #32bcad 25%, #000000 25%)", losses: [] }
}

test "a stop that's a float's noise beyond the line is at its end" {
  expect to_css("{colors}, stops: [-0.0000001, 1.0000001]") == to_css(colors)
  expect to_css("{colors}, stops: [0, 1.000001]") fails :bad_position("1.000001")
}

test "a gradient that repeats or mirrors is unrolled" {
  expect to_css("{colors}, end: Alignment.center, tileMode: TileMode.repeated").text
    == "linear-gradient(to right, #000000 0%, #ffffff 50%, #000000 50%, #ffffff 100%)"
  expect to_css("{colors}, end: Alignment.center, tileMode: TileMode.mirror") == Converted {
    text: "linear-gradient(to right, #000000 0%, #ffffff 50%, #000000 100%)",
    losses: [:unrolled],
  }
}

test "three repeats that fill the box need only six stops" {
  third = "end: Alignment(-0.3333333333333333, 0), tileMode: TileMode.repeated"
  expect convert("LinearGradient({colors}, {third})", :flutter, :css, Options { max_stops: 6 })
    == Converted {
      text: "linear-gradient(to right, #000000 0%, #ffffff 33.3333%, #000000 33.3333%, "
        + "#ffffff 66.6667%, #000000 66.6667%, #ffffff 100%)",
      losses: [:unrolled],
    }
}

test "a diagonal is matched in the box that's given" {
  text = "LinearGradient(begin: Alignment.bottomLeft, end: Alignment.topRight, {colors})"
  options = Options { box_size: BoxSize { width: 400, height: 300 } }
  expect convert(text, :flutter, :flutter, options).losses.is_empty()
  expect convert(text, :flutter, :css, options) == Converted {
    text: "linear-gradient(53.13deg, #000000 0%, #ffffff 100%)",
    losses: [:slant_tied_to_box],
  }
}

test "points get more than six places only in a box that's too thin for those" {
  source = "linear-gradient(to bottom right, red 25%, blue 25%)"
  expect convert(source, :css, :flutter, Options { box_size: button }).text
    .contains("end: Alignment(0.034934, 1.965066)")

  // With six, the first two moved the edge, and the last lost it and was all blue.
  (width, height) = each((1, 26), (1920, 4), (2560, 1))
  box_size = BoxSize { width, height }
  written = convert(source, :css, :flutter, Options { box_size }).text
  expect Gradient.read(written, :flutter, box_size).stops() == Gradient.read(source, :css).stops()
}

test "a slanted line that's off the diagonals is only kept for one shape of box" {
  text = "LinearGradient(begin: Alignment.topCenter, {colors})"
  expect convert(text, :flutter, :flutter).losses == [:slant_tied_to_box]
}

test "a fade to another color's transparent is listed as a loss only on the way out of Flutter" {
  expect convert("linear-gradient(red, transparent)", :css, :flutter).losses.is_empty()
  expect to_css("colors: [Colors.white, Colors.transparent]").losses == [:blend_differs]

  stops = each("red, #f000", "red 50%, transparent 50%")
  expect convert("linear-gradient({stops})", :css, :flutter).losses.is_empty()
}

test "what can't be converted is refused" {
  expect convert("SweepGradient({colors})", :flutter, :css) fails :unsupported("SweepGradient")
  expect to_css("{colors}, transform: GradientRotation(1)") fails :unsupported("transform")
  expect to_css("{colors}, tileMode: TileMode.decal") fails :unsupported("TileMode.decal")
  expect to_css("{colors}, begin: AlignmentDirectional(0, 1)") fails :bad_direction(_)
  expect to_css("{colors}, begin: Alignment.centerRight") fails :bad_line
  expect to_css("{colors}, stops: [0]") fails :bad_gradient("[0]")
  expect to_css("{colors}, stops: [0, 100]") fails :bad_position("100")
  expect to_css("{colors}, {colors}") fails :bad_gradient("colors")
  expect to_css("colors: palette[0]") fails :bad_gradient("palette[0]")
  expect to_css(each("[]", "colors: [", "colors: [Colors.black] * 2")) fails :bad_gradient(_)
  expect to_css("{colors}, begin: start") fails :bad_direction("start")
  expect to_css(each("", "colors: []")) fails :too_few_stops
}

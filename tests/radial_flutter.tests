import ../dialects/dialect { Dialect }
import ../gradient/direction { BoxSize }
import ../outcome { Converted, Loss }
import ../tint { Options, convert }

const colors = "colors: [Color(0xffff0000), Color(0xff0000ff)]"

fn in_box(width: Int, height: Int) -> Options { Options { box_size: BoxSize { width, height } } }

fn from_css(arguments: Str, options: Options = Options {}) -> Converted {
  convert("radial-gradient({arguments})", :css, :flutter, options)
}

fn from_flutter(arguments: Str, to: Dialect = :css, options: Options = Options {}) -> Converted {
  convert("RadialGradient({arguments})", :flutter, to, options)
}

test "a circle is written with its radius at the farthest corner" {
  // That's 304.1381 pixels away, so white is at 15 and blue at 50.
  source = "circle closest-side at 25% 50%, red, white 30%, blue"
  expect from_css(source, in_box(400, 100)) == Converted {
    text: "RadialGradient(center: Alignment(-0.5, 0), radius: 3.041381, colors: [Color(0xffff0000), "
      + "Color(0xffffffff), Color(0xff0000ff)], stops: [0, 0.04932, 0.164399])",
    losses: [:radii_tied_to_box],
  }
}

test "rings are unrolled out to the corner, and count toward the limit" {
  source = "repeating-radial-gradient(circle at 0 0, red 0 10px, blue 10px 20px)"
  (red, blue) = ("Color(0xffff0000)", "Color(0xff0000ff)")
  expect convert(source, :css, :flutter, Options { ..in_box(30, 40), max_stops: 8 }) == Converted {
    text: "RadialGradient(center: Alignment.topLeft, radius: 1.666667, "
      + "colors: [{red}, {blue}, {blue}, {red}, {red}, {blue}, {blue}, {red}], "
      + "stops: [0.2, 0.2, 0.4, 0.4, 0.6, 0.6, 0.8, 0.8])",
    losses: [:pixels_tied_to_box, :unrolled],
  }

  expect convert(source, :css, :flutter, Options {
    ..in_box(30, 40),
    max_stops: 7,
  }) fails :too_many_stops(8, 7)

  expect convert(source, :css, :flutter) fails :needs_box("10px")
}

test "an ellipse becomes the circle of the same area" {
  // Blue is at 0.707107 * 1.414214 of the shorter side, which is 100 pixels.
  expect from_css("closest-side, red, blue", in_box(400, 100)) == Converted {
    text: "RadialGradient(center: Alignment.center, radius: 1.414214, {colors}, stops: [0, 0.707107])",
    losses: [:ellipse_made_circle, :radii_tied_to_box],
  }
}

test "an ellipse with a hard edge or repeats is refused" {
  source = each(
    "radial-gradient(closest-side, red 50%, blue 50%)",
    "repeating-radial-gradient(closest-side, red, blue, red)",
  )
  expect convert(source, :css, :flutter, in_box(400, 100)) fails :ellipse_with_rings
  expect convert(source, :css, :flutter, in_box(100, 100)) succeeds
}

test "an ellipse whose ring is smoothed, however narrowly, becomes a circle" {
  expect from_css("#32bcad 49.5%, white 50%", in_box(360, 48)) == Converted {
    text: "RadialGradient(center: Alignment.center, radius: 1.936492, "
      + "colors: [Color(0xff32bcad), Color(0xffffffff)], stops: [0.495, 0.5])",
    losses: [:ellipse_made_circle, :radii_tied_to_box],
  }

  expect from_css("#32bcad 50%, white 50%", in_box(360, 48)) fails :ellipse_with_rings
}

test "an edge that doesn't show in the box doesn't stop an ellipse" {
  expect from_css("lime 0, red 0, blue 100%, lime 100%", in_box(400, 100)) succeeds
}

test "radii within 0.01% of each other are a circle" {
  (near, far) =
    each((in_box(10_000, 9999), in_box(9999, 9998)), (in_box(9999, 10_000), in_box(9998, 9999)))
  expect from_css("red 50%, blue 50%", near).losses == [:radii_tied_to_box]
  expect from_css("red 50%, blue 50%", far) fails :ellipse_with_rings
}

test "a mirrored gradient is reflected out to the corner" {
  // The corners are 50 pixels away.
  expect from_flutter("radius: 0.25, {colors}, tileMode: TileMode.mirror", :css, in_box(60, 80))
    == Converted {
      text: "radial-gradient(ellipse 83.3333% 62.5% at 50% 50%, "
        + "#ff0000 0%, #0000ff 30%, #ff0000 60%, #0000ff 90%, #5500aa 100%)",
      losses: [:unrolled, :radii_tied_to_box],
    }
}

test "the radius is half of the shorter side unless it says otherwise" {
  expect from_flutter(colors, :css, in_box(80, 60)).text
    == "radial-gradient(ellipse 62.5% 83.3333% at 50% 50%, #ff0000 0%, #0000ff 60%)"
}

test "a share of the shorter side is kept for any box" {
  expect from_flutter("center: Alignment(2, -0.3), {colors}", :flutter, in_box(360, 48)).losses
    .is_empty()
  expect from_css("circle closest-side at 30% 70%, red, blue", in_box(360, 48)).losses.is_empty()
}

test "a circle that's cut at the corner is only kept for one shape of box" {
  expect from_flutter("{colors}, tileMode: TileMode.repeated", :flutter).losses
    == [:unrolled, :color_rounded, :radii_tied_to_box]
  expect from_flutter("radius: 1, {colors}, stops: [1, 1]", :flutter).losses == [:radii_tied_to_box]
  expect from_css("circle closest-side, red 200%, blue 200%").losses
    == [:cropped, :radii_tied_to_box]
}

test "what can't be converted is refused" {
  expect from_flutter("radius: {each(0, -1)}, {colors}") fails :bad_ray
  expect from_flutter("radius: size, {colors}") fails :bad_radius("size")
  expect from_flutter("focal: Alignment.topLeft, {colors}") fails :unsupported("focal")
  expect from_flutter("focalRadius: 0.1, {colors}") fails :unsupported("focalRadius")
  expect from_flutter("begin: Alignment.center, {colors}") fails :unsupported("begin")
  expect from_flutter("center: middle, {colors}") fails :bad_position("middle")
  expect from_flutter("stops: [0, 1.2], {colors}") fails :bad_position("1.2")
  expect from_flutter("") fails :too_few_stops
}

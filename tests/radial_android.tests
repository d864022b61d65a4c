import ../dialects/dialect { Dialect }
import ../gradient/direction { BoxSize }
import ../outcome { Converted }
import ../tint { Options, convert }
import ./boxes { button, card }

const two_colors = `android:startColor="#ff0000" android:endColor="#0000ff"`

const three_colors =
  `android:startColor="#ff0000" android:centerColor="#ffffff" android:endColor="#0000ff"`

fn from_css(arguments: Str, box_size: BoxSize = card) -> Converted {
  convert("radial-gradient({arguments})", :css, :android, Options { box_size })
}

fn from_android(attributes: Str, to: Dialect = :flutter) -> Converted {
  options = Options { box_size: button }
  convert("<gradient android:type=\"radial\" {attributes}/>", :android, to, options)
}

fn circle(x: Str, radius: Str, colors: Str) -> Text {
  "<gradient android:type=\"radial\" android:centerX=\"{x}\" android:centerY=\"0.5\" "
    + "android:gradientRadius=\"{radius}\" {colors}/>"
}

test "a circle's middle stop has to be halfway out" {
  expect from_css("circle closest-side at 25% 50%, red, white, blue")
    == Converted { text: circle("0.25", "50%p", three_colors), losses: [:radii_tied_to_box] }
  expect from_css("circle closest-side at 25% 50%, red, white 30%, blue") fails :not_halfway
}

// The ray is 206.155 pixels long.
test "halfway is to 0.01% of the radius, or to 0.0001% of the ray if that's more" {
  (size, near, far) = each(
    ("900px", 0.01, 0.0101),
    ("50px", 0.01, 0.0101),
    ("1px", 0.0206, 0.0207),
    ("0.013px", 1.5858, 1.5859),
  )
  expect from_css("{size}, red, white {50.0 + each(-near, 0.0, near)}%, blue") succeeds
  expect from_css("{size}, red, white {50.0 + each(-far, far)}%, blue") fails :not_halfway
}

test "the radius ends at the last stop, and a stop is added at the center" {
  expect from_css("100px, red 40%, blue 80%").text
    == circle("0.5", "80%p", three_colors.replace("#ffffff", "#ff0000"))
  expect from_css("100px, red, blue 150%, blue 200%").text == circle("0.5", "150%p", two_colors)
}

test "more than three stops are refused, counting the center" {
  expect from_css("circle, red 20%, white 50%, blue") fails :too_many_stops(4, 3)
  late = "radial-gradient(circle, red 50%, blue)"
  expect convert(late, :css, :android, Options { max_stops: 2 }) fails :too_many_stops(3, 2)
}

test "a ring's hard edge is refused, and not softened" {
  expect from_css("circle, red {each("50%", "0.0001%", "0.0002%")}, blue 0") fails :not_halfway
  expect from_css("circle, lime, red {each("50%", "0.0001%")}, blue 0") fails :not_halfway
  expect from_css("circle, red 50%, blue 0, lime") fails :too_many_stops(4, 3)
}

test "an ellipse becomes the circle of the same area, unless it has rings" {
  expect from_css("closest-side, red, blue") == Converted {
    text: circle("0.5", "100%p", two_colors),
    losses: [:ellipse_made_circle, :radii_tied_to_box],
  }

  expect from_css("closest-side, red 50%, blue 50%") fails :ellipse_with_rings
  repeats = "repeating-radial-gradient(red, blue 9%)"
  expect convert(repeats, :css, :android, Options { box_size: card }) fails :ellipse_with_rings
}

test "an ellipse's rings are given as the reason before the count of stops" {
  stops = "red, lime 30%, blue 30%, white"
  expect from_css(stops, button) fails :ellipse_with_rings
  expect from_css("circle, {stops}", button) fails :too_many_stops(4, 3)
}

test "the center color is halfway out, wherever the center is" {
  // The farthest corner is 288.9983 pixels away, so white is at 24 and blue at 48.
  expect from_android(`android:centerX="0.2" android:gradientRadius="100%p" ` + three_colors)
    == Converted {
      text: "RadialGradient(center: Alignment(-0.6, 0), radius: 6.020797, colors: [Color(0xffff0000), "
        + "Color(0xffffffff), Color(0xff0000ff)], stops: [0, 0.083045, 0.166091])",
      losses: [],
    }
}

test "a circle of any size comes back as it was written" {
  text = circle(each("-3", "0.2", "1.5"), each("0.01%p", "33.3%p", "50%p", "9000%p"), three_colors)
  expect convert(text, :android, :android, Options { box_size: button })
    == Converted { text, losses: [] }
}

test "the center may be a percentage, and the angle changes nothing" {
  attributes =
    `android:centerX="-20%" android:angle="30" android:gradientRadius="9%p" ` + two_colors
  expect from_android(attributes, :android).text == circle("-0.2", "9%p", two_colors)
}

test "only a radius above zero in %p is read" {
  radius = each("24dp", "24", "50%", "@dimen/glow")
  expect from_android("android:gradientRadius='{radius}'") fails :bad_radius(_)
  expect from_android(
    each("", "android:gradientRadius='0%p'", "android:gradientRadius='-5%p'")
  ) fails :bad_ray
}

test "what else can't be converted is refused" {
  expect from_android("android:gradientRadius='5%p' android:centerY='4dp'") fails :bad_position(
    "4dp"
  )
  expect from_android("android:gradientRadius='5%p' android:useLevel='true'") fails :unsupported(_)
}

const square = BoxSize { width: 200, height: 200 }

fn refusal(text: Str, from: Dialect = :css) -> Text {
  options = Options { box_size: square }
  (convert(text, from, :android, options) catch problem { return "{problem}" }).text
}

const after_cut = "the last fade was cut, and the middle stop isn't halfway to the cut, "
  + "which is where Android draws it"

const without_cut = "the middle stop isn't halfway out, which is where Android draws it"

test "a refusal says so if the last fade was cut" {
  stops = each("red, lime 85px, blue 170px", "red, lime 60%, blue 120%")
  expect refusal("radial-gradient(circle, {stops})") == after_cut

  // XAML's fade is cut at its radius, and a repeat at the corner.
  brush =
    "<RadialGradientBrush><GradientStop Color='Red'/><GradientStop Color='Lime' Offset='0.6'/>"
      + "<GradientStop Color='Blue' Offset='1.2'/></RadialGradientBrush>"
  expect refusal(brush, :xaml) == after_cut
  expect refusal("repeating-radial-gradient(circle, red, lime 60%, red 120%)") == after_cut
}

test "it doesn't if the circle ends at one of its own stops, whatever else was cut" {
  stops = each(
    "red, lime 30%, blue",
    "red -20%, lime 30%, blue",
    "red, lime 30%, blue 100%, blue 120%",
    "red, lime 30%, blue 100%, white 120%",
    "red, lime 30%, blue 80% 110%, white 120%",
  )
  expect refusal("radial-gradient(circle, {stops})") == without_cut
  expect refusal("repeating-radial-gradient(circle, red -100%, lime -70%, red 0)") == without_cut
}

test "a fade that's inside the circle's own radius isn't cut" {
  expect from_css("circle 170px, red, lime, blue", square).text
    == circle("0.5", "85%p", three_colors.replace("#ffffff", "#00ff00"))
}

test "a fade that's cut at a brush's radius is written if its middle stop is halfway to the cut" {
  brush =
    `<RadialGradientBrush><GradientStop Color="Red"/><GradientStop Color="Lime" Offset="0.5"/>`
      + `<GradientStop Color="Blue" Offset="1.5"/></RadialGradientBrush>`
  colors = `android:startColor="#ff0000" android:centerColor="#00ff00" android:endColor="#008080"`
  expect convert(brush, :xaml, :android) == Converted {
    text: circle("0.5", "50%p", colors),
    losses: [:cropped, :color_rounded, :radii_tied_to_box],
  }
}

const strip = BoxSize { width: 1920, height: 8 }

fn from_strip(middle: Str) -> Converted {
  call = "RadialGradient(radius: 120.001042, colors: [Color(0xffff0000), Color(0xff00ff00), "
    + "Color(0xff0000ff)], stops: [0, {middle}, 0.004167])"
  convert(call, :flutter, :android, Options { box_size: strip })
}

test "a middle stop within 0.0001% of the ray from halfway counts as being there" {
  expect from_strip(each("0.002083", "0.0020825", "0.0020845")) == Converted {
    text: circle("0.5", "50.004434%p", three_colors.replace("#ffffff", "#00ff00")),
    losses: [],
  }

  expect from_strip(each("0.00208", "0.00208249", "0.00208451")) fails :not_halfway
}

test "every whole radius comes back from Flutter in a thin box" {
  options = Options { box_size: each(strip, BoxSize { width: 360, height: 4 }) }
  there = convert(circle("0.5", "{each(1..=100)}%p", three_colors), :android, :flutter, options)
  back = convert(there.text, :flutter, :android, options)
  expect there.losses.is_empty() and back.losses.is_empty()
  expect back.text.ends_with(three_colors + "/>")
}

test "a circle so tiny that rounding gives it a hard edge doesn't come back" {
  tiny = circle("0.5", "0.015%p", three_colors.replace("#ffffff", "#00ff00"))
  there = convert(tiny, :android, :flutter, Options { box_size: strip })
  expect there == Converted {
    text: "RadialGradient(center: Alignment.center, radius: 120.001042, colors: [Color(0xffff0000), "
      + "Color(0xff00ff00), Color(0xff0000ff)], stops: [0, 0.000001, 0.000001])",
    losses: [],
  }

  expect convert(there.text, :flutter, :android, Options { box_size: strip }) fails :not_halfway
}

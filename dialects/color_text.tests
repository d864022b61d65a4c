fn as_css(text: Str, dialect: Dialect) -> (Text, List<Loss>) {
  var losses = List<Loss>()
  color = read(text, dialect, edit losses)
  (write(color, :css), losses)
}

test as_css {
  "RGB(50, 188, 173)", :css                     => ("#32bcad", [])
  "rgb(100% 0% 20% / 40%)", :android            => ("#ff003366", [])
  "rgba(0,0,0,.5)", :css                        => ("#00000080", [:color_rounded])
  "rgb(30% 10% 70%)", :css                      => ("#4d1ab3", [:color_rounded])
  "rgb(300 -1 0 / 1e308)", :css                 => ("#ff0000", [:color_clamped])
  "hsl(120, 100%, 50%)", :css                   => ("#00ff00", [])
  "hsl(-0.25turn 100 40)", :xaml                => ("#6600cc", [])
  "hsla(210, 50%, 40%, 0.2)", :css              => ("#33669933", [])
  "hsv(60, 100%, 80%)", :css                    => ("#cccc00", [])
  "hsb(200 75 80)", :flutter                    => ("#3399cc", [])
  "hwb(0 20% 40%)", :css                        => ("#993333", [])
  "hwb(90 60% 90%)", :css                       => ("#666666", [])
  "RebeccaPurple", :css                         => ("#663399", [])
  "transparent", :css                           => ("#00000000", [])
  "Transparent", :xaml                          => ("#ffffff00", [])
  "Color(0x1122AAbb)", :flutter                 => ("#22aabb11", [])
  "const Color (\n  0x11223344,\n)", :flutter   => ("#22334411", [])
  "Colors.white", :flutter                      => ("#ffffff", [])
  "Colors.black", :flutter                      => ("#000000", [])
  "Colors.transparent", :flutter                => ("#00000000", [])
  "const Color.fromARGB(1, 2, 3, 4,)", :flutter => ("#02030401", [])
  "Color.fromRGBO(1, 2, 3, 0.2)", :flutter      => ("#01020333", [])
}

test "what isn't a color in CSS is refused" {
  text = each(
    "",
    "verde",
    "currentcolor",
    "var(--a)",
    "rgb(1, 2)",
    "rgb(1 2 3 4)",
    "rgba(0, 0, 0, 0,5)",
    "rgb(nan 0 0)",
    "rgb(1e999 0 0)",
    "hsl(10% 0 0)",
    "oklch(0.5 0.1 20)",
    "Color(0xff000000)",
  )
  expect as_css(text, :css) fails :bad_color(_)
}

test "what isn't a color in Flutter is refused" {
  text = each("#fff", "green", "Colors.green", "Color(255)", "Color.fromARGB(256, 0, 0, 0)")
  expect as_css(text, :flutter) fails :bad_color(_)
}

test "hexadecimal with a wrong digit or a wrong length is refused" {
  digits = each("ff00gg00", "ff000", "ff00000", "ff0000000")
  expect as_css("#" + digits, each(Dialect.all)) fails :bad_color(_)
  expect as_css("Color(0x{digits})", :flutter) fails :bad_color(_)
}

test "every color reads back in every dialect" (color: Color, dialect: Dialect) {
  var losses = List<Loss>()
  expect read(write(color, dialect), dialect, edit losses) == color
  expect losses.is_empty()
}

// Returns what std's parser of CSS colors makes of this color, and of those a hair to either side
// of it, since that parser may leave a tie between two levels to a float's noise.
fn reference(function: Str, angle: Int, second: Int, third: Int) -> List<[u8; 3]> {
  [-0.0001, 0.0, 0.0001].map(nudge => {
    text = "{function}({angle} {F64(second) - nudge}% {F64(third) + nudge}%)"
    color = colors.parse(text) else panic("that's a color")
    [color.red(), color.green(), color.blue()]
  })
}

type Percent = Int where 0 <= it <= 100

test "hues agree with std's parser" (angle: i16, second: Percent, third: Percent) {
  for function in ["hsl", "hwb"] {
    var losses = List<Loss>()
    color = read("{function}({angle} {second}% {third}%)", :css, edit losses)
    expected = reference(function, angle, second, third)
    for index, channel in [color.red, color.green, color.blue] {
      expect expected.any(channels => channels[index] == channel)
    }
  }
}

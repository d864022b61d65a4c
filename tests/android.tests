import ../dialects/dialect { Dialect }
import ../gradient/direction { BoxSize }
import ../outcome { Converted, Loss }
import ../tint { Options, convert }
import ./boxes { button }

fn from_css(arguments: Str, options: Options = Options {}) -> Converted {
  convert("linear-gradient({arguments})", :css, :android, options)
}

fn to_css(attributes: Str) -> Text { convert("<gradient {attributes}/>", :android, :css).text }

test "a color that starts late takes the center stop" {
  expect from_css("#11223344 30%, #112233") == Converted {
    text: `<gradient android:angle="270" android:startColor="#44112233" android:centerColor="#44112233"`
      + ` android:centerX="0.3" android:endColor="#112233"/>`,
    losses: [],
  }
}

test "more than three stops are refused, counting the ends" {
  expect from_css("red, lime, blue, red") fails :too_many_stops(4, 3)
  expect from_css("red 20%, blue 80%") fails :too_many_stops(4, 3)
  expect from_css("red, red 20%, red 40%, blue") succeeds
}

test "a hard edge is refused, and not softened" {
  expect from_css("red 50%, blue 50%") fails :too_many_stops(4, 3)
}

test "the caller can lower the limit, but can't raise it" {
  expect from_css("red, lime, blue", Options { max_stops: 2 }) fails :too_many_stops(3, 2)
  expect from_css("red, lime, blue, red", Options { max_stops: 9 }) fails :too_many_stops(4, 3)
}

fn angle(direction: Str, width: Int) -> (Text, List<Loss>) {
  converted = from_css("{direction}, red, blue", Options { box_size: BoxSize { width, height: 1 } })
  (converted.text.split('"').list()[1], converted.losses)
}

test angle {
  "to right", 1    => ("0", [])
  "to top", 9      => ("90", [])
  "to top left", 1 => ("135", [:slant_tied_to_box])
  "100deg", 1      => ("0", [:slant_tied_to_box, :angle_rounded])
  "350deg", 1      => ("90", [:slant_tied_to_box, :angle_rounded])
  "63.435deg", 2   => ("45", [:slant_tied_to_box])
}

const both_losses: List<Loss> = [:slant_tied_to_box, :angle_rounded]

fn in_box(source: Str, dialect: Dialect, box_size: BoxSize?) -> Converted {
  convert(source, dialect, :android, Options { box_size })
}

fn fade(direction: Str, box_size: BoxSize?) -> Converted {
  in_box("linear-gradient({direction}, #32bcad, #004d40)", :css, box_size)
}

fn shape(degrees: Int, losses: [Loss]) -> Converted {
  colors = `android:startColor="#32bcad" android:endColor="#004d40"`
  Converted { text: "<gradient android:angle=\"{degrees}\" {colors}/>", losses }
}

test fade {
  "110deg", button                               => shape(315, both_losses)
  "290deg", button                               => shape(135, both_losses)
  "135deg", button                               => shape(315, both_losses)
  "to bottom right", button                      => shape(315, both_losses)
  "92deg", button                                => shape(0, both_losses)
  "170deg", button                               => shape(315, both_losses)
  "175deg", button                               => shape(270, both_losses)
  "to bottom", button                            => shape(270, [])
  "130deg", BoxSize { width: 360, height: 800 }  => shape(315, both_losses)
  "160deg", BoxSize { width: 48, height: 360 }   => shape(315, both_losses)
  "179.9deg", BoxSize { width: 1000, height: 1 } => shape(315, both_losses)
  "110deg", none                                 => shape(0, both_losses)
  "112.5deg", none                               => shape(315, both_losses)
}

test "rounding is listed once an angle is off by half of 0.001 degrees on screen" {
  box_size = each(button, BoxSize { width: 48, height: 360 }, BoxSize { width: 1, height: 1 })
  side = each(0.0, 90.0, 180.0, 270.0)
  expect fade("{side + each(-0.0005, 0.0004)}deg", box_size).losses == [:slant_tied_to_box]
  expect fade("{side + each(-0.0006, 0.0005)}deg", box_size).losses == both_losses
}

test "XAML's diagonal is rounded to Android's in a wide box" {
  brush = "<LinearGradientBrush StartPoint='0,0' EndPoint='1,1'><GradientStop Color='#32bcad'/>"
    + "<GradientStop Color='#004d40' Offset='1'/></LinearGradientBrush>"
  expect in_box(brush, :xaml, button) == shape(315, both_losses)
}

test "Flutter's diagonal is the same as Android's" {
  source = "LinearGradient(begin: Alignment.topLeft, end: Alignment.bottomRight, "
    + "colors: [Color(0xff32bcad), Color(0xff004d40)])"
  expect in_box(source, :flutter, button) == shape(315, [])
}

test "what's left out has Android's default" {
  expect to_css(`android:endColor="#f00"`)
    == "linear-gradient(to right, #00000000 0%, #ff0000 100%)"
}

test "the center can be given either way" {
  colors = `android:startColor="#000" android:centerColor="#8f00" android:endColor="#fff"`
  center = each(
    `android:centerX="0.2"`,
    `android:centerY="20%"`,
    `android:centerX="0.2" android:centerY="0.9"`,
    `android:centerX="0.5" android:centerY="0.2"`,
  )
  expect to_css(`android:type="linear" android:angle="-90" ` + colors + " " + center)
    == "linear-gradient(to bottom, #000000 0%, #ff000088 20%, #ffffff 100%)"
}

test "centerX counts unless it's a half as a 32-bit float" {
  colors = `android:startColor="#000" android:centerColor="#f00" android:endColor="#fff"`
  (x, center) = each(("0.49999997", 50), ("0.5000000001", 10))
  expect to_css("{colors} android:centerX='{x}' android:centerY='0.1'")
    == "linear-gradient(to right, #000000 0%, #ff0000 {center}%, #ffffff 100%)"
}

test "what can't be converted is refused" {
  expect to_css(`android:type="sweep"`) fails :unsupported(`android:type="sweep"`)
  expect to_css(`android:gradientRadius="50%p"`) fails :unsupported("android:gradientRadius")
  expect to_css(`android:useLevel="true"`) fails :unsupported(`android:useLevel="true"`)
  expect to_css(`android:startX="4"`) fails :unsupported("android:startX")
  expect to_css(`android:angle="30"`) fails :bad_direction("30")
  expect to_css(`android:startColor="@color/azul"`) fails :bad_color("@color/azul")
  expect to_css(`android:centerColor="#fff" android:centerX="120%"`) fails :bad_position("120%")
  expect convert("<gradient><item/></gradient>", :android, :css) fails :unsupported("item")
  expect convert("<shape><gradient/></shape>", :android, :css) fails :unsupported("shape")
}

import ../gradient/direction { BoxSize }
import ../outcome { Converted, Loss }
import ../tint { Options, convert }

fn from_css(arguments: Str, options: Options = Options {}) -> Converted {
  convert("linear-gradient({arguments})", :css, :android, options)
}

fn to_css(attributes: Str) -> Text { convert("<gradient {attributes}/>", :android, :css).text }

test "a color that starts late takes the center stop" {
  expect from_css("#11223344 30%, #112233") == Converted {
    text: `<gradient android:angle="270" android:startColor="#44112233" android:centerColor="#44112233"`
      + ` android:centerX="0.3" android:endColor="#112233"/>`,
    losses: [],
  }
}

test "more than three stops are refused, counting the ends" {
  expect from_css("red, lime, blue, red") fails :too_many_stops(4, 3)
  expect from_css("red 20%, blue 80%") fails :too_many_stops(4, 3)
  expect from_css("red, red 20%, red 40%, blue") succeeds
}

test "a hard edge is refused, and not softened" {
  expect from_css("red 50%, blue 50%") fails :too_many_stops(4, 3)
}

test "the caller can lower the limit, but can't raise it" {
  expect from_css("red, lime, blue", Options { max_stops: 2 }) fails :too_many_stops(3, 2)
  expect from_css("red, lime, blue, red", Options { max_stops: 9 }) fails :too_many_stops(4, 3)
}

fn angle(direction: Str, width: Int) -> (Text, List<Loss>) {
  converted = from_css("{direction}, red, blue", Options { box_size: BoxSize { width, height: 1 } })
  (converted.text.split('"').list()[1], converted.losses)
}

test angle {
  "to right", 1    => ("0", [])
  "to top", 9      => ("90", [])
  "to top left", 1 => ("135", [:slant_tied_to_box])
  "100deg", 1      => ("0", [:slant_tied_to_box, :angle_rounded])
  "350deg", 1      => ("90", [:slant_tied_to_box, :angle_rounded])
  "63.435deg", 2   => ("45", [:slant_tied_to_box])
}

test "what's left out has Android's default" {
  expect to_css(`android:endColor="#f00"`)
    == "linear-gradient(to right, #00000000 0%, #ff0000 100%)"
}

test "the center can be given either way" {
  colors = `android:startColor="#000" android:centerColor="#8f00" android:endColor="#fff"`
  center = each(`android:centerX="0.2"`, `android:centerY="20%"`)
  expect to_css(`android:type="linear" android:angle="-90" ` + colors + " " + center)
    == "linear-gradient(to bottom, #000000 0%, #ff000088 20%, #ffffff 100%)"
}

test "what can't be converted is refused" {
  expect to_css(`android:type="radial"`) fails :unsupported(`android:type="radial"`)
  expect to_css(`android:startX="4"`) fails :unsupported("android:startX")
  expect to_css(`android:angle="30"`) fails :bad_direction("30")
  expect to_css(`android:startColor="@color/azul"`) fails :bad_color("@color/azul")
  expect to_css(`android:centerColor="#fff" android:centerX="120%"`) fails :bad_position("120%")
  expect convert("<gradient><item/></gradient>", :android, :css) fails :unsupported("item")
  expect convert("<shape><gradient/></shape>", :android, :css) fails :unsupported("shape")
}

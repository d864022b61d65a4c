import ../outcome { Converted }
import ../tint { convert }

const black_to_white = `<GradientStop Color="Black"/><GradientStop Color="#FFF" Offset="1"/>`

fn to_css(attributes: Str, stops: Str = black_to_white) -> Converted {
  convert("<LinearGradientBrush {attributes}>{stops}</LinearGradientBrush>", :xaml, :css)
}

test "a corner is exact in any box, and the opacity moves to the front" {
  expect convert("linear-gradient(to top right, #11223344 40%, #fff 0)", :css, :xaml) == Converted {
    text: `<LinearGradientBrush StartPoint="0,1" EndPoint="1,0">`
      + `<GradientStop Color="#44112233" Offset="0.4"/><GradientStop Color="#ffffff" Offset="0.4"/>`
      + `</LinearGradientBrush>`,
    losses: [],
  }
}

test "an angle's line is long enough to reach the corners" {
  converted = convert("linear-gradient(30deg, #000, #fff)", :css, :xaml)
  expect converted.text.contains(`StartPoint="0.158494,1.091506" EndPoint="0.841506,-0.091506"`)
  expect converted.losses == [:slant_tied_to_box]
  expect convert(converted.text, :xaml, :css).text
    == "linear-gradient(30deg, #000000 0%, #ffffff 100%)"
}

test "a brush runs to the bottom right unless it says otherwise" {
  expect to_css(`x:Key="Fundo" Opacity="1.0" MappingMode="RelativeToBoundingBox"`)
    == Converted { text: "linear-gradient(to bottom right, #000000 0%, #ffffff 100%)", losses: [] }
}

test "stops are sorted, and a hard edge keeps its order" {
  stops = """
    <LinearGradientBrush.GradientStops>
      <GradientStop Color="Blue" Offset="1" />
      <GradientStop Color="Red" Offset="0.5" />
      <GradientStop Color="Lime" Offset="0.5" />
    </LinearGradientBrush.GradientStops>
    """
  expect to_css(`EndPoint="1 0"`, stops).text
    == "linear-gradient(to right, #ff0000 50%, #00ff00 50%, #0000ff 100%)"
}

test "stops that differ only by a float's noise are still sorted" {
  stops = `<GradientStop Color="Red" Offset="0.5"/><GradientStop Color="Blue" Offset="0.49999997"/>`
  expect to_css(`EndPoint="1,0"`, stops).text
    == "linear-gradient(to right, #0000ff 50%, #ff0000 50%)"
}

test "a hard edge at the end of a short line is inside the box" {
  stops = `<GradientStop Color="Red"/><GradientStop Color="Blue"/>`
  expect to_css(`StartPoint="0.3, 0" EndPoint="1, 0"`, stops).text
    == "linear-gradient(to right, #ff0000 30%, #0000ff 30%)"
}

test "a brush that repeats is unrolled" {
  expect to_css(`EndPoint="0,0.5" SpreadMethod="Repeat"`).text
    == "linear-gradient(to bottom, #000000 0%, #ffffff 50%, #000000 50%, #ffffff 100%)"
  expect to_css(`EndPoint="0,0.5" SpreadMethod="Reflect"`).text
    == "linear-gradient(to bottom, #000000 0%, #ffffff 50%, #000000 100%)"
}

test "a stop with no color is an invisible white" {
  expect to_css("", `<GradientStop/><GradientStop Color="White" Offset="1"/>`).text
    == "linear-gradient(to bottom right, #ffffff00 0%, #ffffff 100%)"
}

test "a stop beyond the line's end is listed as cut off" {
  stops = `<GradientStop Color="#000"/><GradientStop Color="#222" Offset="2"/>`
  expect to_css(`EndPoint="0.5,0"`, stops)
    == Converted { text: "linear-gradient(to right, #000000 0%, #111111 50%)", losses: [:cropped] }
}

test "a line is taken to fit the box if both ends are within 0.001% of it" {
  expect to_css(`StartPoint="0.00001,0" EndPoint="0.99999,0"`).text
    == "linear-gradient(to right, #000000 0%, #ffffff 100%)"
  expect to_css(`StartPoint="0.000011,0" EndPoint="0.99999,0"`).text
    == "linear-gradient(to right, #000000 0.0011%, #ffffff 99.999%)"
}

test "what can't be converted is refused" {
  expect convert("<ConicGradientBrush/>", :xaml, :css) fails :unsupported("ConicGradientBrush")
  expect to_css(`Opacity="0.5"`) fails :unsupported(`Opacity="0.5"`)
  expect to_css(`MappingMode="Absolute"`) fails :unsupported(`MappingMode="Absolute"`)
  expect to_css(`ColorInterpolationMode="ScRgbLinearInterpolation"`) fails :unsupported(_)
  expect to_css(`Transform="1,0,0,1,5,5"`) fails :unsupported("Transform")
  expect to_css("", "<Brush.RelativeTransform/>") fails :unsupported("Brush.RelativeTransform")
  expect to_css(`EndPoint="0,5,1"`) fails :bad_direction("0,5,1")
  expect to_css("", `<GradientStop Offset="0,5"/>`) fails :bad_position("0,5")
  expect to_css("", `<GradientStop Color="{StaticResource Azul}"/>`) fails :bad_color(_)
  expect to_css("", `<GradientStop Offset="1e30"/>`) fails :bad_position("1e30")
  expect to_css(`EndPoint="1"`) fails :bad_direction("1")
  expect to_css(`EndPoint="9e8,0" SpreadMethod="Reflect"`) fails :bad_line
  expect to_css(`EndPoint="9e5,0" SpreadMethod="Reflect"`) fails :bad_line
  expect to_css(`SpreadMethod="Wrap"`) fails :unsupported("Wrap")
  expect to_css("", "") fails :too_few_stops
}

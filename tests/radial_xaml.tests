import ../outcome { Converted }
import ../tint { Options, convert }
import ./boxes { card }

const red_to_blue = `<GradientStop Color="Red" Offset="0"/><GradientStop Color="Blue" Offset="1"/>`

fn to_css(attributes: Str, stops: Str = red_to_blue) -> Converted {
  convert("<RadialGradientBrush {attributes}>{stops}</RadialGradientBrush>", :xaml, :css)
}

test "CSS's default ellipse goes through the corners of any box" {
  expect convert("radial-gradient(#32bcad80, #32bcad00)", :css, :xaml) == Converted {
    text: `<RadialGradientBrush Center="0.5,0.5" GradientOrigin="0.5,0.5" RadiusX="0.707107"`
      + ` RadiusY="0.707107"><GradientStop Color="#8032bcad" Offset="0"/>`
      + `<GradientStop Color="#0032bcad" Offset="1"/></RadialGradientBrush>`,
    losses: [],
  }
}

test "an ellipse keeps its hard edge" {
  options = Options { box_size: card }

  // The edge is 0.353553 * 0.707107 = 0.25 of each side away, which is 100 and 25 pixels.
  expect convert("radial-gradient(closest-side, red 50%, blue 50%)", :css, :xaml, options)
    == Converted {
      text: `<RadialGradientBrush Center="0.5,0.5" GradientOrigin="0.5,0.5" RadiusX="0.707107"`
        + ` RadiusY="0.707107"><GradientStop Color="#ff0000" Offset="0.353553"/>`
        + `<GradientStop Color="#0000ff" Offset="0.353553"/></RadialGradientBrush>`,
      losses: [],
    }
}

test "a circle is only kept for one shape of box" {
  expect convert("radial-gradient(circle, red, blue)", :css, :xaml).losses == [:radii_tied_to_box]
}

test "the origin has to be moved with the center" {
  expect to_css(`Center="0.2,0.3"`) fails :unsupported(`GradientOrigin="0.5,0.5"`)
  expect to_css(`GradientOrigin="0.5,0.4"`) fails :unsupported(`GradientOrigin="0.5,0.4"`)

  // Blue is at 47.036% of 106.3015%, which is half of each side.
  expect to_css(`Center="0.2,0.3" GradientOrigin="0.20 0.3"`) == Converted {
    text: "radial-gradient(ellipse 106.3015% 106.3015% at 20% 30%, #ff0000 0%, #0000ff 47.036%)",
    losses: [],
  }
}

// The corners are four radii away.
const small = `Center="0.4,0.2" GradientOrigin="0.4,0.2" RadiusX="0.25" RadiusY="0.25"`

test "a brush that repeats is unrolled out to the corner" {
  expect to_css(small + ` SpreadMethod="Reflect"`) == Converted {
    text: "radial-gradient(ellipse 100% 100% at 40% 20%, "
      + "#ff0000 0%, #0000ff 25%, #ff0000 50%, #0000ff 75%, #ff0000 100%)",
    losses: [:unrolled],
  }
}

test "nothing fades beyond the brush's radii" {
  stops = `<GradientStop Color="#000"/><GradientStop Color="#222" Offset="2"/>`
  expect to_css(small, stops) == Converted {
    text: "radial-gradient(ellipse 100% 100% at 40% 20%, #000000 0%, #111111 25%)",
    losses: [:cropped],
  }
}

test "the stops may be in the brush's own property" {
  stops = "<RadialGradientBrush.GradientStops>{red_to_blue}</RadialGradientBrush.GradientStops>"
  expect to_css("", stops) == to_css("")
  expect to_css("", stops.replace("Radial", "Linear")) fails :unsupported(_)
}

test "what can't be converted is refused" {
  expect to_css(each(`RadiusX="0"`, `RadiusY="-1"`, `RadiusX="1e300"`)) fails :bad_ray
  expect to_css(`RadiusX="0,5"`) fails :bad_radius("0,5")
  expect to_css(`Center="1"`) fails :bad_position("1")
  expect to_css(`StartPoint="0,0"`) fails :unsupported("StartPoint")
  expect to_css(`MappingMode="Absolute"`) fails :unsupported(`MappingMode="Absolute"`)
  expect to_css(`RadiusX="1e-7" SpreadMethod="Repeat"`) fails :empty_repeat
  expect to_css("", "") fails :too_few_stops
}

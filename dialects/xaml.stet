// WPF's `LinearGradientBrush`, with points that are relative to the box.

import ../gradient/direction { BoxSize, Direction }
import ../gradient/line { Line, Point, Spread }
import ../gradient/stops { Mark, Stop, place, runs_forward }
import ../outcome { Loss, Problem }
import ./color_text
import ./position_text { spelled_offset }
import ./source { Source }
import ./syntax { Fields }
import ./tags { Element }

pub fn read(text: Str, edit losses: List<Loss>) -> Source fails Problem {
  claim if succeeds { result.is_in_order() }

  (brush, inner) = tags.read(text)
  if brush.name != "LinearGradientBrush" { fail :unsupported(brush.name) }

  fields = brush.attributes
  fields.allow_only([
    "StartPoint", "EndPoint", "SpreadMethod", "MappingMode", "ColorInterpolationMode", "Opacity",
  ])
  fields.allow_default("MappingMode", "RelativeToBoundingBox")
  fields.allow_default("ColorInterpolationMode", "SRgbLinearInterpolation")
  fields.allow_default("Opacity", "1")
  line = Line {
    start: read_point(fields.get("StartPoint") else "0,0"),
    end: read_point(fields.get("EndPoint") else "1,1"),
    slant: :stretched,
  }

  spread = read_spread(fields.get("SpreadMethod") else "Pad")
  :between(line, read_stops(inner, edit losses), spread)
}

fn read_stops(elements: [Element], edit losses: List<Loss>) -> List<Stop> fails Problem {
  claim if succeeds { runs_forward(result) }

  var stops = List<Stop>()
  for element in elements {
    match element.name {
      "GradientStop" => stops.push(read_stop(element.attributes, edit losses))
      "LinearGradientBrush.GradientStops" | "GradientBrush.GradientStops"
        | "GradientStopCollection" => {}
      else => fail :unsupported(element.name)
    }
  }

  // Unlike CSS, WPF sorts its stops. The sort is stable, so a hard edge keeps its two sides.
  stops.sort_by(stop => stop.at)
  stops
}

fn read_stop(fields: Fields, edit losses: List<Loss>) -> Stop fails Problem {
  fields.allow_only(["Color", "Offset"])
  Stop {
    color: color_text.read(fields.get("Color") else "Transparent", :xaml, edit losses),
    at: syntax.offset(fields.get("Offset") else "0"),
  }
}

// In XAML the box runs from 0,0 to 1,1.
fn read_point(text: Str) -> Point fails Problem {
  [first, second] =
    text.replace_first(",", " ").words().map(word => word.to_float()) else fail :bad_direction(text)
  (some(x), some(y)) = (first, second) else fail :bad_direction(text)
  Point.from_shares(x, y)
}

fn read_spread(text: Str) -> Spread fails Problem {
  match text.lower_ascii() {
    "pad" => :pad
    "repeat" => :repeat
    "reflect" => :mirror
    else => fail :unsupported(text)
  }
}

pub fn write(direction: Direction, stops: [Stop], box: BoxSize, edit losses: List<Loss>) -> Text {
  claim ends_with_stops(result, stops)

  line = Line.across(direction.with_slant(:stretched, box, edit losses), box)
  var text = "<LinearGradientBrush StartPoint=\"{write_point(line.start)}\""
  text.add(" EndPoint=\"{write_point(line.end)}\">")
  spec start = text
  for index, stop in stops {
    invariant text == start + spelled_stops(stops[..index])

    color = color_text.write(stop.color, :xaml)
    text.add("<GradientStop Color=\"{color}\" Offset=\"{position_text.offset(stop.at)}\"/>")
  }

  text + "</LinearGradientBrush>"
}

pub spec fn ends_with_stops(text: [u8], stops: [Stop]) -> Bool {
  text.ends_with(spelled_stops(stops) + "</LinearGradientBrush>")
}

spec fn spelled_stops(stops: [Stop]) -> [u8] {
  stops.flat_map(stop => {
    "<GradientStop Color=\""
      + color_text.spelled(stop.color, :xaml)
      + "\" Offset=\""
      + spelled_offset(stop.at)
      + "\"/>"
  })
}

fn write_point(point: Point) -> Text {
  (x, y) = point.shares()
  syntax.decimal(x, 6) + "," + syntax.decimal(y, 6)
}

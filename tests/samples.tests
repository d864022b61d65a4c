// Gradients for generated tests, and their text in each dialect. There are few colors and few
// positions, so that hard edges, ties and flat stretches are common.

import ../dialects/dialect { Dialect }
import ./screen { Beyond }

pub table Paint | rgb: Str | alpha: Str {
  red           | "ff0000" | "ff"
  teal          | "32bcad" | "ff"
  smoke         | "141ec8" | "80"
  clear         | "000000" | "00"
}

pub fn Paint.text(self, dialect: Dialect) -> Text {
  match dialect {
    :css => "#{@rgb}{@alpha}"
    :xaml | :android => "#{@alpha}{@rgb}"
    :flutter => "Color(0x{@alpha}{@rgb})"
  }
}

pub type Quarters = Int where -2 <= it <= 6
pub type Fifths = Int where -2 <= it <= 7
pub type Painted = List<(Paint, Fifths)> where 2 <= it.size <= 6

// A gradient between two points, which are in quarters of the box.
pub data Stroke { ends: [Quarters; 4], stops: Painted, beyond: Beyond, is_spaced_evenly: Bool }

pub fn Stroke.has_length(self) -> Bool { @ends[..2] != @ends[2..] }

pub fn Stroke.text(self, dialect: Dialect) -> Text {
  if dialect == :xaml { @in_xaml() } else { @in_flutter() }
}

fn Stroke.in_xaml(self) -> Text {
  at = @ends.map(quarters => F64(quarters) / 4.0)
  method = ["Pad", "Repeat", "Reflect"][Int(@beyond)]
  var text = "<LinearGradientBrush StartPoint=\"{at[0]},{at[1]}\" EndPoint=\"{at[2]},{at[3]}\""
  text.add(" SpreadMethod=\"{method}\">")
  for (paint, fifths) in @stops {
    text.add("<GradientStop Color=\"{paint.text(:xaml)}\" Offset=\"{F64(fifths) / 5.0}\"/>")
  }

  text + "</LinearGradientBrush>"
}

// Flutter's stops can't be beyond the line, so those go on its ends.
fn Stroke.in_flutter(self) -> Text {
  at = @ends.map(quarters => F64(quarters) / 2.0 - 1.0)
  mode = ["clamp", "repeated", "mirror"][Int(@beyond)]
  colors = @stops.map(((paint, _)) => paint.text(:flutter)).join(", ")
  offsets = @stops.map(((_, fifths)) => "{F64(fifths.clamp(0, 5)) / 5.0}").join(", ")
  stops = if @is_spaced_evenly { "" } else { "stops: [{offsets}], " }
  "LinearGradient(begin: Alignment({at[0]}, {at[1]}), end: Alignment({at[2]}, {at[3]}), "
    + "colors: [{colors}], {stops}tileMode: TileMode.{mode})"
}

// Reads and writes a color as a dialect spells it.

import ../color/color { Color }
import ../color/hex
import ../outcome { Problem }
import ./dialect { Dialect }

pub fn read(text: Str, dialect: Dialect) -> Color fails Problem {
  digits = hex_digits(text, dialect) else fail :bad_color(text)
  hex.read(digits.bytes, dialect.order) else fail :bad_color(text)
}

fn hex_digits(text: Str, dialect: Dialect) -> Str? {
  if dialect != :flutter { return text.strip_prefix("#") }

  // To Flutter, Color(0xff0000) is invisible, but whoever wrote it meant red. So it's refused.
  digits = try (try text.strip_prefix("Color(0x")).strip_suffix(")")
  if digits.size == 8 { digits } else { none }
}

pub fn write(color: Color, dialect: Dialect) -> Text {
  if dialect == :flutter { return "Color(0x" + hex.write(color, dialect.order) + ")" }
  "#" + hex.write_shortest(color, dialect.order)
}

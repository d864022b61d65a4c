// The pieces of syntax that the dialects share: calls, lists and numbers.

import math { tau }

pub data Call { name: Str, arguments: List<Str> }

// Reads `name(a, b)`. The arguments may have calls and lists of their own.
pub fn call(text: Str) -> Call? {
  (name, rest) = text.cut('(')
  Call { name: name.trim(), arguments: try items(try (try rest).strip_suffix(")")) }
}

// Reads a call in Dart, which may have `const` before it and a comma after its last argument.
pub fn dart_call(text: Str) -> Call? {
  found = try call(text.trim_prefix("const "))
  Call { name: found.name, arguments: without_trailing_comma(found.arguments) }
}

fn without_trailing_comma(parts: [Str]) -> List<Str> {
  copy if parts.last() == "" { parts[..parts.size - 1] } else { parts }
}

// Splits at the commas that are outside all brackets, or returns none if those don't balance.
pub fn items(text: Str) -> List<Str>? {
  var parts = List<Str>(), start = 0, depth = 0
  for at, byte in text.bytes {
    if byte is '(' | '[' { depth += 1 }
    if byte is ')' | ']' { depth -= 1 }
    if depth < 0 { return none }
    if byte == ',' and depth == 0 {
      parts.push(text[start..at].trim())
      start = at + 1
    }
  }

  if depth > 0 { return none }
  parts.push(text[start..].trim())
  parts
}

// Reads a number that ends with `unit`, such as 50 from `50%`.
pub fn quantity(text: Str, unit: Str) -> F64? { (try text.strip_suffix(unit)).to_float() }

// Reads an angle with one of CSS's units, as degrees from 0 to 360.
pub fn degrees(text: Str) -> F64? {
  for (unit, full_turn) in [("deg", 360.0), ("grad", 400.0), ("rad", tau), ("turn", 1.0)] {
    if quantity(text, unit) is some(angle) { return angle.floor_mod(full_turn) * 360.0 / full_turn }
  }

  none
}

// Writes a number with at most this many decimal places, and never as `-0`.
pub fn decimal(number: F64, places: Int) -> Text {
  (number.round_to(places) + 0.0).to_fixed(places).without_trailing_zeros()
}

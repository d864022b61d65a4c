// The pieces of syntax that the dialects share: calls, lists, named fields and numbers.

import math { tau }
import ../gradient/stops { Position, nearest_step, position, whole }
import ../outcome { Problem }

pub data Call { name: Str, arguments: List<Str> }

// Reads `name(a, b)`. The arguments may have calls and lists of their own.
pub fn call(text: Str) -> Call? {
  (name, rest) = text.cut('(')
  Call { name: name.trim(), arguments: try items(try (try rest).strip_suffix(")")) }
}

// Reads a call in Dart, which may have `const` before it and a comma after its last argument.
pub fn dart_call(text: Str) -> Call? {
  found = try call(text.trim_prefix("const "))
  Call { name: found.name, arguments: without_trailing_comma(found.arguments) }
}

pub fn without_trailing_comma(parts: [Str]) -> List<Str> {
  copy if parts.last() == "" { parts[..parts.size - 1] } else { parts }
}

// Splits at the commas that are outside all brackets, or returns none if those don't balance.
pub fn items(text: Str) -> List<Str>? {
  claim if is_plain(text) {
    result is some(parts) and parts.size == 1 and parts[0] == text.trim()
  }

  var parts = List<Str>(), start = 0, depth = 0
  for at, byte in text.bytes {
    invariant if is_plain(text) { parts.is_empty() and start == 0 and depth == 0 }

    if byte is '(' | '[' { depth += 1 }
    if byte is ')' | ']' { depth -= 1 }
    if depth < 0 { return none }
    if byte == ',' and depth == 0 {
      parts.push(text[start..at].trim())
      start = at + 1
    }
  }

  if depth > 0 { return none }
  parts.push(text[start..].trim())
  parts
}

pub spec fn is_plain(text: [u8]) -> Bool {
  every byte in text { byte is not '(' | ')' | '[' | ']' | ',' }
}

// A call's named arguments, or a tag's attributes.
pub type Fields { values: Map<Text, Text> }

pub fn Fields.new() -> Fields { Fields { values: Map() } }

pub fn Fields.add(edit self, name: Str, value: Str) fails Problem {
  if @values.has(name) { fail :bad_gradient(name) }
  @values[name] = value
}

pub fn Fields.get(self, name: Str) -> Str? { (try @values.get(name))[..] }

// Any other field might change how the gradient looks, so it can't just be passed over.
pub fn Fields.allow_only(self, names: [Str]) fails Problem {
  for name, _ in @values {
    if not names.has(name) { fail :unsupported(name) }
  }
}

// Refuses a field that's set to anything but the one value that can be converted.
pub fn Fields.allow_default(self, name: Str, usual: Str) fails Problem {
  value = @get(name) else return
  is_same_number = value.to_float() is some(number) and usual.to_float() == number
  if not (is_same_number or value.bytes.equals_no_case_ascii(usual)) {
    fail :unsupported("{name}=\"{value}\"")
  }
}

// Reads a position that's written as a share of the line.
pub fn offset(text: Str) -> Position fails Problem {
  position(text.to_float() else fail :bad_position(text)) else fail :bad_position(text)
}

// The same, for a platform that doesn't say what a share outside 0 to 1 means.
pub fn offset_in_line(text: Str) -> Position fails Problem {
  in_line(offset(text)) else fail :bad_position(text)
}

// A position that only misses the line by a float's noise is taken to be at its end.
pub fn in_line(at: Position) -> Position? {
  if 0 <= nearest_step(at) <= whole { at.clamp(0, whole) } else { none }
}

pub fn radius(text: Str) -> F64 fails Problem { text.to_float() else fail :bad_radius(text) }

// Reads a number that ends with `unit`, such as 50 from `50%`.
pub fn quantity(text: Str, unit: Str) -> F64? { (try text.strip_suffix(unit)).to_float() }

// Reads an angle with one of CSS's units, as degrees from 0 to 360.
pub fn degrees(text: Str) -> F64? {
  for (unit, full_turn) in [("deg", 360.0), ("grad", 400.0), ("rad", tau), ("turn", 1.0)] {
    if quantity(text, unit) is some(angle) { return angle.floor_mod(full_turn) * 360.0 / full_turn }
  }

  none
}

// Writes a number with at most this many decimal places, and never as `-0`.
pub fn decimal(number: F64, places: Int) -> Text {
  (number.round_to(places) + 0.0).to_fixed(places).without_trailing_zeros()
}

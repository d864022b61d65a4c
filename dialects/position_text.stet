// Writes a position in the box as a decimal. No float is involved, so the text is exact.

import ../gradient/stops { whole }

// Writes a position as a share of the line.
pub fn offset(at: Size) -> Text {
  claim result == spelled_offset(at)

  write(at, 12)
}

// Writes a position as a percentage, without the `%`.
pub fn percent(at: Size) -> Text {
  claim result == spelled_percent(at)

  write(at, 10)
}

// Writes a count of units, each of which is 1 in the last of these decimal places.
fn write(units: Size, places: u8) -> Text {
  claim result == spelled(units, places)

  var count = units, left = Int(places)
  while left > 0 and count % 10 == 0 {
    count /= 10
    left -= 1
  }

  var text = count.zero_pad(left + 1)
  if left > 0 { text.insert(text.size - left, ".") }
  text
}

pub spec fn spelled_offset(at: Int) -> [u8] {
  claim if at >= 0 { is_ratio(result, at, whole) }

  spelled(at, 12)
}

pub spec fn spelled_percent(at: Int) -> [u8] {
  claim if at >= 0 { is_ratio(result, 100 * at, whole) }

  spelled(at, 10)
}

// The shortest decimal for this many units.
spec fn spelled(units: Int, places: Int) -> [u8] {
  decreases places
  claim if units >= 0 and places >= 0 { is_ratio(result, units, (10).power(places)) }

  if places <= 0 { return zero_padded(units, 1) }
  if units % 10 == 0 { return spelled(units / 10, places - 1) }

  digits = zero_padded(units, places + 1)
  digits[..digits.size - places] + "." + digits[digits.size - places..]
}

// Whether the text is a decimal that's exactly this ratio.
spec fn is_ratio(text: [u8], numerator: Int, denominator: Int) -> Bool {
  (integer, point) = text.cut('.')
  fraction = point else ""
  integer.size > 0
    and (point is none or fraction.size > 0)
    and parsed_int(integer + fraction) is some(digits)
    and digits * denominator == numerator * (10).power(fraction.size)
}

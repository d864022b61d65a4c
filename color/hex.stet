// Reads and writes the digits of a hexadecimal color, without the `#` or `0x` before them.

import ./color { Color }

// RRGGBBAA or AARRGGBB. Nothing in the digits tells them apart.
pub type ChannelOrder = alpha_last | alpha_first

// Reads 6 or 8 digits, or the short forms of 3 or 4, in which each digit counts twice.
pub fn read(digits: [u8], order: ChannelOrder) -> Color? {
  claim (result is not none)
    == (digits.size is 3 | 4 | 6 | 8 and every digit in digits { digit.to_digit(16) is not none })
  claim if result is some(color) { spells(digits, color, order) }

  if digits.size is not 3 | 4 | 6 | 8 { return none }

  first = try read_channel(digits, 0)
  second = try read_channel(digits, 1)
  third = try read_channel(digits, 2)
  if digits.size is 3 | 6 { return Color { red: first, green: second, blue: third } }

  fourth = try read_channel(digits, 3)
  match order {
    :alpha_last => Color { red: first, green: second, blue: third, alpha: fourth }
    :alpha_first => Color { alpha: first, red: second, green: third, blue: fourth }
  }
}

fn read_channel(digits: [u8], index: Int) -> u8? {
  if digits.size <= 4 { return u8(17 * try digits[index].to_digit(16)) }

  high = try digits[2 * index].to_digit(16)
  low = try digits[2 * index + 1].to_digit(16)
  u8(16 * high + low)
}

// Writes 6 digits for an opaque color, which mean the same in either order, and otherwise 8.
pub fn write_shortest(color: Color, order: ChannelOrder) -> Text {
  claim spells(result.bytes, color, order)

  if color.alpha != 255 { return write(color, order) }
  pair(color.red) + pair(color.green) + pair(color.blue)
}

// Writes all 8 digits.
pub fn write(color: Color, order: ChannelOrder) -> Text {
  claim result.size == 8 and spells(result.bytes, color, order)

  match order {
    :alpha_last => pair(color.red) + pair(color.green) + pair(color.blue) + pair(color.alpha)
    :alpha_first => pair(color.alpha) + pair(color.red) + pair(color.green) + pair(color.blue)
  }
}

fn pair(channel: u8) -> Text {
  claim result == spelled(channel)

  var text = ""
  text.push(Int(channel / 16).base36_digit())
  text.push(Int(channel % 16).base36_digit())
  text
}

pub spec fn spelled(channel: u8) -> [u8] {
  digits = "0123456789abcdef".bytes
  [digits[channel / 16], digits[channel % 16]]
}

// What the digits mean, written apart from the code that reads and writes them.
pub spec fn spells(digits: [u8], color: Color, order: ChannelOrder) -> Bool {
  red_at = if digits.size is 4 | 8 and order == :alpha_first { 1 } else { 0 }
  alpha_at = if order == :alpha_first { 0 } else { 3 }

  digits.size is 3 | 4 | 6 | 8
    and spells_channel(digits, red_at, color.red)
    and spells_channel(digits, red_at + 1, color.green)
    and spells_channel(digits, red_at + 2, color.blue)
    and if digits.size is 3 | 6 {
      color.alpha == 255
    } else {
      spells_channel(digits, alpha_at, color.alpha)
    }
}

spec fn spells_channel(digits: [u8], index: Int, channel: u8) -> Bool {
  width = if digits.size <= 4 { 1 } else { 2 }
  is_digit_for(digits.get(width * index), channel / 16)
    and is_digit_for(digits.get(width * index + width - 1), channel % 16)
}

spec fn is_digit_for(digit: u8?, value: Int) -> Bool {
  byte = digit else return false
  if value < 10 { byte == 48 + value } else { byte == 55 + value or byte == 87 + value }
}

pub proof fn reads_back(color: Color, order: ChannelOrder) {
  claim read(write(color, order).bytes, order) == color
  claim read(write_shortest(color, order).bytes, order) == color
}

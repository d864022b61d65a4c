// Reads and writes a color as a dialect spells it.

import colors
import ../color/color { Color, to_channel }
import ../color/hex
import ../color/hue
import ../outcome { Loss, Problem }
import ./dialect { Dialect }
import ./syntax

// Functions such as `rgb` and `hsl` name their channels, so they're read in every dialect.
pub fn read(text: Str, dialect: Dialect, edit losses: List<Loss>) -> Color fails Problem {
  claim if succeeds and dialect != :flutter and text.starts_with("#") {
    hex.spells(text.bytes[1..], result, declared_order(dialect))
  }

  claim every color: Color {
    if is_hex_for(text, color, dialect) { succeeds and result == color and losses == old losses }
  }

  if dialect == :flutter {
    if read_dart(text, edit losses) is some(color) { return color }
  } else if text.strip_prefix("#") is some(digits) {
    return hex.read(digits.bytes, dialect.order) else fail :bad_color(text)
  }

  lower = text.lower_ascii()
  (read_name(lower, dialect) else read_function(lower, edit losses)) else fail :bad_color(text)
}

pub fn write(color: Color, dialect: Dialect) -> Text {
  claim result == spelled(color, dialect)

  if dialect == :flutter { return "Color(0x" + hex.write(color, dialect.order) + ")" }
  "#" + hex.write_shortest(color, dialect.order)
}

// The one spelling that's written, in lower case.
pub spec fn spelled(color: Color, dialect: Dialect) -> [u8] {
  claim is_hex_for(result, color, dialect)

  rgb = hex.spelled(color.red) + hex.spelled(color.green) + hex.spelled(color.blue)
  alpha = hex.spelled(color.alpha)
  if dialect == :flutter { return "Color(0x" + alpha + rgb + ")" }
  if color.alpha == 255 { return "#" + rgb }
  if dialect == :css { "#" + rgb + alpha } else { "#" + alpha + rgb }
}

// Whether the text is this color in the dialect's hexadecimal form, in either case.
pub spec fn is_hex_for(text: [u8], color: Color, dialect: Dialect) -> Bool {
  if dialect != :flutter {
    return text.starts_with("#") and hex.spells(text[1..], color, declared_order(dialect))
  }

  call = if text.starts_with("const ") { text[6..] } else { text }
  call.size == 17
    and call.starts_with("Color(")
    and call[16] == ')'
    and is_dart_number(call[6..16], color)
}

spec fn is_dart_number(number: [u8], color: Color) -> Bool {
  number.size == 10
    and number.starts_with("0x")
    and hex.spells(number[2..], color, declared_order(:flutter))
}

// Only the web puts the opacity last.
spec fn declared_order(dialect: Dialect) -> hex.ChannelOrder {
  if dialect == :css { :alpha_last } else { :alpha_first }
}

// The mobile platforms give names such as `green` to other colors than the web does.
fn read_name(name: Str, dialect: Dialect) -> Color? {
  if dialect is :android | :flutter or not name.bytes.all(byte => byte.is_letter()) { return none }
  if dialect == :xaml and name == "transparent" {
    return Color { red: 255, green: 255, blue: 255, alpha: 0 }
  }

  named = try colors.parse(name)
  Color { red: named.red(), green: named.green(), blue: named.blue(), alpha: named.alpha() }
}

fn read_dart(text: Str, edit losses: List<Loss>) -> Color? {
  claim every color: Color {
    if is_hex_for(text, color, :flutter) { result == color and losses == old losses }
  }

  // However it's spaced, `Color(…)` is only accepted with eight digits, which spell the color.
  claim if result is some(color) and syntax.dart_call(text) is some(call) and call.name == "Color" {
    call.arguments is [number] and is_dart_number(number, color)
  }

  if text == "Colors.white" { return Color { red: 255, green: 255, blue: 255 } }
  if text == "Colors.black" { return Color { red: 0, green: 0, blue: 0 } }
  if text == "Colors.transparent" { return Color { red: 0, green: 0, blue: 0, alpha: 0 } }

  call = try syntax.dart_call(text)
  match call.arguments {
    [number] if call.name == "Color" => {
      // To Flutter, Color(0xff0000) is invisible, but whoever wrote it meant red. So it's refused.
      digits = try number.strip_prefix("0x")
      if digits.size == 8 { hex.read(digits.bytes, Dialect.flutter.order) } else { none }
    }
    [alpha, red, green, blue] if call.name == "Color.fromARGB" => {
      with_bytes(red, green, blue, try read_byte(alpha))
    }
    [red, green, blue, opacity] if call.name == "Color.fromRGBO" => {
      share = in_range(try opacity.to_float(), edit losses)
      with_bytes(red, green, blue, to_channel(share, edit losses))
    }
    else => none
  }
}

fn with_bytes(red: Str, green: Str, blue: Str, alpha: u8) -> Color? {
  Color { red: try read_byte(red), green: try read_byte(green), blue: try read_byte(blue), alpha }
}

fn read_byte(text: Str) -> u8? { u8.of(try text.to_int()) }

// Reads `rgb(1, 2, 3, 0.5)`, `hsl(120 50% 50% / 50%)` and the like, in lower case.
fn read_function(text: Str, edit losses: List<Loss>) -> Color? {
  call = try syntax.call(text)
  if has_decimal_comma(call) { return none }

  (parts, opacity) = try split_opacity(call.arguments)
  [red, green, blue] = try read_shares(call.name, parts, edit losses)
  Color {
    red: to_channel(red, edit losses),
    green: to_channel(green, edit losses),
    blue: to_channel(blue, edit losses),
    alpha: to_channel(try read_share(opacity, 1.0, edit losses), edit losses),
  }
}

// `hsl(173, 58%, 46,7%)` has four numbers, and would be almost invisible. The comma shows by
// leaving one channel without the `%` that the others have. A hue never has one.
fn has_decimal_comma(call: syntax.Call) -> Bool {
  if call.arguments.size != 4 { return false }

  channels = call.arguments[if is_rgb(call.name) { 0 } else { 1 }..3]
  0 < channels.count(channel => channel.ends_with("%")) < channels.size
}

fn is_rgb(function: Str) -> Bool { function is "rgb" | "rgba" }

fn split_opacity(arguments: [Str]) -> (List<Str>, Str)? {
  match arguments {
    [only] => {
      (parts, opacity) = only.cut('/')
      (parts.words().list(), (opacity else "1").trim())
    }
    [_, _, _] => (copy arguments, "1")
    [_, _, _, opacity] => (copy arguments[..3], opacity)
    else => none
  }
}

fn read_shares(function: Str, parts: [Str], edit losses: List<Loss>) -> [F64; 3]? {
  [first, second, third] = parts else return none
  if is_rgb(function) {
    red = try read_share(first, 255.0, edit losses)
    green = try read_share(second, 255.0, edit losses)
    return [red, green, try read_share(third, 255.0, edit losses)]
  }

  if are_fractions(second, third) { return none }

  angle = syntax.degrees(first) else (try first.to_float()).floor_mod(360.0)
  second_share = try read_share(second, 100.0, edit losses)
  third_share = try read_share(third, 100.0, edit losses)
  match function {
    "hsl" | "hsla" => hue.from_hsl(angle, second_share, third_share)
    "hsv" | "hsva" | "hsb" | "hsba" => hue.from_hsv(angle, second_share, third_share)
    "hwb" => hue.from_hwb(angle, second_share, third_share)
    else => none
  }
}

// Some tools give the two numbers after a hue out of 1, and here they'd be out of 100. Two zeros
// are the same either way.
fn are_fractions(second: Str, third: Str) -> Bool {
  (some(x), some(y)) = (second.to_float(), third.to_float()) else return false
  0.0 <= x <= 1.0 and 0.0 <= y <= 1.0 and (x > 0.0 or y > 0.0)
}

// Reads a percentage, or a plain number that's out of `full`.
fn read_share(text: Str, full: F64, edit losses: List<Loss>) -> F64? {
  if syntax.quantity(text, "%") is some(percent) { return in_range(percent / 100.0, edit losses) }
  in_range((try text.to_float()) / full, edit losses)
}

// CSS clamps a channel that's out of range, so this does too, but says so.
fn in_range(share: F64, edit losses: List<Loss>) -> F64 {
  if not 0.0 <= share <= 1.0 { losses.push_unique(:color_clamped) }
  share.clamp(0.0, 1.0)
}

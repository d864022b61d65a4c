// Slips in a color that would otherwise be read as another color.

import ../dialects/dialect { Dialect }
import ../tint { convert }
import ./samples { AndroidRamp, Shape }

fn in_css(color: Str) -> Text { convert(color, :css, :css).text }

test "a decimal comma isn't read as a fourth number" {
  color = each(
    "hsl(173, 58%, 46,7%)",
    "hsl(173, 58,5%, 47%)",
    "hsl(173,5, 58%, 47%)",
    "hwb(174, 20,5%, 26%)",
    "rgb(19,6%, 74%, 68%)",
    "rgb(19%, 74%, 68,5%)",
    "linear-gradient(hsl(173, 58%, 46,7%), white)",
  )
  expect in_css(color) fails :bad_color(_)
}

test in_css {
  "hsl(173, 58%, 46.7%)"    => "#32bcac"
  "hsl(173, 58%, 47%, 50%)" => "#32bdad80"
  "rgb(50, 188, 173, 50%)"  => "#32bcad80"
  "hsl(0, 0, 100%)"         => "#ffffff"
}

type Function = rgb | rgba | hsl | hsla | hsv | hsva | hsb | hsba | hwb

fn Function.has_hue(self) -> Bool { self is not :rgb | :rgba }

type Separator = comma | comma_and_space | space

// A fourth number is the opacity.
fn Function.text(self, numbers: [Text], separator: Separator) -> Text {
  inside = match separator {
    :comma => numbers.join(",")
    :comma_and_space => numbers.join(", ")
    :space => ([numbers[..3].join(" ")] + numbers[3..]).join(" / ")
  }

  "{@name}({inside})"
}

// The color by itself and as a gradient's stop, in each dialect.
fn uses_of(color: Str) -> List<(Text, Dialect)> {
  ramp = AndroidRamp { start: :red, center: none, end: :teal }
  shape = Shape { eighth: 0, ramp }
  Dialect.all.flat_map(dialect => {
    gradient = convert(shape.text(), :android, dialect).text
    teal = convert("#32bcad", :css, dialect).text
    [("{color}", dialect), (gradient.replace(teal, color), dialect)]
  })
}

fn expect_refused(color: Str) {
  for (text, from) in uses_of(color) { expect convert(text, from, :css) fails :bad_color(_) }
}

fn expect_read_as(color: Str, meant: Str) {
  for (text, from) in uses_of(color) {
    expect convert(text, from, :css).text.contains(in_css(meant))
  }
}

type Percent = Int where 0 <= it <= 100

test "a color in percentages is refused if any of its numbers has a decimal comma" (
  function: Function,
  separator: Separator,
  parts: [(Percent, u8); 4],
) {
  for count in 3..=4 {
    for commas in 0..(1 << count) {
      numbers = List.filled_by(count, index => {
        mark = if (commas >> index) % 2 == 1 { "," } else { "." }
        unit = if index == 0 and function.has_hue() { "" } else { "%" }
        "{parts[index].0}{mark}{parts[index].1}{unit}"
      })

      color = function.text(numbers, separator)
      if commas == 0 { expect_read_as(color, color) } else { expect_refused(color) }
    }
  }
}

test "mixing percentages with plain numbers is refused only with four numbers between commas" {
  (function, separator) = (each(Function.all), each(Separator.all))
  marked = each("...", "%..", ".%.", "..%", "%%.", "%.%", ".%%", "%%%")
  if function.has_hue() and marked.starts_with("%") { return }

  channels: List<Text> = marked.char_list().map(mark => if mark == '%' { "20%" } else { "20" })
  opacity = each("0.5", "50%")
  expect in_css(function.text(channels, separator)) succeeds

  is_mixed = if function.has_hue() { marked is ".%." | "..%" } else { marked is not "..." | "%%%" }
  color = function.text(channels + [opacity], separator)
  if is_mixed and separator != :space {
    expect_refused(color)
  } else {
    expect in_css(color) succeeds
  }
}

test "a decimal comma that makes good CSS is read as that" {
  expect in_css("rgb(50, 188, 172,5)") == "#32bcac"
  expect in_css("linear-gradient(red 0,5%, blue)") == in_css("linear-gradient(red 0, 5%, blue)")
}

test "fractions of one after a hue aren't read as a near black" {
  expect_refused(
    each(
      "hsv(174, 0.73, 0.74)",
      "hsb(0, 1, 1)",
      "hsv(0, 0, 1)",
      "hsl(174 0.58 0.47 / 0.5)",
      "hwb(174 0.2 0.26)",
    )
  )
}

test "other small or plain numbers are read as they were written" {
  (color, expected) = each(
    ("hsv(174, 73, 74)", "#33bdaf"),
    ("hsv(174, 0.73%, 0.74%)", "#020202"),
    ("hsl(0 0 0)", "#000000"),
    ("hwb(120 0 0)", "#00ff00"),
    ("rgb(1, 1, 1)", "#010101"),
    ("rgb(0.2, 0.74, 0.68)", "#000101"),
  )
  expect in_css(color) == expected
}

// A number is 0, 1 or a fraction, or else out of 100.
type Amount = zero | one | hundredths(Percent) | other(i16)

fn Amount.value(self) -> F64 {
  match self {
    :zero => 0.0
    :one => 1.0
    :hundredths(count) => F64(count) / 100.0
    :other(count) => F64(count) / 100.0
  }
}

test "plain numbers after a hue are out of 100, unless fractions of one could be meant" (
  function: Function,
  separator: Separator,
  degrees: i16,
  amounts: [Amount; 2],
) {
  if not function.has_hue() { return }

  (second, third) = (amounts[0].value(), amounts[1].value())
  is_ambiguous = min(second, third) >= 0.0 and 0.0 < max(second, third) <= 1.0
  for opacity in [List<Text>(), ["0.5"]] {
    plain = function.text(["{degrees}", "{second}", "{third}"] + opacity, separator)
    marked = function.text(["{degrees}", "{second}%", "{third}%"] + opacity, separator)
    if is_ambiguous { expect_refused(plain) } else { expect_read_as(plain, marked) }

    // One `%` shows what both are out of.
    for pair in [["{second}%", "{third}"], ["{second}", "{third}%"]] {
      expect in_css(function.text(["{degrees}"] + pair + opacity, :space)) == in_css(marked)
    }
  }
}

// A model of what a platform draws for a gradient's text. It has its own reader, for just the forms
// that the tests and the library write, and it neither rounds nor crops nor unrolls. It shares no
// logic with the library, so that one slip can't change both.

import ../dialects/dialect { Dialect }
import ../gradient/direction { BoxSize }

// Red, green, blue and opacity, each from 0 to 255.
pub type Shade = [F64; 4]

// A stop, at a share of its line. The fade up to it is half done at its hint, if it has one.
pub data Pin { shade: Shade, at: F64, hint: F64? = none }

pub type Beyond = padded | repeated | reflected

// A gradient in one box. The share of its line is `origin` at the box's top left, and grows by
// `across` to the right side and by `down` to the bottom.
pub data Picture {
  origin: F64,
  across: F64,
  down: F64,
  pins: List<Pin>,
  beyond: Beyond,
  is_premultiplied: Bool = false,
  rings: Rings? = none,
}

// In a radial gradient the share is `origin` at this center, and grows with the distance from it:
// by `across` in one width, and by `down` in one height. `ray` is how much it grows in all.
pub data Rings { x: F64, y: F64, ray: F64 }

pub fn Picture.of(text: Str, dialect: Dialect, box: BoxSize) -> Picture {
  match dialect {
    :css => Picture { ..from_css(text, box), is_premultiplied: true }
    :xaml => from_xaml(text)
    :android => Picture { ..from_android(text, box), is_premultiplied: true }
    :flutter => from_flutter(text, box)
  }
}

// A place is in shares of the box's width and height.
pub fn Picture.share_at(self, place: (F64, F64)) -> F64 {
  if @rings is some(center) {
    return @origin + ((place.0 - center.x) * @across).hypot((place.1 - center.y) * @down)
  }

  @origin + place.0 * @across + place.1 * @down
}

// The shares of the line at the box's first corner and at its last, or at the ends of the ray.
pub fn Picture.range(self) -> (F64, F64) {
  if @rings is some(rings) { return (@origin, @origin + rings.ray) }
  (@origin + min(@across, 0.0) + min(@down, 0.0), @origin + max(@across, 0.0) + max(@down, 0.0))
}

// The shares of the line where the color may jump or turn, in order, from before the box to after.
pub fn Picture.breaks(self) -> List<F64> {
  (low, high) = @range()
  turns = (@pins.map(pin => pin.at) + @peaks()).filter(at => 0.0 < at < 1.0)
  var shares = List<F64>(), start = low.floor() - 1.0
  while start <= high + 1.0 {
    shares.push(start)
    for at in turns { shares.extend([start + at, start + 1.0 - at]) }

    // A ray may be thousands of radii long, and nothing changes out there unless it repeats.
    is_past_stops = @rings is not none and @beyond == :padded and start >= 1.0
    start = if is_past_stops { max(start + 1.0, high.ceil()) } else { start + 1.0 }
  }

  shares = shares.map(share => share.round_to(10)).sorted_by(share => share)
  shares.dedup()
  shares
}

// In a straight fade, a channel's light is a parabola, which may be brightest between the two ends.
fn Picture.peaks(self) -> List<F64> {
  var peaks = List<F64>()
  if @is_premultiplied { return peaks }
  for index in 1..@pins.size {
    (from, to) = (@pins[index - 1], @pins[index])
    for channel in 0..3 {
      roots = [channel, 3].map(i => from.shade[i] / (from.shade[i] - to.shade[i]))
      done = (roots[0] + roots[1]) / 2.0
      if 0.0 < done < 1.0 { peaks.push(from.at + done * (to.at - from.at)) }
    }
  }

  peaks
}

// The color at a share of the line, which mustn't be just on a hard edge.
pub fn Picture.shade_at(self, share: F64) -> Shade {
  at = match @beyond {
    :padded => share.clamp(-1e-12, 1.0 + 1e-12)
    :repeated => share.floor_mod(1.0)
    :reflected => 1.0 - (1.0 - share.floor_mod(2.0)).abs()
  }

  next = @pins.find_where(pin => pin.at > at) else return @pins[@pins.size - 1].shade
  if next == 0 { return @pins[0].shade }

  (from, to) = (@pins[next - 1], @pins[next])
  var done = (at - from.at) / (to.at - from.at)
  if to.hint is some(hint) {
    half = (hint - from.at) / (to.at - from.at)
    done = if half <= 0.0 {
      1.0
    } else if half >= 1.0 {
      0.0
    } else {
      done.pow(0.5.ln() / half.ln())
    }
  }

  if not @is_premultiplied { return fade(from.shade, to.shade, done) }
  [red, green, blue, alpha] = fade(light(from.shade), light(to.shade), done)
  scale = if alpha > 0.0 { 255.0 / alpha } else { 0.0 }
  [red * scale, green * scale, blue * scale, alpha]
}

// The ends of each fade that would look different with the other kind of blend.
pub fn Picture.tinted_fades(self) -> List<(Shade, Shade)> {
  var fades = List<(Shade, Shade)>()
  for index in 1..@pins.size {
    (from, to) = (@pins[index - 1], @pins[index])
    straight = light(fade(from.shade, to.shade, 0.5))
    premultiplied = fade(light(from.shade), light(to.shade), 0.5)

    // A float's noise can part the two sides of a hard edge.
    if to.at - from.at > 1e-9
        and (3).any_below(i => not straight[i].is_near(premultiplied[i], 1e-6)) {
      fades.push((from.shade, to.shade))
    }
  }

  fades
}

// What a shade adds to the screen, and how much of the background it hides.
pub fn light(shade: Shade) -> Shade {
  [red, green, blue, alpha] = shade
  [red * alpha / 255.0, green * alpha / 255.0, blue * alpha / 255.0, alpha]
}

fn fade(from: Shade, to: Shade, share: F64) -> Shade {
  var shade = from
  for index in 0..4 { shade[index] += share * (to[index] - from[index]) }
  shade
}

// The points are shares of the box, which is drawn at this width and height.
fn between(ends: [F64], size: (F64, F64), take pins: List<Pin>, beyond: Beyond) -> Picture {
  (x, y) = ((ends[2] - ends[0]) * size.0, (ends[3] - ends[1]) * size.1)
  (across, down) = (x * size.0 / (x * x + y * y), y * size.1 / (x * x + y * y))
  Picture { origin: -ends[0] * across - ends[1] * down, across, down, pins, beyond }
}

pub const corners = [(0.0, 0.0), (1.0, 0.0), (0.0, 1.0), (1.0, 1.0)]

// The center and the radii are shares of the box.
fn around(center: [F64], radii: (F64, F64), take pins: List<Pin>, beyond: Beyond) -> Picture {
  (across, down) = (1.0 / radii.0, 1.0 / radii.1)
  var ray = if beyond == :padded { 1.0 } else { 0.0 }
  for (x, y) in corners {
    ray = max(ray, ((x - center[0]) * across).hypot((y - center[1]) * down))
  }

  Picture {
    origin: 0.0,
    across,
    down,
    pins,
    beyond,
    rings: Rings { x: center[0], y: center[1], ray },
  }
}

// The radii of a circle that's measured by the box's shorter side.
fn by_shorter_side(share: F64, box: BoxSize) -> (F64, F64) {
  pixels = share * F64(min(box.width, box.height))
  (pixels / F64(box.width), pixels / F64(box.height))
}

// CSS's line goes through the center, and is just long enough to reach the corners. The model's
// runs from the first stop to the last, since that's the part that repeats.
fn from_css(text: Str, box: BoxSize) -> Picture {
  arguments = text.cut('(').1?.trim_suffix(")").split_text(", ").list() else panic("not a call")
  (width, height) = (F64(box.width), F64(box.height))
  beyond = beyond_of(text)
  plain = if text.contains("radial") {
    (center, radii) = css_ellipse(arguments[0], width, height)
    around(center, radii, css_pins(arguments[1..], radii.0 * width), beyond)
  } else {
    (x, y) = css_heading(arguments[0], width, height)
    length = (x * width).abs() + (y * height).abs()
    (across, down) = (x * width / length, y * height / length)
    pins = css_pins(arguments[1..], length)
    Picture { origin: 0.5 - across / 2.0 - down / 2.0, across, down, pins, beyond }
  }

  pins = plain.pins
  start = pins[0].at
  size = if beyond == :padded {
    max(pins[pins.size - 1].at - start, 1.0)
  } else {
    pins[pins.size - 1].at - start
  }

  Picture {
    origin: (plain.origin - start) / size,
    across: plain.across / size,
    down: plain.down / size,
    rings: plain.rings.map(rings => Rings { ..rings, ray: rings.ray / size }),
    pins: pins.map(pin => Pin {
      ..pin,
      at: (pin.at - start) / size,
      hint: pin.hint.map(at => (at - start) / size),
    }),
    beyond,
  }
}

// Reads `shape size at x y`, and returns the center and the radii as shares of the box.
fn css_ellipse(text: Str, width: F64, height: F64) -> (List<F64>, (F64, F64)) {
  words = text.words().list()
  center: List<F64> = [
    css_share(words[words.size - 2], width),
    css_share(words[words.size - 1], height),
  ]
  (size, is_circle) = (words[1..words.size - 3], words[0] == "circle")
  if size.size > 0 and not size[0].contains("est-") {
    return (center, (css_share(size[0], width), css_share(size[size.size - 1], height)))
  }

  // The pixels across and down to the closest or the farthest corner, where those sides meet.
  keyword = size.first() else "farthest-corner"
  offsets = corners
    .map(((x, y)) => (((x - center[0]) * width).abs(), ((y - center[1]) * height).abs()))
    .sorted_by(((x, y)) => x.hypot(y))
  is_closest = keyword.starts_with("closest")
  (x, y) = offsets[if is_closest { 0 } else { 3 }]
  pixels = match (is_circle, keyword.ends_with("side")) {
    (true, true) => if is_closest { (min(x, y), min(x, y)) } else { (max(x, y), max(x, y)) }
    (true, false) => (x.hypot(y), x.hypot(y))
    (false, true) => (x, y)
    (false, false) => (x.hypot(x), y.hypot(y))
  }

  (center, (pixels.0 / width, pixels.1 / height))
}

// A unit vector on screen. Toward a corner, it's at right angles to the other diagonal.
fn css_heading(direction: Str, width: F64, height: F64) -> (F64, F64) {
  if direction.strip_suffix("deg") is some(degrees) {
    return (number(degrees).to_radians().sin(), -number(degrees).to_radians().cos())
  }

  x = height * F64(direction.count("right") - direction.count("left"))
  y = width * F64(direction.count("bottom") - direction.count("top"))
  (x / x.hypot(y), y / x.hypot(y))
}

// CSS's three steps: the ends get positions, none may be behind another, and the rest are spaced.
fn css_pins(arguments: [Str], length: F64) -> List<Pin> {
  var shades = List<Shade?>(), places = List<F64?>()
  for argument in arguments {
    shade = if argument.starts_with("#") { shade_of(argument.cut(' ').0, :css) } else { none }
    words = argument.words().filter(word => not word.starts_with("#"))
    for index in 0..max(words.size, 1) {
      shades.push(shade)
      places.push(words.get(index).map(word => css_share(word, length)))
    }
  }

  places[0] = places[0] else 0.0
  places[places.size - 1] = places[places.size - 1] else 1.0
  var pins = List<Pin>(), hint: F64? = none, previous = places[0] else 0.0
  for index, shade in shades {
    gaps = places[index..].find_where(place => place is not none) else panic("the last has a place")
    previous += max((places[index + gaps] else 0.0) - previous, 0.0) / F64(gaps + 1)
    if shade is some(color) { pins.push(Pin { shade: color, at: previous, hint }) }
    hint = if shade is none { previous } else { none }
  }

  pins
}

fn css_share(position: Str, length: F64) -> F64 {
  if position.strip_suffix("px") is some(pixels) { return number(pixels) / length }
  number(position.trim_suffix("%")) / 100.0
}

// Android draws in pixels, from a side or a corner to the opposite one. Its angles go
// counterclockwise from the right.
fn from_android(text: Str, box: BoxSize) -> Picture {
  middle = if text.contains("radial") { 0.5 } else { android_center(text) }
  var pins = List<Pin>()
  for (name, at) in [("start", 0.0), ("center", middle), ("end", 1.0)] {
    if text.contains("{name}Color") {
      pins.push(Pin { shade: shade_of(attribute(text, "{name}Color"), :android), at })
    }
  }

  if text.contains("radial") {
    center = [number(attribute(text, "centerX")), number(attribute(text, "centerY"))]
    radius = number(attribute(text, "gradientRadius").trim_suffix("%p")) / 100.0
    return around(center, by_shorter_side(radius, box), pins, :padded)
  }

  angle = number(attribute(text, "android:angle")).to_radians()
  (x, y) = (angle.cos().round() / 2.0, -angle.sin().round() / 2.0)
  between([0.5 - x, 0.5 - y, 0.5 + x, 0.5 + y], (F64(box.width), F64(box.height)), pins, :padded)
}

// Android holds the center in 32-bit floats, and takes the first of the two that isn't a half.
fn android_center(text: Str) -> F64 {
  given = ["centerX", "centerY"].filter(name => text.contains(name))
  given.map(name => number(attribute(text, name))).first_where(at => F32(at) != 0.5) else 0.5
}

// WPF draws in a unit square, and sorts its stops.
fn from_xaml(text: Str) -> Picture {
  pins = text.split_text("<GradientStop ").list()[1..].map(tag => {
    Pin { shade: shade_of(attribute(tag, "Color"), :xaml), at: number(attribute(tag, "Offset")) }
  })

  sorted = pins.sorted_by(pin => pin.at)
  if text.contains("Radial") {
    expect attribute(text, "GradientOrigin") == attribute(text, "Center")
    radii = (number(attribute(text, "RadiusX")), number(attribute(text, "RadiusY")))
    return around(numbers(attribute(text, "Center")), radii, sorted, beyond_of(text))
  }

  between(line_ends(text, :xaml), (1.0, 1.0), sorted, beyond_of(text))
}

// Flutter draws in pixels, and spaces its colors evenly unless it's given stops.
fn from_flutter(text: Str, box: BoxSize) -> Picture {
  colors = inside(text, "colors: [", "]").split_text(", ").list()
  var pins = List<Pin>()
  for index, color in colors {
    at = if text.contains("stops") {
      numbers(inside(text, "stops: [", "]"))[index]
    } else {
      F64(index) / F64(colors.size - 1)
    }

    pins.push(Pin { shade: shade_of(color, :flutter), at: max(at, pins.last()?.at else at) })
  }

  if text.contains("Radial") {
    radii = by_shorter_side(number(inside(text, "radius: ", ",")), box)
    return around(flutter_point(text, "center"), radii, pins, beyond_of(text))
  }

  between(line_ends(text, :flutter), (F64(box.width), F64(box.height)), pins, beyond_of(text))
}

// The two points of a line in XAML or Flutter, as shares of the box.
pub fn line_ends(text: Str, dialect: Dialect) -> List<F64> {
  if dialect == :flutter {
    return flutter_point(text, "begin") + flutter_point(text, "end")
  }

  numbers(attribute(text, "StartPoint") + "," + attribute(text, "EndPoint"))
}

// The alignment that's given for this argument, as shares of the box.
fn flutter_point(text: Str, argument: Str) -> List<F64> {
  var plain = copy text
  for row, vertical in ["top", "center", "bottom"] {
    for column, horizontal in ["Left", "Center", "Right"] {
      plain = plain.replace(".{vertical}{horizontal}", "({column - 1}, {row - 1})")
    }
  }

  plain = plain.replace("Alignment.center", "Alignment(0, 0)")
  numbers(inside(plain, "{argument}: Alignment(", ")")).map(alignment => (alignment + 1.0) / 2.0)
}

fn beyond_of(text: Str) -> Beyond {
  if text.contains("Reflect") or text.contains("mirror") { return :reflected }
  if text.lower_ascii().contains("repeat") { :repeated } else { :padded }
}

// Reads six or eight hexadecimal digits.
pub fn shade_of(color: Str, dialect: Dialect) -> Shade {
  digits = color.trim_prefix("#").trim_prefix("Color(0x").trim_suffix(")")
  levels = digits.bytes.chunks(2).map(pair => F64(pair.parse_digits(16) else panic("not a digit")))
  match levels {
    [red, green, blue] => [red, green, blue, 255.0]
    [red, green, blue, alpha] if dialect == :css => [red, green, blue, alpha]
    [alpha, red, green, blue] => [red, green, blue, alpha]
    else => panic("not a color")
  }
}

fn inside(text: Str, start: Str, end: Str) -> Str {
  (text.cut_text(start).1 else panic("a part is missing")).cut_text(end).0
}

fn attribute(text: Str, name: Str) -> Text { inside(text, "{name}=\"", "\"") }

fn number(text: Str) -> F64 { text.trim().to_float() else panic("not a number") }

fn numbers(text: Str) -> List<F64> { text.split(',').map(part => number(part)) }

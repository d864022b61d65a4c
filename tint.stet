// Reads colors and gradients in one platform's notation, and writes them in another's.

import ./color/blend { Blend }
import ./color/color { Color }
import ./dialects/android
import ./dialects/color_text { is_hex_for }
import ./dialects/css
import ./dialects/dialect { Dialect }
import ./dialects/flutter
import ./dialects/source { Source }
import ./dialects/target { StopLimit, Target, written_for }
import ./dialects/xaml
import ./gradient/direction { BoxSize, square }
import ./gradient/draft { Draft, Form }
import ./gradient/joining { is_joining_of }
import ./gradient/knots { has_edge }
import ./gradient/mending { has_tinted_fade, is_mending_of }
import ./gradient/resolve { resolve }
import ./gradient/stops { FineStop, is_resolved, step, whole }
import ./outcome { Converted, Loss, Problem, Radial, Stop }

pub data Options {
  // The size of what a gradient fills. Positions in pixels need it, and without it a slanted or
  // radial gradient is matched in a square.
  box_size: BoxSize? = none,
  // The most stops that the target can take, if that's fewer than its notation allows.
  max_stops: StopLimit? = none,
}

// Rewrites a color or a gradient from one dialect to another.
export fn convert(text: Str, from: Dialect, to: Dialect, options: Options = Options {}) -> Converted
    fails Problem {
  // A hexadecimal color is always accepted, and keeps all its bits in the target's order.
  claim every color: Color {
    if is_hex_for(text.trim(), color, from) {
      succeeds and is_hex_for(result.text, color, to) and result.losses.is_empty()
    }
  }

  claim if not is_gradient(text) and read_color(text, from) returns (color, losses) {
    succeeds and is_hex_for(result.text, color, to) and result.losses == losses
  }

  // A gradient that can be read is refused just when it's over the target's limit, or has a shape
  // that the target can't draw.
  claim if is_gradient(text) and Gradient.read(text, from, options.box_size) returns gradient {
    target = Target { dialect: to, max_stops: options.max_stops }
    drawn = target.respell(gradient.draft, gradient.resolved, gradient.blend).stops
    fails == target.refuses(gradient.draft, gradient.resolved, drawn, gradient.box_size)
  }

  // Otherwise the text has all of its stops, and among them each hard edge that the source draws.
  // On the way from CSS or Android to XAML or Flutter, its fades to transparent are mended. Where
  // Android would refuse it, its transparent neighbors are joined.
  claim if is_gradient(text) and succeeds {
    gradient = Gradient.read(text, from, options.box_size)
    target = Target { dialect: to, max_stops: options.max_stops }
    plain = written_for(gradient.draft.form, gradient.resolved, to)
    drawn = target.respell(gradient.draft, gradient.resolved, gradient.blend).stops
    written = written_for(gradient.draft.form, drawn, to)
    is_misfit = target.misfits(gradient.draft, gradient.resolved)
    (source, _) = Source.read(text.trim(), from, options.box_size)
    ends_with_stops(result.text, gradient.draft.form, written, to)
      and is_resolved(written)
      and source.has_its_edges_in(plain, options.box_size else square)
      and source.has_its_merged_stops_in(plain)
      and if from is :css | :android and to is :xaml | :flutter {
        is_mending_of(plain, written)
      } else if to == :android and is_misfit {
        is_joining_of(gradient.resolved, drawn)
      } else {
        written == plain
      }
  }

  // The loss about tint is added just when a fade still looks different, after any mending. No
  // reader notes that loss, but that's only tested.
  claim if is_gradient(text) and succeeds {
    gradient = Gradient.read(text, from, options.box_size)
    target = Target { dialect: to, max_stops: options.max_stops }
    is_other_blend = (from is :css | :android) != (to is :css | :android)
    fades = if to == :android {
      gradient.resolved
    } else {
      target.respell(gradient.draft, gradient.resolved, gradient.blend).stops
    }

    is_tinted = is_other_blend and has_tinted_fade(fades)
    result.losses.has(:blend_differs) == (is_tinted or gradient.reading_losses.has(:blend_differs))
  }

  claim if is_gradient(text) and succeeds {
    every loss in Gradient.read(text, from, options.box_size).reading_losses {
      result.losses.has(loss)
    }
  }

  if is_gradient(text) {
    return Gradient.read(text, from, options.box_size).write(to, options.max_stops)
  }

  (color, losses) = read_color(text, from)
  Converted { text: write_color(color, to), losses }
}

fn is_gradient(text: Str) -> Bool {
  claim every color: Color, dialect: Dialect {
    if is_hex_for(text.trim(), color, dialect) { not result }
  }

  text.lower_ascii().contains("gradient")
}

// Reads a color, along with what was lost in making it eight bits for each channel.
export fn read_color(text: Str, dialect: Dialect) -> (Color, List<Loss>) fails Problem {
  claim every color: Color {
    if is_hex_for(text.trim(), color, dialect) {
      succeeds and result.0 == color and result.1.is_empty()
    }
  }

  var losses = List<Loss>()
  color = color_text.read(text.trim(), dialect, edit losses)
  (color, losses)
}

// Writes a color in hexadecimal, which loses nothing.
export fn write_color(color: Color, dialect: Dialect) -> Text {
  claim is_hex_for(result, color, dialect)

  color_text.write(color, dialect)
}

// A gradient that doesn't repeat, with a position inside the box for every stop.
pub type Gradient {
  draft: Draft,
  resolved: List<FineStop>,
  blend: Blend,
  box_size: BoxSize,
  reading_losses: List<Loss>,
}
  claim is_resolved(@resolved)

// Reads a gradient, fills in its positions and unrolls it. `box_size` is as in `Options`.
export fn Gradient.read(text: Str, dialect: Dialect, box_size: BoxSize? = none) -> Gradient
    fails Problem {
  claim if Source.read(text.trim(), dialect, box_size) returns (source, _) {
    if source.can_be_drawn(box_size else square) { succeeds }
  }

  claim if succeeds {
    Source.read(text.trim(), dialect, box_size).0
      .has_its_edges_in(result.resolved, box_size else square)
  }

  claim if succeeds {
    Source.read(text.trim(), dialect, box_size).0.has_its_merged_stops_in(result.resolved)
  }

  claim if succeeds {
    every loss in Source.read(text.trim(), dialect, box_size).1 { result.reading_losses.has(loss) }
  }

  claim if succeeds { result.blend == dialect.blend }

  box = box_size else square
  (source, found_losses) = Source.read(text.trim(), dialect, box_size)
  var losses = found_losses
  draft = match take source {
    :across(found) => found
    :between(line, stops, spread) => line.draft(stops, spread, dialect.blend, box, edit losses)
    :around(ray, stops, spread) => Draft.around(ray, stops, spread, dialect.blend, edit losses)
  }

  resolved = resolve(draft.stops, draft.is_repeating, dialect.blend, edit losses)
  Gradient { draft, resolved, blend: dialect.blend, box_size: box, reading_losses: losses }
}

// The stops, at positions from 0 to 1,000,000. Two at the same position are a hard edge.
export fn Gradient.stops(self) -> List<Stop> {
  claim result.size == @resolved.size and every i, stop in @resolved {
    result[i].color == stop.color and result[i].at * step == stop.at
  }

  @resolved.map(stop => Stop { color: stop.color, at: stop.at / step })
}

// The direction on screen, in degrees clockwise from straight up.
export fn Gradient.degrees(self) -> F64 fails Problem {
  :linear(direction) = @draft.form else fail :no_direction
  direction.on_screen(@box_size).degrees
}

// The center and the radii, or none if the gradient is linear.
export fn Gradient.radial(self) -> Radial? {
  :radial(ray) = @draft.form else return none
  (center_x, center_y) = ray.center.shares()
  Radial {
    center_x,
    center_y,
    radius_x: ray.radii.x,
    radius_y: ray.radii.y,
    ray_length: ray.length,
  }
}

// Writes the gradient, and lists the losses of both reading and writing it.
export fn Gradient.write(self, dialect: Dialect, max_stops: StopLimit? = none) -> Converted
    fails Problem {
  spec drawn = Target { dialect, max_stops }.respell(@draft, @resolved, @blend).stops
  claim fails == Target { dialect, max_stops }.refuses(@draft, @resolved, drawn, @box_size)
  claim if succeeds {
    written = written_for(@draft.form, drawn, dialect)
    ends_with_stops(result.text, @draft.form, written, dialect) and is_resolved(written)
  }

  claim if succeeds and @blend == :premultiplied and dialect is :xaml | :flutter {
    is_mending_of(
      written_for(@draft.form, @resolved, dialect),
      written_for(@draft.form, drawn, dialect),
    )
  }

  claim if succeeds {
    fades = if dialect == :android { @resolved } else { drawn }
    is_tinted = dialect.blend != @blend and has_tinted_fade(fades)
    result.losses.has(:blend_differs) == (is_tinted or @reading_losses.has(:blend_differs))
  }

  // A hard edge with a visible side is never given to Android, which would soften it. Nor is a
  // ring's squeezed into a circle.
  claim if succeeds {
    every at in 1..whole, before: Color, after: Color {
      if has_edge(@resolved, at, before, after) and (before.alpha > 0 or after.alpha > 0) {
        dialect != :android
          and (if dialect == :flutter and @draft.form is :radial(ray) { ray.is_circle(@box_size) })
      }
    }
  }

  claim if succeeds {
    every loss in @reading_losses { result.losses.has(loss) }
  }

  var losses = copy @reading_losses
  target = Target { dialect, max_stops }
  stops = target.stops_for(@draft, @resolved, @blend, @box_size, edit losses)
  text = match dialect {
    :css => css.write(@draft.form, stops, @box_size, edit losses)
    :xaml => xaml.write(@draft.form, stops, @box_size, edit losses)
    :android => android.write(@draft, stops, @box_size, edit losses)
    :flutter => flutter.write(@draft.form, stops, @box_size, edit losses)
  }

  Converted { text, losses }
}

// Whether the text ends with just these stops, in order, each with its exact color and position.
spec fn ends_with_stops(text: [u8], form: Form, stops: [FineStop], dialect: Dialect) -> Bool {
  match dialect {
    :css => css.ends_with_stops(text, stops)
    :xaml => xaml.ends_with_stops(text, form, stops)
    :android => android.ends_with_stops(text, form, stops)
    :flutter => flutter.ends_with_stops(text, stops)
  }
}

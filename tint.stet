// Reads colors and linear gradients in one platform's notation, and writes them in another's.

import ./dialects/color_text
import ./dialects/css
import ./dialects/dialect { Dialect }
import ./gradient/direction { BoxSize }
import ./gradient/resolve { resolve }
import ./outcome { Converted, Loss, Problem }

pub data Options {
  // The size of what a gradient fills. Positions in pixels need it, and without it a slanted
  // gradient is matched in a square.
  box_size: BoxSize? = none,
}

// Rewrites a color or a gradient from one dialect to another.
export fn convert(text: Str, from: Dialect, to: Dialect, options: Options = Options {}) -> Converted
    fails Problem {
  var losses = List<Loss>()
  if not text.lower_ascii().contains("gradient") {
    color = color_text.read(text.trim(), from, edit losses)
    return Converted { text: color_text.write(color, to), losses }
  }

  if from != :css { fail :unsupported(from.name) }
  draft = css.read(text.trim(), options.box_size, edit losses)
  stops = resolve(draft.stops, draft.is_repeating, from.blend, edit losses)
  if to != :css { fail :unsupported(to.name) }
  written = css.write(draft.direction, stops, options.box_size, edit losses)
  Converted { text: written, losses }
}

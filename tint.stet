// Reads colors and linear gradients in one platform's notation, and writes them in another's.

import ./dialects/color_text
import ./dialects/dialect { Dialect }
import ./outcome { Converted, Problem }

// Rewrites a color from one dialect to another.
export fn convert(text: Str, from: Dialect, to: Dialect) -> Converted fails Problem {
  Converted { text: color_text.write(color_text.read(text.trim(), from), to), losses: [] }
}

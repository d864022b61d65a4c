// Reads colors and linear gradients in one platform's notation, and writes them in another's.

import ./dialects/color_text
import ./dialects/dialect { Dialect }
import ./outcome { Converted, Loss, Problem }

// Rewrites a color from one dialect to another.
export fn convert(text: Str, from: Dialect, to: Dialect) -> Converted fails Problem {
  var losses = List<Loss>()
  color = color_text.read(text.trim(), from, edit losses)
  Converted { text: color_text.write(color, to), losses }
}

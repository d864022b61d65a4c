# Notes

## Open questions about the spec
- **Is the 0.001° for Android's rounded angle measured on screen?** I took it so. So `179.9996deg`
  counts as `to bottom` and isn't listed as rounded, though in a box of 2560×1 its two ends are 1.8%
  of the fade apart. The alternative is to list any turn that moves a color by 0.01% of the line.
- **Does a CSS hint count when stops without positions are spaced?** Here it does, so in
  `red, 30%, lime, blue` the lime is at 65%. That's what browsers are believed to do, but none was
  at hand to check. If only the colors count, it's at 50%.
- **Should stripes that are too fine to write be refused?** Stops that round to the same position
  merge, so a pattern of two stripes, each 0.00005% wide, comes out in one color, and only the
  unrolling is listed. No screen could show such stripes.
- **Do boxes thinner than about 3000×1 matter?** A direction is held to nine decimal places of a
  degree, so a slant that's written for Flutter can move a color by about 0.01% of the line in
  7680×1, and by about 1% in 100000×1. In 400000×1 the slant is gone. None of that is listed.

## Rules that must always hold
1. A color and its opacity come through a hexadecimal conversion with all eight bits of each.
2. The channel order is the declared dialect's, and is never guessed from the digits.
3. Stops never run backward.
4. A hard edge stays hard, in the same place and between the same two colors.
5. A gradient that needs more stops than the target allows is refused, and never thinned out.
6. What couldn't be carried over is listed as a loss, or else the value is refused.
7. No other Android angle looks nearer to the gradient, in its box, than the one that's written.
8. A direction that Android can draw exactly is kept exactly, and one that it can't is listed as
   rounded.

## Other rules
### Colors
- Hexadecimal is written in lower case, and an opaque color has six digits except in Flutter.
- Flutter's `Color(0x…)` needs all eight digits, since with six it's invisible by mistake.
- A channel or an opacity that's out of range is clamped, as in CSS, and that's listed. Halves round
  up, so an opacity of 0.5 is `80`. Flutter's whole-number channels have to be decimal, and are
  refused outside 0 to 255.
- A saturation, lightness, value, whiteness or blackness without `%` is out of 100.
- CSS's color names are read in CSS and XAML, where `Transparent` is an invisible white. Flutter has
  `Colors.white`, `Colors.black` and `Colors.transparent`. Other names, variables, references to
  resources, `none`, `calc`, and wider spaces such as `oklch` are refused.
- Numbers have a decimal point, and never a decimal comma.

### Stops
- Positions are written to the nearest 0.0001% of the line, points to six places and CSS's angles to
  0.001°. That rounding isn't listed as a loss.
- Positions are rounded last, after sorting, spacing and unrolling. Until then they're held in
  trillionths of the line, which is the most that each repeat can add to an edge's error. Stops that
  round to the same position count as being there.
- Flutter's points get more places, up to 15, where the box is so thin that with six their line
  would miss its corners by over 0.001%.
- CSS's angles get more places, up to nine, where with three a color would move by over 0.009% of
  the line. That takes a box with one side over ten times the other.
- Units other than `%` and `px` are refused, and so is a position over a million lines from the box.
- A line between two points whose ends are both within 0.001% of the box's corners is taken to end
  there. One that doesn't repeat shows the colors at its ends beyond them.
- A stop that's behind an earlier one moves up to it, except in XAML, where stops are sorted.
- Stops that change nothing inside the box are left out, and don't count toward a limit. They're
  those hidden inside a hard edge, those in a stretch of one color, and the outer side of an edge at
  0% or 100%. A stop that happens to lie on a fade between its neighbors is kept.
- A fade that leaves the box is cut there, for every target. Android's and Flutter's own positions
  are refused if they round to less than 0 or more than 1.
- A CSS hint becomes a stop of the halfway color, or a hard edge if it touches a stop.
- A repeat shorter than 0.0001% of the line is refused, and so is a gradient of fewer than two
  stops.
- A hard edge inside the box needs four stops on Android, so it's always refused there.

### Platforms
- A repeat is unrolled for every target, even one that could repeat it, such as CSS.
- Radial and conic gradients are refused.
- Android has eight directions, the multiples of 45°, and reading any other angle is refused.
- Android's center color is at `centerX`, unless that's a half as a 32-bit float, and then at
  `centerY`.
- The direction that looks nearest is found by drawing the source and all eight in the box, as
  their platforms would, and squeezing each picture into a square. It's the one whose bands are
  turned least from the source's, with the colors running the same way.
- A tie goes to the clockwise one. A source counts as tied if its own angle, as it would be in a
  square, is the midway one to nine decimal places.
- The angle is listed as rounded when the turn between the source and what's written, on screen in
  the box, doesn't round to 0.000°.
- CSS and Android are taken to premultiply opacity in a fade, and XAML and Flutter not to. A fade
  that this changes, such as red to `transparent`, is listed, and its colors are left as they are.
- A setting that could change the look and can't be carried over is refused, such as a brush's
  opacity, a transform, absolute points or another color space for blending.
- `xmlns`, `x:Key`, `x:Name` and XML's comments are passed over. A value is one gradient, with
  nothing around it, and no comments in CSS or Dart.

# Notes

## Rules that must always hold
- **Hexadecimal.** A color and its opacity come through a hexadecimal conversion with all eight bits
  of each, in the declared dialect's order, which is never guessed from the digits. Only the unseen
  color of a gradient's fully transparent stop may change, by mending or joining.
- **Order.** Stops never run backward.
- **Hard edges.** A hard edge with a visible color on either side, straight or a ring's, stays hard,
  in the same place and between the same two colors, or else the gradient is refused. So Android
  refuses every one that's inside the box. A fully transparent side may be respelled. There's no
  hard edge where only fully transparent stops meet, or where an edge is smoothed, however narrowly.
- **Limits.** A gradient that needs more stops than the target allows is refused, and never thinned
  out.
- **Losses.** What couldn't be carried over is listed as a loss, or else the value is refused. So
  unless a loss says otherwise, a radial gradient shows its source's colors everywhere in the box,
  corners included, to 0.01% of its ray.
- **Android's angles.** No other Android angle looks nearer to the gradient, in its box, than the one
  that's written. A direction that Android can draw exactly is kept exactly, and any other is listed
  as rounded.
- **Tint.** In XAML and Flutter, a fade from CSS or Android with one fully transparent end shows the
  colors that it showed in its source. The loss about tint is listed exactly when some fade is still
  tinted differently, after any mending and before any joining.
- **Decimal commas.** A color that's written in percentages is refused if any of its numbers has a
  decimal comma.
- **Coming back.** An Android gradient that goes to another dialect with no loss comes back to
  Android in the same box, showing the same colors. The exception is a circle with a center color
  whose radius is 0.0001% to 0.00015% of its ray, about a thousandth of a pixel in 1920×8. Rounding
  gives it a hard edge on the way out, and the hard edge comes first, so it's refused on the way
  back.

## Other rules
### Colors
- Hexadecimal is written in lower case, and an opaque color has six digits except in Flutter.
- Flutter's `Color(0x…)` needs all eight digits, since with six it's invisible by mistake.
- A channel or an opacity that's out of range is clamped, as in CSS, and that's listed. Halves round
  up, so an opacity of 0.5 is `80`. Flutter's whole-number channels have to be decimal, and are
  refused outside 0 to 255.
- A saturation, lightness, value, whiteness or blackness without `%` is out of 100. But if both
  numbers after the hue lack `%` and are from 0 to 1, the color is refused, unless both are zero.
- A color with four numbers between commas is refused if `%` is on only some of its three channels,
  or on only one of the two numbers after its hue.
- CSS's color names are read in CSS and XAML, where `Transparent` is an invisible white. Flutter has
  `Colors.white`, `Colors.black` and `Colors.transparent`. Other names, variables, references to
  resources, `none`, `calc`, and wider spaces such as `oklch` are refused.

### Reading a gradient
- A value is one gradient, with nothing around it, and no comments in CSS or Dart. `xmlns`, `x:Key`,
  `x:Name` and XML's comments are passed over. Numbers have a decimal point, and never a comma.
- A setting that could change the look and can't be carried over is refused, such as a brush's
  opacity, a transform, absolute points or another color space for blending.
- These are refused too: a conic gradient, one of fewer than two stops, a repeat shorter than 0.0001%
  of the line, units other than `%` and `px`, and a position over a million lines from the box.
- A stop that's behind an earlier one moves up to it, except in XAML, where stops are sorted.
- A CSS hint becomes a stop of the halfway color, or a hard edge if it touches a stop. It counts
  when stops are spaced, so in `red, 30%, lime, blue` the lime is at 65%.
- A line between two points whose ends are both within 0.001% of the box's corners is taken to end
  there. One that doesn't repeat shows the colors at its ends beyond them.
- A fade that leaves the box is cut there, for every target. A XAML stop beyond the brush's line or
  radius is cut off too, and that's listed. Android's and Flutter's own positions are refused if they
  round to less than 0 or more than 1.
- Stops that change nothing inside the box are left out, and don't count toward a limit. They're
  those hidden inside a hard edge, those in a stretch of one color, and the outer side of an edge at
  0% or 100%. A stop that happens to lie on a fade between its neighbors is kept.

### Rounding
- Positions are written to the nearest 0.0001% of the line, CSS's angles to 0.001°, and points,
  centers and radii to six places, or to four as CSS's percentages. That isn't listed as a loss.
- Positions are rounded last, after sorting, spacing and unrolling. Until then they're held in
  trillionths of the line, which is the most that each repeat can add to an edge's error. Stops that
  round to the same position count as being there, and keep their outer two colors. So stripes under
  0.0001% merge, and that isn't listed.
- A thin box gets more places. Flutter's points get up to 15, where with six their line would miss
  its corners by over 0.001%. CSS's angles get up to nine, where with three a color would move by
  over 0.009% of the line, which takes a box with one side over ten times the other.
- A box that's thinner than 3000×1 needn't be exact, and no loss says so. A slant that's written for
  Flutter can move a color by about 0.01% of the line in 7680×1, and by 1% in 100000×1.
- A ray's positions are rounded in the given box. So a circle that's converted for a box thinner than
  about 100×1 can be off by over 0.01% in a squarer one.

### Transparent stops
- CSS and Android are taken to premultiply opacity in a fade, and XAML and Flutter not to. A color is
  fully transparent if its eight-bit opacity is zero. Only a fade between such a color and a visible
  one is mended, and only from the first two platforms to the other two.
- Mending writes a transparent stop twice if it lies between fades to two different colors, and both
  count toward a limit. Two at one position that are mended to the same color become one, but no
  other stop is left out, even if it's then in a stretch of one color.
- Joining is done only for Android, and only if it would refuse the gradient for its count of stops
  or its middle one. The neighbors get the first one's spelling inside the box. If the gradient is
  refused even so, the reason and the count are those after joining.

### Radial gradients
- The rules for stops hold along the ray, in place of the line, and "inside the box" means on it. The
  farthest corner is measured in radii, and the center may be outside the box. CSS's stops beyond
  100% show in the corners, and are kept.
- CSS's `at` takes one or two values. Its percentages and pixels along the ray are measured on the
  horizontal radius.
- These are refused: a radius of zero or less, a `GradientOrigin` that isn't the same point as
  `Center`, and Flutter's `focal`. So are a ray that's too long for a 32-bit float, in boxes, and a
  repeating gradient's radius of over 500,000 rays.
- CSS, XAML and Flutter are given the ray's end as their radius.
- Radii within 0.01% of each other on screen count as a circle. An ellipse that's declared to repeat
  is refused for Flutter and Android, even if no repeat shows.
- Of several reasons to refuse, the ellipse is given first, then the count of stops, and then
  Android's middle stop.
- A result that matches only in a box of the given shape is listed, unless its pixels are, since
  those tie it to the size too. These match in any box:
  - a relative ellipse between CSS and XAML, and CSS's `circle farthest-corner` in CSS
  - on Flutter and Android, a circle whose radius is a share of the shorter side, unless it repeats,
    has an edge at its ray's end, or had something else beyond the ray left out. CSS's
    `circle closest-side` is such a circle when its center is the same share of the box from the
    nearest side each way.

### Android
- A line's angle has to be a multiple of 45°, or it's refused. A circle's `angle` is passed over.
- On a line, the center color is at `centerX`, unless that's a half as a 32-bit float, and then at
  `centerY`.
- A line that's written needs a stop at each end, and a circle one at its center. If there's none, a
  copy of the nearest is added, and counts toward the limit.
- The direction that looks nearest is found by drawing the source and all eight in the box, as
  their platforms would, and squeezing each picture into a square. It's the one whose bands are
  turned least from the source's, with the colors running the same way. A tie goes to the clockwise
  one, and a source counts as tied if its own angle, as it would be in a square, is the midway one
  to nine decimal places.
- The angle is listed as rounded when the turn between the source and what's written, on screen in
  the box, doesn't round to 0.000°. So `179.9996deg` counts as `to bottom`, even in 2560×1.
- A circle's radius is in `%p` of the box's shorter side, and any other or none is refused. Its
  center color is halfway out.
- The radius that's written ends at the last stop. A middle stop counts as halfway if it's within
  0.01% of that radius or 0.0001% of the ray, whichever is more, before the positions are rounded.
  One that rounds to the last stop's position never does.
- If a circle's last stop is where a fade was cut, at the ray's end or a XAML brush's radius, the
  refusal says that the middle stop isn't halfway to the cut. It doesn't if the circle ends at one of
  its own stops, whatever was cut off beyond that.

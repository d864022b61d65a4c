# Notes

## Rules that must always hold
1. A color and its opacity come through a hexadecimal conversion with all eight bits of each. The
   one exception is the unseen color of a gradient's fully transparent stop, where a fade is mended
   for rule 10, or where transparent neighbors are joined for Android.
2. The channel order is the declared dialect's, and is never guessed from the digits.
3. Stops never run backward.
4. A hard edge with a visible color on either side, straight or a ring's, stays hard, in the same
   place and between the same two colors, or else the gradient is refused. A fully transparent side
   may be respelled.
5. A gradient that needs more stops than the target allows is refused, and never thinned out.
6. What couldn't be carried over is listed as a loss, or else the value is refused.
7. No other Android angle looks nearer to the gradient, in its box, than the one that's written.
8. A direction that Android can draw exactly is kept exactly, and one that it can't is listed as
   rounded.
9. Unless a listed loss says otherwise, a radial gradient shows its source's colors everywhere in
   the box, corners included, to 0.01% of its ray.
10. In XAML and Flutter, a fade from CSS or Android with one fully transparent end shows the colors
    that it showed in its source.
11. The loss about tint is listed exactly when some fade in the result is still tinted differently.
12. A color that's written in percentages is refused if any of its numbers has a decimal comma.
13. An Android gradient that goes to another dialect with no loss comes back to Android in the same
    box, showing the same colors. The exception is a circle with a center color whose radius is
    0.0001% to 0.00015% of its ray, about a thousandth of a pixel in 1920×8. Rounding gives it a hard
    edge on the way out, and the hard edge comes first, so it's refused on the way back.

## Other rules
### Colors
- Hexadecimal is written in lower case, and an opaque color has six digits except in Flutter.
- Flutter's `Color(0x…)` needs all eight digits, since with six it's invisible by mistake.
- A channel or an opacity that's out of range is clamped, as in CSS, and that's listed. Halves round
  up, so an opacity of 0.5 is `80`. Flutter's whole-number channels have to be decimal, and are
  refused outside 0 to 255.
- A saturation, lightness, value, whiteness or blackness without `%` is out of 100. But if both
  numbers after the hue lack `%` and are from 0 to 1, the color is refused, unless both are zero.
- CSS's color names are read in CSS and XAML, where `Transparent` is an invisible white. Flutter has
  `Colors.white`, `Colors.black` and `Colors.transparent`. Other names, variables, references to
  resources, `none`, `calc`, and wider spaces such as `oklch` are refused.
- Numbers have a decimal point, and never a decimal comma. So a color with four numbers between
  commas is refused if `%` is on only some of its three channels, or on only one of the two numbers
  after its hue.

### Stops
- Positions are written to the nearest 0.0001% of the line, points to six places and CSS's angles to
  0.001°. That rounding isn't listed as a loss.
- Positions are rounded last, after sorting, spacing and unrolling. Until then they're held in
  trillionths of the line, which is the most that each repeat can add to an edge's error. Stops that
  round to the same position count as being there, and keep their outer two colors. So stripes under
  0.0001% merge, and that isn't listed.
- Flutter's points get more places, up to 15, where the box is so thin that with six their line
  would miss its corners by over 0.001%.
- CSS's angles get more places, up to nine, where with three a color would move by over 0.009% of
  the line. That takes a box with one side over ten times the other.
- A box that's thinner than 3000×1 needn't be exact, and no loss says so. A slant that's written for
  Flutter can move a color by about 0.01% of the line in 7680×1, and by 1% in 100000×1.
- Units other than `%` and `px` are refused, and so is a position over a million lines from the box.
- A line between two points whose ends are both within 0.001% of the box's corners is taken to end
  there. One that doesn't repeat shows the colors at its ends beyond them.
- A stop that's behind an earlier one moves up to it, except in XAML, where stops are sorted.
- Stops that change nothing inside the box are left out, and don't count toward a limit. They're
  those hidden inside a hard edge, those in a stretch of one color, and the outer side of an edge at
  0% or 100%. A stop that happens to lie on a fade between its neighbors is kept.
- A fade that leaves the box is cut there, for every target. Android's and Flutter's own positions
  are refused if they round to less than 0 or more than 1.
- A CSS hint becomes a stop of the halfway color, or a hard edge if it touches a stop. It counts
  when stops are spaced, so in `red, 30%, lime, blue` the lime is at 65%.
- A repeat shorter than 0.0001% of the line is refused, and so is a gradient of fewer than two
  stops.
- A hard edge inside the box is always refused on Android. A straight one needs four stops, and a
  ring's either does too or has a middle stop that isn't halfway out.
- Where only fully transparent stops meet, that's no hard edge to refuse an ellipse or an Android
  gradient for.
- If Android would refuse a gradient, for its count of stops or its middle one, neighbors that are
  fully transparent are joined: they count as one color, with the first one's spelling inside the
  box. That's no loss, and the loss about tint still follows the source's fades. If it's refused
  even so, the reason and the count are those after joining. The other targets get, and count, both.

### Fades to transparent
- CSS and Android are taken to premultiply opacity in a fade, and XAML and Flutter not to.
- From CSS or Android to XAML or Flutter, a fade between a visible color and one whose eight-bit
  opacity is zero is mended: that end is written as the visible color with no opacity. It's no loss.
- Any other fade that the two kinds tint differently is left as it is, and listed.
- A transparent stop between fades to two different colors is written twice, once for each. Both
  count toward a limit, so a gradient that mending puts over the caller's limit is refused.
- Two transparent stops at one position that are mended to the same color become one. No other stop
  is left out because of mending, even if it's then in a stretch of one color.

### Radial gradients
- The rules for stops hold along a ray from the center, in place of the line. It runs to the farthest
  corner, as measured in radii, or to the gradient's own radius if that's farther and the gradient
  doesn't repeat. The center may be outside the box.
- A XAML stop beyond the brush's radius is cut there, and that's listed. CSS's stops beyond 100% show
  in the corners, and are kept.
- CSS's `at` takes one or two values. Its percentages and pixels along the ray are measured on the
  horizontal radius.
- Android's radius is in `%p` of the box's shorter side, and its center color is halfway out. Its
  `angle` changes nothing, and is passed over.
- These are refused: a radius of zero or less, any other or missing Android radius, a
  `GradientOrigin` that isn't the same point as `Center`, and Flutter's `focal`. So are a ray that's
  too long for a 32-bit float, in boxes, and a repeating gradient's radius of over 500,000 rays.
- CSS, XAML and Flutter are given the ray's end as their radius. Centers and radii are written to six
  places, or to four as CSS's percentages.
- Flutter and Android draw only circles, and radii within 0.01% of each other on screen count as one.
  Any other ellipse becomes the circle of the same area and center, and that's listed. It's refused
  instead if it has a hard edge inside the box, or is declared to repeat. A ring whose edge is
  smoothed, however narrowly, is a fade, so its ellipse becomes a circle and that's listed.
- Android's radius ends at the last stop, and a stop is added at the center if there's none. A middle
  stop has to be halfway out, to 0.01% of that radius or 0.0001% of the ray, whichever is more,
  before the positions are rounded. One that rounds to the last stop's position never is.
- If the last stop is where a fade was cut, at the ray's end or a XAML brush's radius, the refusal
  says so, and that the middle stop isn't halfway to the cut. It doesn't if the circle ends at one of
  its own stops, whatever was cut off beyond that.
- Of several reasons to refuse, the ellipse is given first, and then the count of stops.
- Without a box, a square is assumed and pixels are refused. A result that matches only in a box of
  that shape is listed, unless its pixels are, since those tie it to the size too.
- These match in any box: a relative ellipse between CSS and XAML, CSS's `circle farthest-corner` in
  CSS, and on Flutter and Android a circle whose radius is a share of the shorter side, if nothing
  beyond its ray was left out. CSS's `circle closest-side` is such a circle when its center is the
  same share of the box from the nearest side each way.
- A circle between Flutter and Android that was cut at the box's corner is listed as tied to the
  box's shape. That's one that repeats, or has an edge at its ray's end.
- Positions are rounded on the given box's ray. So a circle that's converted for a box thinner than
  about 100×1 can be off by over 0.01% in a squarer one.

### Platforms
- A repeat is unrolled for every target, even one that could repeat it, such as CSS.
- Conic gradients are refused.
- Android has eight directions, the multiples of 45°, and reading any other angle is refused.
- On a line, Android's center color is at `centerX`, unless that's a half as a 32-bit float, and
  then at `centerY`.
- The direction that looks nearest is found by drawing the source and all eight in the box, as
  their platforms would, and squeezing each picture into a square. It's the one whose bands are
  turned least from the source's, with the colors running the same way.
- A tie goes to the clockwise one. A source counts as tied if its own angle, as it would be in a
  square, is the midway one to nine decimal places.
- The angle is listed as rounded when the turn between the source and what's written, on screen in
  the box, doesn't round to 0.000°. So `179.9996deg` counts as `to bottom`, even in 2560×1.
- A setting that could change the look and can't be carried over is refused, such as a brush's
  opacity, a transform, absolute points or another color space for blending.
- `xmlns`, `x:Key`, `x:Name` and XML's comments are passed over. A value is one gradient, with
  nothing around it, and no comments in CSS or Dart.

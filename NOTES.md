# Notes

## Open questions about the spec
- **Which platforms?** The spec says web, desktop and mobile. I chose CSS, WPF's XAML, Android's
  shape drawables and Flutter, and each is both read and written.
- **Should a target that can repeat a gradient keep the repeat?** The spec says that repeating
  gradients are unrolled, so they're unrolled for every target, even CSS.
- **Are radial and conic gradients wanted?** The spec speaks of directions, so only linear
  gradients are read, and the others are refused.

## Rules that must always hold
1. A color and its opacity come through a hexadecimal conversion with all eight bits of each.
2. The channel order is the declared dialect's, and is never guessed from the digits.
3. Stops never run backward.
4. A hard edge stays hard, in the same place and between the same two colors.
5. A gradient that needs more stops than the target allows is refused, and never thinned out.
6. What couldn't be carried over is listed as a loss, or else the value is refused.

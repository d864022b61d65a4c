# Reviews

## 2027-01-09, at 95779b3
**No bug found.**

### What I tried
All of it went through the built Rust crate, from a caller that isn't committed.
- 120,000 random linear and radial gradients between all four dialects, with fades to transparent,
  ties, backward stops, pixels, repeats and reflections, in boxes from 100×300 to 1440×2. A new model
  drew the source and the result for about 89,000 of them, and in two more boxes unless a loss tied
  the result to its own. The rest were refused, or had a rounded angle or an ellipse made a circle.
  One differed, within NOTES.md's gap for a circle that's converted for a thin box.
- 60,000 `hsl`, `hsv` and `hwb` colors, against Python's `colorsys`. All matched.
- 156,000 gradients with extreme numbers, extreme boxes or damaged text. None panicked. Each result
  could be read again, except six whose center was 1e38% away.
- By hand: hints and cuts beside `transparent`, opacities that round to 0 and 1, words that look like
  hexadecimal, layered gradients, and a theme with a byte order mark, CRLF and a repeated name.
- Up to 1,200,000 stops in the source, and 400,000 nested brackets or tags. None took over 1.5 s.
- Writing one `Gradient` again and again, and after refusals, with four threads doing so at once.

No real platform drew anything, so the model shares the project's beliefs about them.

### For the owner to decide
These follow NOTES.md, but could hurt a user. The worst is first.
1. **A hue-based color written with fractions turns black.** `hsv(174, 0.73, 0.74)`, with the numbers
   that Flutter's `HSVColor` takes for a teal, gives `#020202`. The only loss is "rounded to eight
   bits", which most hue-based colors get. A number without `%` is out of 100, as in CSS. Should
   `hsv` and `hsb`, which CSS doesn't have, refuse numbers that are both 1 or less?
2. **A mended gradient can't always be passed on.** The two transparent stops that mending writes
   count as a hard edge when they're read back, though nothing shows there.
   - Android's `startColor="#ff0000"`, `centerColor="#00000000"` and `endColor="#0000ff"` go to Flutter
     or XAML with no loss. Back to Android, that's refused: it "needs 4 stops".
   - In 360×48, CSS's `radial-gradient(red, transparent, blue)` goes straight to Flutter. By way of
     XAML it's refused, as an ellipse with a hard edge.
   - Likewise `linear-gradient(red, #ff000000 50%, transparent 80%)` is refused for Android, but with
     `transparent` in both places it's written. Should all fully transparent colors count as one
     color, where the target premultiplies or where they meet at an edge?
3. **Mending can put a gradient over the caller's limit.** `linear-gradient(red, transparent, blue)`
   is refused for Flutter with `max_stops` of 3. That's NOTES.md's second open question.
4. **A small circle in a thin box doesn't come back to Android.** In 1920×8, a radial gradient with
   `gradientRadius="50%p"` and a `centerColor` goes to Flutter with no loss, with its stops at 0,
   0.002083 and 0.004167. Back to Android, it's refused as not halfway. In 360×48 it comes back.

The other gaps that NOTES.md names did no harm at sizes that a screen can show: stripes under
0.0001%, and slants in boxes of 2560×1 and 7680×1.

### What README.md called proved
I planted the first two slips in a copy, one at a time, and all 175 claims were still proved.
README.md now says what's proved of each of these. The program itself does what was meant.
- "A loss isn't dropped": a `Gradient.read` that forgets the losses of cutting and unrolling passes.
- "Little else is refused": a reader that refuses the text of every gradient passes.
- "Hard edges stay hard" didn't except an edge beyond the end of a XAML brush's line or radius. With
  a line from `0,0.5` to `0.5,0.5`, an edge at offset 1.5 is 75% across the box. It's cut off, and
  that's listed.

## 2027-01-09, at cc04472
**No bug found.**

### What I tried
I looked where the review above didn't, again through the Rust crate, from a caller that isn't
committed.
- 90,000 random linear and radial gradients from CSS, XAML and Flutter, against a new model that
  works in exact fractions. `stops`, `degrees` and `radial` all matched it.
- Each of those went to all four dialects, half of the time with `max_stops` at or just under its
  need. All 103,000 refusals had the model's reason and count, and nothing else was refused.
- Among the results were 17,000 Android angles, 11,000 ellipses made circles and 8,000 with an
  approximated hint. The angles and radii were right, and so were the losses for those three, for
  cuts and for repeats. Every result could be converted again within its own dialect.
- 147 color names in CSS and XAML, against Vim's list, since the tests only have std's.
- 20,000 respellings with tabs, line breaks and, in CSS, mixed case. None changed an answer. By hand:
  decimal commas, stops that are commented out, Dart expressions, and one gradient inside another.
- The boundary with Rust. A box with a side under 1, or a limit under 2, is rejected with an error.
  Memory didn't grow over 400,000 reads, writes and refusals, or 9,000 `Gradient`s handed between
  threads. A thread with 64 KiB of stack sorted 500,000 tied XAML stops. The largest gradient peaks
  at about 300 MB.
- `stet release`, and on that crate README.md's sample theme, the theme piped through all four
  dialects and back, and a theme that's empty, cut short or in Latin-1.

No real platform drew anything this time either. I didn't check README.md's "What's proved" again.

### For the owner to decide
These follow NOTES.md, but could hurt a user. The worst is first.
1. **A decimal comma in a color can pass as a fourth number, and so as an opacity.** A team that
   writes Portuguese could easily type one. `hsl(173, 58%, 46.7%)` is the opaque `#32bcac`, but
   `hsl(173, 58%, 46,7%)` gives `#31b9a912`, which is almost invisible. `hsl(173, 58,5%, 47%)` gives
   a translucent near-black, `#05141278`, and `rgb(19,6%, 74%, 68%)` a translucent blue, `#130fbdad`.
   The only loss is "rounded to eight bits". CSS allows none of the three: with commas, `hsl` needs
   `%` on its saturation and lightness, and `rgb` needs it on all three channels or none. Should a
   color with commas be refused when it has `%` on only some of those?
2. **A ring with a smoothed edge isn't refused as a hard one is.** In 360×48,
   `radial-gradient(#32bcad 50%, white 50%)` is refused for Flutter, since its ring would move. With
   `49.5%` for the first position, a usual way to avoid a jagged edge, it's written as a circle. The
   oval of about 255×34 pixels becomes a disc 93 across, which the box cuts off. That's listed only
   as "an ellipse became the circle", just as for a soft glow.
3. **Android takes or refuses one picture by how it's spelled.** In 200×200,
   `radial-gradient(circle 170px, red, lime, blue)` is written with a radius of `85%p`. The same
   picture as `radial-gradient(circle, red, lime 85px, blue 170px)` is refused, since "the middle
   stop isn't halfway out", though 85 is half of 170. Its last fade is first cut at the corner, 141
   pixels out, and the refusal doesn't say so.

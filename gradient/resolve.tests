// With few colors and few positions, ties and flat stretches are common.
table Paint | color: Color {
  red       | Color { red: 255, green: 0, blue: 0 }
  teal      | Color { red: 50, green: 188, blue: 173 }
  smoke     | Color { red: 20, green: 30, blue: 200, alpha: 128 }
  clear     | Color { red: 0, green: 0, blue: 0, alpha: 0 }
}

type Tenths = Int where -4 <= it <= 14
type Written = List<(Paint, Tenths)> where 2 <= it.size <= 7

// The model: what a screen shows at one point, as light of each color and an opacity.
fn shown(stops: [FineStop], is_repeating: Bool, blend: Blend, point: F64) -> [F64; 4] {
  start = F64(stops[0].at)
  period = F64(stops[stops.size - 1].at) - start
  at = if is_repeating { start + (point - start).floor_mod(period) } else { point }
  from = stops.last_where(stop => F64(stop.at) < at) else stops[0]
  to = stops.first_where(stop => F64(stop.at) > at) else stops[stops.size - 1]
  share = if from.at == to.at { 0.0 } else { (at - F64(from.at)) / F64(to.at - from.at) }

  fade = (1.0 - share, share)
  alphas = (F64(from.color.alpha) / 255.0, F64(to.color.alpha) / 255.0)
  alpha = fade.0 * alphas.0 + fade.1 * alphas.1
  weights = match blend {
    :premultiplied => (fade.0 * alphas.0, fade.1 * alphas.1)
    :straight => (fade.0 * alpha, fade.1 * alpha)
  }

  [
    weights.0 * F64(from.color.red) + weights.1 * F64(to.color.red),
    weights.0 * F64(from.color.green) + weights.1 * F64(to.color.green),
    weights.0 * F64(from.color.blue) + weights.1 * F64(to.color.blue),
    alpha * 255.0,
  ]
}

test "a resolved gradient looks the same" (written: Written, is_repeating: Bool, blend: Blend) {
  sorted = written.sorted_by(((_, tenths)) => tenths)
  stops = sorted.map(((paint, tenths)) => FineStop { color: paint.color, at: tenths * whole / 10 })
  var losses = List<Loss>()
  if is_repeating and stops[0].at == stops[stops.size - 1].at {
    expect resolve(stops, is_repeating, blend, edit losses) fails :empty_repeat
    return
  }

  resolved = resolve(stops, is_repeating, blend, edit losses)
  expect resolved.size >= 2

  // A channel and its opacity can each be rounded by half a level, but only if that's listed.
  tolerance = if losses.has(:color_rounded) { 1.0 } else { 0.0001 }
  for tenth in 0..10 {
    for offset in [0.5, 33_333.0, 99_999.5] {
      point = (F64(tenth * 100_000) + offset) * F64(step)
      expected = shown(stops, is_repeating, blend, point)
      for index, level in shown(resolved, false, blend, point) {
        expect level.is_near(expected[index], tolerance)
      }
    }
  }
}

test "one stop isn't a gradient" {
  var losses = List<Loss>()
  stop = FineStop { color: Paint.red.color, at: 0 }
  expect resolve([stop], false, :straight, edit losses) fails :too_few_stops
}

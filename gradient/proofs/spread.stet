// Why a line's hard edges are still there once one period of it is laid across the box.

part of spread

// What `one_period` keeps of a line's stops.
spec fn is_period_of(period: [FineStop], stops: [FineStop], spread: Spread) -> Bool {
  end = if spread == :mirror { 2 * whole } else { whole }
  period.size >= 2
    and runs_forward(period)
    and (spread == :pad or (period[0].at == 0 and period[period.size - 1].at == end))
    and (every stop in period {
      is_break(stops, stop.at) or (spread == :mirror and is_break(stops, 2 * whole - stop.at))
    })
    and (every at in 0..=whole, before: Color, after: Color {
      if has_run(stops, at, before, after) and (spread != :mirror or 0 < at < whole) {
        has_run(period, at, before, after)
          and (spread != :mirror or has_run(period, 2 * whole - at, after, before))
      }
    })
    and every before: Color, after: Color {
      if spread == :repeat and has_line_seam(stops, before, after) {
        has_seam(period, before, after)
      }
    }
}

spec fn is_clear_of(period: [FineStop], span: Span, at: Int) -> Bool {
  every stop in period { span.keeps_apart(stop.at, at) }
}

proof fn edge_is_shown(
  stops: [FineStop],
  spread: Spread,
  span: Span,
  period: [FineStop],
  laid: [FineStop],
  at: Int,
  before: Color,
  after: Color,
) {
  require is_period_of(period, stops, spread), span.lays(period, laid)
  require draws_edge(stops, spread, span, at, before, after)
  claim shows_edge(laid, spread != :pad, at, before, after)

  prove every source in 0..=whole, count: Int {
    if stands_alone(stops, span, source)
        and is_edge_from(stops, spread, span, source, count, at, before, after) {
      shows_edge(laid, spread != :pad, at, before, after)
    }
  } by {
    stays_clear(stops, spread, span, period, source)
    if spread == :pad {
      edge_lands(span, period, laid, source, before, after)
    } else if source == 0 {
      seam_repeats(span, period, laid, count, at, before, after)
    } else if at == span.landing(source) + count * (laid[laid.size - 1].at - laid[0].at)
        and has_edge(stops, source, before, after) {
      edge_repeats(span, period, laid, source, count, at, before, after)
    } else {
      edge_repeats(span, period, laid, 2 * whole - source, count, at, before, after)
    }
  }
}

proof fn stays_clear(
  stops: [FineStop],
  spread: Spread,
  span: Span,
  period: [FineStop],
  source: Int,
) {
  require is_period_of(period, stops, spread), stands_alone(stops, span, source)
  require 0 <= source <= whole, spread != :mirror or source < whole
  claim is_clear_of(period, span, source)
  claim if spread == :mirror { is_clear_of(period, span, 2 * whole - source) }
}

proof fn edge_lands(
  span: Span,
  period: [FineStop],
  laid: [FineStop],
  source: Int,
  before: Color,
  after: Color,
) {
  require runs_forward(period), span.lays(period, laid), is_clear_of(period, span, source)
  require has_edge(period, source, before, after)
  claim has_edge(laid, span.landing(source), before, after)
  claim stands_apart(laid, span.landing(source))
}

proof fn lands_apart(span: Span, period: [FineStop], laid: [FineStop], source: Int) {
  require span.lays(period, laid), is_clear_of(period, span, source)
  claim stands_apart(laid, span.landing(source))
}

proof fn edge_repeats(
  span: Span,
  period: [FineStop],
  laid: [FineStop],
  source: Int,
  count: Int,
  at: Int,
  before: Color,
  after: Color,
) {
  require period.size > 0,
    runs_forward(period),
    span.lays(period, laid),
    is_clear_of(period, span, source)
  require has_edge(period, source, before, after),
    period[0].at < source < period[period.size - 1].at
  require at == span.landing(source) + count * (laid[laid.size - 1].at - laid[0].at)
  require Int.min_value() <= count <= Int.max_value()
  claim shows_edge(laid, true, at, before, after)

  edge_lands(span, period, laid, source, before, after)
}

proof fn seam_repeats(
  span: Span,
  period: [FineStop],
  laid: [FineStop],
  count: Int,
  at: Int,
  before: Color,
  after: Color,
) {
  require period.size > 0,
    runs_forward(period),
    span.lays(period, laid),
    has_seam(period, before, after)
  require period[0].at == 0, period[period.size - 1].at == whole
  require is_clear_of(period, span, 0), is_clear_of(period, span, whole)
  require at == span.start + count * (span.end - span.start),
    Int.min_value() <= count <= Int.max_value()
  claim shows_edge(laid, true, at, before, after)

  prove every i in 0..period.size {
    if is_run(period, 0, i) { is_run(laid, 0, i) }
  }

  lands_apart(span, period, laid, 0)
  lands_apart(span, period, laid, whole)
  prove has_seam(laid, before, after)
  prove laid[0].at < laid[laid.size - 1].at
}

// Finds a gradient's stops in its text. The proofs about reading start from what's found here.

import ../color/color { Color }
import ../gradient/direction { BoxSize, square }
import ../gradient/draft { Draft }
import ../gradient/knots { has_colors, has_edge, rounds_to_run }
import ../gradient/line { Line }
import ../gradient/ray { Ray }
import ../gradient/resolve { shows_edge }
import ../gradient/span { Span }
import ../gradient/spread { Spread, draws_edge }
import ../gradient/stops { FineStop, nearest_step, runs_forward, step, whole }
import ../outcome { Loss, Problem }
import ./android
import ./css
import ./dialect { Dialect }
import ./flutter
import ./xaml

// CSS's stops, and Android's on a line, are already measured across the box. The others are between
// two points, or from a center out to a radius.
pub type Source =
  | across(Draft)
  | between(line: Line, stops: List<FineStop>, spread: Spread)
  | around(ray: Ray, stops: List<FineStop>, spread: Spread)

pub fn Source.read(text: Str, dialect: Dialect, box_size: BoxSize?) -> (Source, List<Loss>)
    fails Problem {
  claim if succeeds { result.0.is_in_order() }
  claim if succeeds and dialect == :css { result.0 is :across(_) }

  var losses = List<Loss>()
  source: Source = match dialect {
    :css => :across(css.read(text, box_size, edit losses))
    :xaml => xaml.read(text, edit losses)
    :android => android.read(text, box_size else square, edit losses)
    :flutter => flutter.read(text, box_size else square, edit losses)
  }

  (source, losses)
}

pub spec fn Source.is_in_order(self) -> Bool {
  match self {
    :across(draft) => runs_forward(draft.stops)
    :between(_, stops, _) | :around(_, stops, _) => runs_forward(stops)
  }
}

// Whether it has two stops, a line or a ray that can be measured, and at least a step to any
// repeat.
pub spec fn Source.can_be_drawn(self, box: BoxSize) -> Bool {
  match self {
    :across(Draft { stops, is_repeating, .. }) =>
      stops.size >= 2 and (not is_repeating or stops[0].at + step <= stops[stops.size - 1].at)
    :between(line, stops, spread) =>
      line.span(box) is some(span) and can_be_laid(stops, spread, span)
    :around(ray, stops, spread) => can_be_laid(stops, spread, ray.span())
  }
}

spec fn can_be_laid(stops: [FineStop], spread: Spread, span: Span) -> Bool {
  stops.size >= 2 and span.has_room() and (spread == :pad or span.start + step <= span.end)
}

// Whether these stops have each hard edge that the source draws inside the box, at its nearest
// step.
pub spec fn Source.has_its_edges_in(self, kept: [FineStop], box: BoxSize) -> Bool {
  every at in 1..whole, before: Color, after: Color {
    if @draws_edge(box, at, before, after) and 0 < nearest_step(at) < whole {
      has_edge(kept, nearest_step(at), before, after)
    }
  }
}

// Whether the stops that round to one position inside the box have their outer two colors there.
// This is about those that are measured across the box, as all of CSS's are, and don't repeat.
pub spec fn Source.has_its_merged_stops_in(self, kept: [FineStop]) -> Bool {
  :across(draft) = self else return true
  draft.is_repeating or every at in 1..whole, before: Color, after: Color {
    if rounds_to_run(draft.stops, at, before, after) { has_colors(kept, at, before, after) }
  }
}

spec fn Source.draws_edge(self, box: BoxSize, at: Int, before: Color, after: Color) -> Bool {
  match self {
    :across(draft) => shows_edge(draft.stops, draft.is_repeating, at, before, after)
    :between(line, stops, spread) =>
      line.span(box) is some(span) and draws_edge(stops, spread, span, at, before, after)
    :around(ray, stops, spread) => draws_edge(stops, spread, ray.span(), at, before, after)
  }
}

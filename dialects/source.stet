// Finds a gradient's stops in its text. The proofs about reading start from what's found here.

import ../color/color { Color }
import ../gradient/direction { BoxSize }
import ../gradient/draft { Draft }
import ../gradient/knots { has_edge }
import ../gradient/line { Line, Spread, draws_edge }
import ../gradient/resolve { shows_edge }
import ../gradient/stops { Stop, nearest_step, runs_forward, step, whole }
import ../outcome { Loss, Problem }
import ./android
import ./css
import ./dialect { Dialect }
import ./flutter
import ./xaml

// CSS and Android measure their stops across the box, and the others between two points.
pub type Source = across(Draft) | between(line: Line, stops: List<Stop>, spread: Spread)

pub fn Source.read(text: Str, dialect: Dialect, box_size: BoxSize?) -> (Source, List<Loss>)
    fails Problem {
  claim if succeeds { result.0.is_in_order() }

  var losses = List<Loss>()
  source: Source = match dialect {
    :css => :across(css.read(text, box_size, edit losses))
    :xaml => xaml.read(text, edit losses)
    :android => :across(android.read(text, edit losses))
    :flutter => flutter.read(text, edit losses)
  }

  (source, losses)
}

pub spec fn Source.is_in_order(self) -> Bool {
  match self {
    :across(draft) => runs_forward(draft.stops)
    :between(_, stops, _) => runs_forward(stops)
  }
}

// Whether it has two stops, a line that can be measured, and at least a step to any repeat.
pub spec fn Source.can_be_drawn(self, box: BoxSize) -> Bool {
  match self {
    :across(Draft { stops, is_repeating, .. }) =>
      stops.size >= 2 and (not is_repeating or stops[0].at + step <= stops[stops.size - 1].at)
    :between(line, stops, spread) => stops.size >= 2
      and line.span(box) is some(span)
      and span.has_room()
      and (spread == :pad or span.start + step <= span.end)
  }
}

// Whether these stops have each hard edge that the source draws inside the box, at its nearest
// step.
pub spec fn Source.has_its_edges_in(self, kept: [Stop], box: BoxSize) -> Bool {
  every at in 1..whole, before: Color, after: Color {
    if @draws_edge(box, at, before, after) and 0 < nearest_step(at) < whole {
      has_edge(kept, nearest_step(at), before, after)
    }
  }
}

spec fn Source.draws_edge(self, box: BoxSize, at: Int, before: Color, after: Color) -> Bool {
  match self {
    :across(draft) => shows_edge(draft.stops, draft.is_repeating, at, before, after)
    :between(line, stops, spread) =>
      line.span(box) is some(span) and draws_edge(stops, spread, span, at, before, after)
  }
}

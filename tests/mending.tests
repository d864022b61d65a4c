// Models of how fully transparent stops are rewritten for a target.

import ../color/color { Color }
import ../outcome { Stop }

// The stops that XAML and Flutter get from CSS and Android. The library goes stop by stop, and this
// goes fade by fade.
pub fn mended(stops: [Stop]) -> List<Stop> {
  // What each stop has to be for the fades that it ends.
  var needs = stops.map(_ => List<Stop>())
  for index in 1..stops.size {
    (from, to) = (stops[index - 1], stops[index])
    if from.at == to.at or (from.color.alpha == 0) == (to.color.alpha == 0) { continue }

    (clear, visible) = if from.color.alpha == 0 { (index - 1, to) } else { (index, from) }
    needs[clear].push(Stop { color: Color { ..visible.color, alpha: 0 }, at: stops[clear].at })
  }

  var written = List<Stop>()
  for index, stop in stops {
    if needs[index].is_empty() { written.push(stop) } else { written.extend(needs[index]) }
  }

  written.dedup()
  written
}

// The stops that are left if transparent neighbors all have the first one's color.
pub fn joined(stops: [Stop]) -> List<Stop> {
  var same = copy stops
  for index in 1..same.size {
    if same[index - 1].color.alpha == 0 and same[index].color.alpha == 0 {
      same[index].color = same[index - 1].color
    }
  }

  same.dedup()
  var needed = List<Stop>()
  for index, stop in same {
    nearby = same[max(index - 1, 0)..min(index + 2, same.size)]
    if nearby.any(other => other.color != stop.color) { needed.push(stop) }
  }

  if needed.is_empty() {
    [Stop { ..same[0], at: 0 }, Stop { ..same[0], at: 1_000_000 }]
  } else {
    needed
  }
}

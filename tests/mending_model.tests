// A model of how fades to transparent are mended.

import ../color/color { Color }
import ../outcome { Stop }

// The stops that XAML and Flutter get from CSS and Android. The library goes stop by stop, and this
// goes fade by fade.
pub fn mended(stops: [Stop]) -> List<Stop> {
  // What each stop has to be for the fades that it ends.
  var needs = stops.map(_ => List<Stop>())
  for index in 1..stops.size {
    (from, to) = (stops[index - 1], stops[index])
    if from.at == to.at or (from.color.alpha == 0) == (to.color.alpha == 0) { continue }

    (clear, visible) = if from.color.alpha == 0 { (index - 1, to) } else { (index, from) }
    needs[clear].push(Stop { color: Color { ..visible.color, alpha: 0 }, at: stops[clear].at })
  }

  var written = List<Stop>()
  for index, stop in stops {
    if needs[index].is_empty() { written.push(stop) } else { written.extend(needs[index]) }
  }

  written.dedup()
  written
}

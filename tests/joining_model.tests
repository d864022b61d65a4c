// A model of how transparent neighbors are joined for Android.

import ../outcome { Stop }

// The stops that are left if transparent neighbors all have the first one's color.
pub fn joined(stops: [Stop]) -> List<Stop> {
  var same = copy stops
  for index in 1..same.size {
    if same[index - 1].color.alpha == 0 and same[index].color.alpha == 0 {
      same[index].color = same[index - 1].color
    }
  }

  same.dedup()
  var needed = List<Stop>()
  for index, stop in same {
    nearby = same[max(index - 1, 0)..min(index + 2, same.size)]
    if nearby.any(other => other.color != stop.color) { needed.push(stop) }
  }

  if needed.is_empty() {
    [Stop { ..same[0], at: 0 }, Stop { ..same[0], at: 1_000_000 }]
  } else {
    needed
  }
}

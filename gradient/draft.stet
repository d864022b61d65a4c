import ./direction { Direction }
import ./stops { Stop }

// A gradient as a dialect's reader found it. Its stops are on a line that runs from the box's first
// corner to its last, but may lie beyond those.
pub data Draft { direction: Direction, stops: List<Stop>, is_repeating: Bool }

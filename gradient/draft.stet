import ./direction { Direction }
import ./ray { Ray }
import ./stops { Stop }

// What a gradient's stops are measured along: a line from the box's first corner to its last, or a
// ray.
pub type Form = linear(Direction) | radial(Ray)

// A gradient as a dialect's reader found it. Its stops may lie beyond its line or its ray.
pub data Draft { form: Form, stops: List<Stop>, is_repeating: Bool }

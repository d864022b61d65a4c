import ../gradient/stops { step }
import ./syntax

fn both(steps: Size) -> (Text, Text) { (offset(steps * step), percent(steps * step)) }

test both {
  0         => ("0", "0")
  1         => ("0.000001", "0.0001")
  10_200    => ("0.0102", "1.02")
  500_000   => ("0.5", "50")
  999_999   => ("0.999999", "99.9999")
  1_000_000 => ("1", "100")
}

type Inside = Int where 0 <= it <= whole

test "a position reads back" (at: Inside) { expect syntax.offset_in_line(offset(at)) == at }

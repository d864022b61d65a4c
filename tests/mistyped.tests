// Slips in a color that would otherwise be read as another color.

import ../dialects/dialect { Dialect }
import ../tint { convert }

fn in_css(color: Str) -> Text { convert(color, :css, :css).text }

test "a decimal comma isn't read as a fourth number" {
  color = each(
    "hsl(173, 58%, 46,7%)",
    "hsl(173, 58,5%, 47%)",
    "hsl(173,5, 58%, 47%)",
    "hwb(174, 20,5%, 26%)",
    "rgb(19,6%, 74%, 68%)",
    "rgb(19%, 74%, 68,5%)",
    "linear-gradient(hsl(173, 58%, 46,7%), white)",
  )
  expect in_css(color) fails :bad_color(_)
}

test in_css {
  "hsl(173, 58%, 46.7%)"    => "#32bcac"
  "hsl(173, 58%, 47%, 50%)" => "#32bdad80"
  "rgb(50, 188, 173, 50%)"  => "#32bcad80"
  "hsl(0, 0, 100%)"         => "#ffffff"
}

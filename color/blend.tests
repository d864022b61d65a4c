const red = Color { red: 255, green: 0, blue: 0 }
const clear = Color { red: 0, green: 0, blue: 0, alpha: 0 }

test "only a straight blend darkens on the way to transparent black" {
  var losses = List<Loss>()
  expect Blend.premultiplied.mix(red, clear, 0.2, edit losses) == Color { ..red, alpha: 204 }
  expect Blend.straight.mix(red, clear, 0.2, edit losses) == Color { ..red, red: 204, alpha: 204 }
  expect losses.is_empty()
}

test "a color mixed with itself is unchanged" (blend: Blend, color: Color, share: u8) {
  var losses = List<Loss>()
  expect blend.mix(color, color, F64(share) / 255.0, edit losses) == color
  expect losses.is_empty()
}

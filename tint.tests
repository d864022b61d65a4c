fn converted(text: Str, from: Dialect, to: Dialect) -> Text { convert(text, from, to).text }

test "the declared dialect decides which digits are the opacity" {
  expect converted("#11223344", :css, :android) == "#44112233"
  expect converted("#11223344", :android, :css) == "#22334411"
  expect converted("#11223344", :xaml, :android) == "#11223344"
  expect converted(" #32BCAD\n", :css, :flutter) == "Color(0xff32bcad)"
  expect converted("Color(0x8032BCAD)", :flutter, :css) == "#32bcad80"
}

test "a Flutter color without its opacity is refused" {
  expect convert("Color(0xff0000)", :flutter, :css) fails :bad_color(_)
}

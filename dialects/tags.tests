test "nested tags come out in order, without comments or bookkeeping" {
  text = `<!-- <x/> --><a xmlns:x="n" x:Key="céu" k = '>"'><b><c k=" 1 "/></b ><!----><d/></a>`
  (outer, inner) = read(text)
  expect outer.name == "a" and outer.attributes.get("k") == `>"`
  expect outer.attributes.allow_only(["k"]) succeeds
  expect inner.map(element => element.name) == ["b", "c", "d"]
  expect inner[1].attributes.get("k") == "1"
}

test "anything but one whole element is refused" {
  text = each(
    "",
    "<a>",
    "</a>",
    "<a></b>",
    "<a></a",
    "<a/><b/>",
    "<a>text</a>",
    "<a k/>",
    "<a k=1/>",
    `<a k="1/>`,
    `<a k="1" k="2"/>`,
    "<a/><!--",
    "<aç/>",
  )
  expect read(text) fails :bad_gradient(_)
}

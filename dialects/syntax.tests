test "a call is split only at its own commas" {
  found = call("f (g(1, 2) 3,\n [4, 5], )") else panic("that's a call")
  expect found.name == "f"
  expect found.arguments == ["g(1, 2) 3", "[4, 5]", ""]
}

test "brackets have to balance" {
  expect call(each("f", "f(", "f(g(1)", "f(1))", "f(1), g(2)", "f(1) x")) is none
}

test "an angle needs a unit, and comes out within one turn" {
  expect degrees("-90deg") == 270.0
  expect degrees("100grad") == 90.0
  expect degrees("1.5turn") == 180.0
  expect degrees("3.14159265rad") is some(angle) and angle.is_near(180.0, 0.000001)
  expect degrees(each("90", "nandeg")) is none
}

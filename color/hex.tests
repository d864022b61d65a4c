test read {
  "11223344", :alpha_last  => Color { red: 0x11, green: 0x22, blue: 0x33, alpha: 0x44 }
  "11223344", :alpha_first => Color { alpha: 0x11, red: 0x22, green: 0x33, blue: 0x44 }
  "1234", :alpha_last      => Color { red: 0x11, green: 0x22, blue: 0x33, alpha: 0x44 }
  "1234", :alpha_first     => Color { alpha: 0x11, red: 0x22, green: 0x33, blue: 0x44 }
  "32BCad", :alpha_first   => Color { red: 0x32, green: 0xbc, blue: 0xad, alpha: 255 }
  "fA0", :alpha_last       => Color { red: 0xff, green: 0xaa, blue: 0, alpha: 255 }
}

test "other lengths and other characters aren't colors" {
  digits = each("", "12", "12345", "1234567", "123456789", "12345g", "+12", "1 2", "çç")
  expect read(digits, each(ChannelOrder.all)) is none
}

test write_shortest {
  Color { red: 1, green: 2, blue: 0xab, alpha: 0x80 }, :alpha_last  => "0102ab80"
  Color { red: 1, green: 2, blue: 0xab, alpha: 0x80 }, :alpha_first => "800102ab"
  Color { red: 1, green: 2, blue: 0xab }, :alpha_first              => "0102ab"
}

test "a line has a time, a sender and bytes" {
  line = each("12.5 brake 00aF", "  12.5\tbrake  00aF ", "\u{feff}12.5 brake 00aF")
  expect is_frame(line)
  expect parse(line) == some(Frame { time: "12.5", sender: "brake", bytes: [0x00, 0xaf] })
}

test "a frame may be empty" {
  expect parse("7 0x1A0") == some(Frame { time: "7", sender: "0x1A0", bytes: [] })
}

test "blank lines and comments aren't frames" {
  expect not is_frame(each("", " \t", "# rig 4", "  #1 brake 00", "\u{feff}# rig 4"))
}

test "any other line is a frame that can't be read" {
  line = each(
    "12.5",
    "brake 00af",
    "12. brake 00",
    "1.2.3 brake 00",
    "12.5 brake 00a",
    "12.5 brake 0g",
    "12.5 brake 00 af",
    "12.5 br\u{1b}ke 00",
  )
  expect is_frame(line) and parse(line) is none
}

test to_micros {
  "0"                                => some(0)
  "12.5"                             => some(12_500_000)
  "0.000001"                         => some(1)
  "0.0000009"                        => some(0)
  "1700000000.0110009"               => some(1_700_000_000_011_000)
  "0.999999999999999999999999999999" => some(999_999)
  "00000000000000000000000000000007" => some(7_000_000)
  "999999999999.9999999"             => some(999_999_999_999_999_999)
  "1000000000000"                    => none
  "99999999999999999999999999999999" => none
}

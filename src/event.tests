test "a datagram holds a sensor, a counter and a reading" {
  ending = each("", "\n", "\r\n")
  expect parse("bay-2.fern 255 21.5 °C{ending}")
    == Event { sensor: "bay-2.fern", counter: 255, reading: "21.5 °C" }
}

test "a datagram that isn't a sensor, a counter and a reading is refused" {
  expect parse(each("", "fern", "fern 1", "fern 1 ", " 1 x", "fern  x", "fé 1 x")) is none
}

test "a counter is a byte" {
  expect parse("fern {each("256", "-1", "+1", "one", "99999999999999999999999")} x") is none
}

test "a reading can't smuggle in a second line" {
  expect parse("fern 1 x{each("\n", "\r", "\0")}moss 2 y") is none
}

test "a name has up to 63 bytes, and a reading up to 512" {
  expect parse("{"n".repeat(63)} 0 {"r".repeat(512)}") is not none
  expect parse("{"n".repeat(64)} 0 r") is none
  expect parse("n 0 {"r".repeat(513)}") is none
}

test "an event's line reads back as that event" (event: Event) {
  expect parse(event.line()) == event
}

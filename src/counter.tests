test "a counter is newer when it's 1 to 127 ahead" {
  expect is_newer(1, 0) and is_newer(127, 0) and is_newer(0, 255) and is_newer(71, 200)
  expect not is_newer(7, 7) and not is_newer(255, 0)
}

test "of two counters that are 128 apart, neither is newer" {
  expect not is_newer(128, 0) and not is_newer(0, 128)
}

test "a gap may span the wrap" {
  expect between(4, 5).is_empty()
  expect between(253, 2) == [254, 255, 0, 1]
}

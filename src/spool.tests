const noon = Moment.epoch() + 12h

fn Spool.drain(edit self) -> List<Line> {
  var lines = List<Line>()
  while not @is_empty() { lines.append(@pop_batch()) }
  lines
}

test "there's room for 100,000 lines, and the rest are counted from the first one's time" {
  var spool = Spool()
  for i in 0..100_002 { spool.push(noon + 1ms * i, "x") }
  lines = spool.drain()
  expect lines.size == 100_001 and lines[..100_000].all(line => line.text() == "x\n")
  expect lines[100_000].text() == "1970-01-01T12:01:40.000Z unrecorded 2\n"
}

// The longest line, a gap of 126 counters from a sensor with the longest name, is under 700 bytes.
test "a batch fits in one write to a pipe" {
  var spool = Spool()
  text = "x".repeat(each(0..700))
  for _ in 0..4097 { spool.push(noon, text) }
  expect spool.pop_batch().sum(line => line.text().size) <= 4096
}

fn fern(counter: u8) -> Event { Event { sensor: "fern", counter, reading: "x" } }

fn ledger_after(confirmed: [u8], unconfirmed: [u8]) -> Ledger {
  var ledger = Ledger()
  for counter in confirmed { ledger.note_sent(fern(counter), is_confirmed: true) }
  for counter in unconfirmed { ledger.note_sent(fern(counter), is_confirmed: false) }
  ledger
}

fn counters(first: u8, count: Size) -> Set<u8> {
  Set.of(List.filled_by(count, i => first +% u8(i)))
}

fn Ledger.allowed(self) -> Set<u8> { counters(0, 256).filter(counter => @allows(fern(counter))) }

test "a sensor's first event may have any counter" {
  var ledger = Ledger()
  ledger.note_sent(Event { sensor: "moss", counter: 7, reading: "x" }, is_confirmed: true)
  expect ledger.allowed().size == 256
}

test "an event has to be newer than the last one that was confirmed" {
  expect ledger_after([100, 200], []).allowed() == counters(201, 127)
}

test "after an unconfirmed event, the next has to be in order whether or not that was stored" {
  expect ledger_after([0], [1]).allowed() == counters(2, 126)
  expect ledger_after([0], [50, 126]).allowed() == counters(127, 1)
  expect ledger_after([0], [127, 200]).allowed() == counters(1, 71)
  expect ledger_after([], [0, 100]).allowed() == counters(101, 27)
}

test "if no counter is newer than both the last sent and the last confirmed, the last sent decides" {
  sent = u8(each(127, 128, 129))
  expect ledger_after([0], [100, sent]).allowed() == counters(sent + 1, 127)
}

test "any counter may follow once its sensor is forgotten, but not once another is" {
  var ledger = ledger_after([0], [50])
  ledger.forget("moss")
  expect ledger.allowed() == counters(51, 77)
  ledger.forget("fern")
  expect ledger.allowed().size == 256 and ledger.latest.is_empty()
}

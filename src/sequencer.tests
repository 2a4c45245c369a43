import ./helpers { at }

fn Sequencer.offer(edit self, counter: u8, due: Duration = 2s) -> Refusal? {
  @admit(Event { sensor: "fern", counter, reading: "21.5" }, at(due))
}

fn Sequencer.offer_all(edit self, counters: [u8], due: Duration = 2s) {
  for counter in counters { expect @offer(counter, due) is none }
}

fn counters(releases: [Release]) -> List<u8> { releases.map(release => release.event.counter) }

fn after_releasing(counter: u8) -> Sequencer {
  var sequencer = Sequencer {}
  sequencer.offer_all([counter], due: 0s)
  expect counters(sequencer.release(at(0s))) == [counter]
  sequencer
}

test "a sensor's first events wait for earlier ones" {
  var sequencer = Sequencer {}
  sequencer.offer_all([1, 255, 0])
  expect sequencer.release(at(1999ms)).is_empty()
  releases = sequencer.release(at(2s))
  expect counters(releases) == [255, 0, 1] and releases.all(release => release.missing.is_empty())
}

test "filling a gap releases the events behind it at once" {
  var sequencer = after_releasing(254)
  sequencer.offer_all([1, 0])
  expect sequencer.release(at(0s)).is_empty()
  sequencer.offer_all([255])
  expect counters(sequencer.release(at(0s))) == [255, 0, 1]
}

test "an event that's due takes older ones with it, and a later gap goes on waiting" {
  var sequencer = after_releasing(0)
  sequencer.offer_all([5], due: 2s)
  sequencer.offer_all([3, 6, 8], due: 3s)
  releases = sequencer.release(at(2s))
  expect counters(releases) == [3, 5, 6]
  expect releases.map(release => release.missing) == [[1, 2], [4], []]
}

test "a copy is a duplicate, and an event that was given up on is stale" {
  var sequencer = after_releasing(0)
  sequencer.offer_all([2])
  expect sequencer.offer(2) == :duplicate and sequencer.offer(0) == :duplicate
  expect counters(sequencer.release(at(2s))) == [2]
  expect sequencer.offer(2) == :duplicate and sequencer.offer(1) == :stale
}

test "a counter that's skipped is stale, though it was released a lap before" {
  var sequencer = after_releasing(0)
  for counter in [u8(100), 200, 1] {
    sequencer.offer_all([counter])
    expect counters(sequencer.release(at(2s))) == [counter]
  }

  expect sequencer.offer(0) == :stale
}

test "with nothing held, an event may be 127 ahead, but not 128" {
  var sequencer = after_releasing(0)
  expect sequencer.offer(128) == :stale and sequencer.offer(127) is none
}

test "a new sensor's burst loses nothing" {
  var sequencer = Sequencer {}, forwarded = List<u8>()
  burst = List.filled_by(600, i => u8.wrap(i))
  for counter in burst {
    forwarded.append(counters(sequencer.make_room_for(counter)))
    sequencer.offer_all([counter])
    forwarded.append(counters(sequencer.release(at(0s))))
  }

  expect forwarded == burst
}

import ./helpers { at }

fn new_sensor() -> Vitals { Vitals(:v4(1), at(0s)) }

fn Vitals.loss(self) -> Text { "{@state().name} {@recent_gaps()}/{@recent.size}" }

test "an accepted event waits until it's forwarded or lost" {
  var fern = new_sensor()
  for _ in 0..6 { fern.note(:accepted(:v4(1), at(0s))) }
  for fact in [Fact.forwarded, :lost, :forwarded] { fern.note(fact) }
  expect fern.counts == Counts { accepted: 6, forwarded: 2, waiting: 3, lost: 1 }
}

test "only an accepted event changes a sensor's `via` and `accepted_at`" {
  var fern = new_sensor()
  fern.note(:accepted(:v4(2), at(5s)))
  for refusal in [Refusal.stale, :duplicate, :stale] { fern.note(:dropped(refusal, at(6s))) }
  expect fern.via == :v4(2) and fern.accepted_at == at(5s)
  expect fern.counts == Counts { accepted: 1, waiting: 1, duplicates: 1, stale: 2 }
}

test "a sensor is lossy while 5 of its latest 100 counters are gaps" {
  var fern = new_sensor()
  expect fern.loss() == "ok 0/0"
  fern.note(:released(0))
  fern.note(:released(4))
  expect fern.loss() == "ok 4/6"
  fern.note(:released(1))
  expect fern.loss() == "lossy 5/8"
  for _ in 8..=100 { fern.note(:released(0)) }
  expect fern.loss() == "lossy 5/100"
  fern.note(:released(0))
  expect fern.loss() == "ok 4/100" and fern.counts.gaps == 5
}

test "a gap that's longer than the window is still counted in full" {
  var fern = new_sensor()
  fern.note(:released(0))
  fern.note(:released(126))
  expect fern.loss() == "lossy 99/100" and fern.counts.gaps == 126
}

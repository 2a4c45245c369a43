test "a turn is free exactly when the wait is over, and a short pause doesn't end a longer one" {
  var pacer = new(2)
  pacer.back_off()
  expect pacer.time_until_free() == 1s and not pacer.try_take()
  _ = tasks.sleep(1s)
  expect pacer.time_until_free() == 0s and pacer.try_take()
  expect pacer.time_until_free() == 0s and pacer.try_take()
  expect pacer.time_until_free() == 1100ms and not pacer.try_take()
}

test "recovering ends a pause, but neither the first second nor a turn" {
  var pacer = new(1)
  for _ in 0..20 { pacer.back_off() }
  expect pacer.time_until_free() == 10s
  pacer.recover()
  expect pacer.time_until_free() == 1s and not pacer.try_take()
  _ = tasks.sleep(1s)
  pacer.back_off()
  expect pacer.time_until_free() == 100ms
  pacer.recover()
  expect pacer.try_take()
  pacer.recover()
  expect pacer.time_until_free() == 1100ms and not pacer.try_take()
}

type Millis = Int where 0 <= it <= 40
type BusyRate = Int where 1 <= it <= 200

// Above 64 turns, the window counts them in groups.
test "a free turn stays free, and no second has more than the rate" (rate: BusyRate, dial: Millis) {
  var times = List<MonotonicTime>()
  with Pace = new(rate) {
    for i in 0..3 * rate {
      expect wait_until_free()
      if i % 7 == 0 { _ = tasks.sleep(1ms * dial) }
      expect Pace.try_take()
      times.push(Clock.monotonic())
    }
  }

  expect every i in rate..times.size { times[i] - times[i - rate] > 1s }
}

import ./helpers { at }

type Plant = fern | moss | ivy
type Tenths = Int where 0 <= it <= 30
type Step = accept(Plant) | drop(Plant) | forget(Plant) | wait(Tenths)

// The model looks at every sensor, every tenth of a second. The watch is only asked when it's due.
test "each change comes once, when it happens, as in a plain model" (steps: List<Step>) {
  var watch = new(2s), now = 0s
  var accepted_at = Map<Plant, Duration>(), states = Map<Plant, Text>()
  var arrived_at = Map<Plant, Duration>()  // of its latest event, accepted or dropped
  for step in steps {
    match step {
      :accept(plant) => {
        change = watch.note(plant.name, :accepted(:v4(1), at(now)))
        expect change == if states.swap_remove(plant) is none { none } else { some(Change.back) }
        accepted_at[plant] = now
        arrived_at[plant] = now
      }
      :drop(plant) => if accepted_at.has(plant) {
        change = watch.note(plant.name, :dropped(:stale, at(now)))
        expect change == if states.get(plant) == "silent" { some(Change.stuck) } else { none }
        if states.has(plant) { states[plant] = "stuck" }
        arrived_at[plant] = now
      }
      :forget(plant) => {
        watch.forget(plant.name)
        _ = accepted_at.swap_remove(plant)
        _ = arrived_at.swap_remove(plant)
        _ = states.swap_remove(plant)
        expect watch.roster.get(plant.name) is none
      }
      :wait(tenths) => for _ in 0..tenths {
        now += 100ms
        overdue = Plant.all.filter(plant => {
          is_stuck = states.get(plant) == "stuck"
          accepted_at.get(plant) == now - 2s or (is_stuck and arrived_at.get(plant) == now - 2s)
        })

        for plant in overdue { states[plant] = "silent" }
        expect watch.silent_by(now).sorted() == overdue.map(plant => copy plant.name).sorted()
      }
    }

    for plant, _ in accepted_at {
      expect watch.roster.get(plant.name)?.state().name == (states.get(plant) else "ok")
    }

    // Whatever came before, one that hasn't been heard at all for that long is silent.
    for plant, time in arrived_at {
      expect now - time < 2s or watch.roster.get(plant.name)?.state() == :silent
    }

    silent_count = states.count((_, state) => state == "silent")
    expect watch.timers.size - watch.leftovers.size == accepted_at.size - silent_count
  }
}

fn Watch.silent_by(edit self, time: Duration) -> List<Text> {
  var sensors = List<Text>()
  if @next_due() is some(due) and due <= at(time) {
    while @next_silent(at(time)) is some(sensor) { sensors.push(sensor) }
  }

  sensors
}

test "sensors that are overdue together fall silent in the order of their latest accepted events" {
  var watch = new(2s)
  for i, plant in [Plant.fern, :moss, :ivy, :fern] {
    watch.note(plant.name, :accepted(:v4(1), at(100ms * i)))
  }

  expect watch.silent_by(1h) == ["moss", "ivy", "fern"] and watch.next_due() is none
}

test "a sensor that's forgotten and then has an event accepted falls silent once, from that event" {
  var watch = new(2s)
  for plant in Plant.all { watch.note(plant.name, :accepted(:v4(1), at(0s))) }
  watch.forget("fern")
  again = each(0s, 1s)
  expect watch.note("fern", :accepted(:v4(1), at(again))) is none
  expect not watch.silent_by(again + 1999ms).has("fern")
  expect watch.silent_by(again + 2s).count(sensor => sensor == "fern") == 1
  expect watch.next_due() is none
}

test "forgotten sensors' timers don't pile up during a long silence" {
  var watch = new(24h)
  for plant in Plant.all { watch.note(plant.name, :accepted(:v4(1), at(0s))) }
  for sensor in 0..1000 {
    watch.note("bay-{sensor}", :accepted(:v4(1), at(1s)))
    watch.forget("bay-{sensor}")
    expect watch.timers.size <= 6
  }

  expect watch.silent_by(48h).sorted() == ["fern", "ivy", "moss"]
}

test "a silence that's past the clock's range doesn't wrap" {
  var watch = new(24h * 365 * 100_000)
  watch.note("fern", :accepted(:v4(1), at(0s)))
  expect watch.silent_by(24h * 365 * 100).is_empty()
}

test "a watch that's off keeps nothing" {
  var watch = off()
  for fact in [Fact.accepted(:v4(1), at(0s)), :released(9), :forwarded] { watch.note("fern", fact) }
  expect watch.snapshot().get("fern") is none and watch.next_due() is none
}

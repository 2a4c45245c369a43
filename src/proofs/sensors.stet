// Lemmas that carry one sequencer's order over to the whole table.
part of sensors

proof fn all_from_one_sensor(sensor: SensorName, releases: [Release]) {
  require every release in releases { release.event.sensor == sensor }
  claim every other: SensorName {
    releases_of(other, releases) == if other == sensor { releases } else { [] }
  }
}

proof fn advances_join(
  before: Sensors,
  first: [Release],
  middle: Sensors,
  second: [Release],
  after: Sensors,
) {
  require advanced(before, first, middle), advanced(middle, second, after)
  claim advanced(before, first + second, after)

  prove every sensor: SensorName {
    released(before.of_sensor(sensor), releases_of(sensor, first + second), after.of_sensor(sensor))
  }
}

proof fn advances_after_arrival(
  before: Sensors,
  arrival: Held,
  first: [Release],
  middle: Sensors,
  second: [Release],
  after: Sensors,
) {
  require advanced_with(before, arrival, first, middle), advanced(middle, second, after)
  claim advanced_with(before, arrival, first + second, after)

  prove every sensor: SensorName {
    releases_of(sensor, first + second) == releases_of(sensor, first) + releases_of(sensor, second)
  }

  own = arrival.event.sensor
  releases_after_arrival(
    before.of_sensor(own),
    arrival,
    releases_of(own, first),
    middle.of_sensor(own),
    releases_of(own, second),
    after.of_sensor(own),
  )
  prove every sensor: SensorName {
    if sensor != own {
      released(
        before.of_sensor(sensor),
        releases_of(sensor, first + second),
        after.of_sensor(sensor),
      )
    }
  }
}

proof fn advance_keeps_events(before: Sensors, releases: [Release], after: Sensors) {
  require advanced(before, releases, after)
  claim every event: Event {
    before.holds(event) == (after.holds(event) or has_event(releases, event))
  }
}

proof fn arrival_keeps_events(before: Sensors, arrival: Held, releases: [Release], after: Sensors) {
  require advanced_with(before, arrival, releases, after)
  claim every event: Event {
    (before.holds(event) or event == arrival.event)
      == (after.holds(event) or has_event(releases, event))
  }

  prove every event: Event {
    (before.holds(event) or event == arrival.event)
      == (after.holds(event) or has_event(releases, event))
  } by {
    start = before.of_sensor(event.sensor)
    end = after.of_sensor(event.sensor)
    if event.sensor == arrival.event.sensor {
      prove every at in 0..=start.held.size {
        if released_from(
          start.last,
          with_arrival(start.held, at, arrival),
          releases_of(event.sensor, releases),
          end,
        ) {
          (before.holds(event) or event == arrival.event)
            == (after.holds(event) or has_event(releases, event))
        }
      } by {
        keeps_event(event, start.last, with_arrival(start.held, at, arrival), releases, end)
      }
    }
  }
}

proof fn keeps_event(event: Event, last: u8?, held: [Held], releases: [Release], after: Sequencer) {
  require released_from(last, held, releases_of(event.sensor, releases), after)
  claim (any each in held { each.event == event })
    == (has_event(releases, event) or any each in after.held { each.event == event })
}

// Lemmas that join several steps of a sequencer into one.
part of sequencer

pub proof fn releases_after_arrival(
  before: Sequencer,
  arrival: Held,
  first: [Release],
  middle: Sequencer,
  second: [Release],
  after: Sequencer,
) {
  require took_in(before, arrival, first, middle), released(middle, second, after)
  claim took_in(before, arrival, first + second, after)
}

proof fn arrival_after_releases(
  before: Sequencer,
  releases: [Release],
  middle: Sequencer,
  arrival: Held,
  after: Sequencer,
) {
  require released(before, releases, middle), after.last == middle.last
  require any at in 0..=middle.held.size {
    after.held == middle.held[..at] + [arrival] + middle.held[at..]
  }

  claim took_in(before, arrival, releases, after)

  prove every at in 0..=middle.held.size {
    if after.held == middle.held[..at] + [arrival] + middle.held[at..] {
      released_from(
        before.last,
        with_arrival(before.held, releases.size + at, arrival),
        releases,
        after,
      )
    }
  }
}

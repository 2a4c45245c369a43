// Puts one sensor's events in counter order.
part proofs/sequencer

import ./counter { between, is_newer }
import ./event { Event }

// How far past the newest held event a counter is still taken for a fresh reading.
const max_lead = 64

// An event that waits for earlier counters, until `due` at the latest.
pub data Held { event: Event, due: MonotonicTime }

// An event that may be forwarded, with the counters just before it that were given up on.
pub data Release { event: Event, missing: List<u8> }

// A duplicate is a copy of an event that's held or was released. A stale event came after the
// relay had moved on without it.
pub type Refusal = duplicate | stale

pub type Sequencer {
  pub readonly last: u8? = none,  // the counter that was released last
  pub readonly held: List<Held> = [],
  was_released: [Bool; 256] = [false; 256],  // for each counter, the last time that it was passed
}
  claim every i in 0..@held.size { follows(@held[i].event.counter, @last) }
  claim every i in 0..@held.size {
    every j in i + 1..@held.size { is_newer(@held[j].event.counter, @held[i].event.counter) }
  }

pub fn Sequencer.new() -> Sequencer { Sequencer {} }

pub fn follows(counter: u8, last: u8?) -> Bool {
  claim result
    == (last is not some(before) or 1 <= (Int(counter) - Int(before)).floor_mod(256) <= 127)

  last is not some(before) or is_newer(counter, before)
}

// The counter that was released last, once `releases` have come after `start`.
pub spec fn last_of(start: u8?, releases: [Release]) -> u8? {
  if releases.size == 0 { start } else { releases[releases.size - 1].event.counter }
}

// The release is newer than the one before it, and lists exactly the counters between the two.
pub spec fn is_step(last: u8?, release: Release) -> Bool {
  match last {
    some(before) => is_newer(release.event.counter, before)
      and release.missing == between(before, release.event.counter)
    none => release.missing.size == 0
  }
}

// All that happened is that the first held events became `releases`, in counter order.
pub spec fn released(before: Sequencer, releases: [Release], after: Sequencer) -> Bool {
  released_from(before.last, before.held, releases, after)
}

pub spec fn released_from(last: u8?, held: [Held], releases: [Release], after: Sequencer) -> Bool {
  releases.size <= held.size
    and after.held == held[releases.size..]
    and after.last == last_of(last, releases)
    and every i in 0..releases.size {
      releases[i].event == held[i].event and is_step(last_of(last, releases[..i]), releases[i])
    }
}

// The same, but `arrival` first took its place among the held events.
pub spec fn took_in(
  before: Sequencer,
  arrival: Held,
  releases: [Release],
  after: Sequencer,
) -> Bool {
  any at in 0..=before.held.size {
    released_from(before.last, with_arrival(before.held, at, arrival), releases, after)
  }
}

pub spec fn with_arrival(held: [Held], at: Int, arrival: Held) -> [Held] {
  if 0 <= at <= held.size { held[..at] + [arrival] + held[at..] } else { held }
}

// Such a counter is a fresh reading's, even if a gap has left the last release too far behind it.
pub fn Sequencer.is_just_ahead(self, counter: u8) -> Bool {
  claim result
    == (@held.last() is some(newest)
      and 1 <= (Int(counter) - Int(newest.event.counter)).floor_mod(256) <= 64)

  @held.last() is some(newest) and 1 <= counter -% newest.event.counter <= max_lead
}

// An event with this counter is neither a duplicate nor stale.
pub spec fn Sequencer.is_fresh(self, counter: u8) -> Bool {
  (follows(counter, @last) or @is_just_ahead(counter))
    and every held in @held { held.event.counter != counter }
}

// A fresh event is only refused if it's too far from a new sensor's first events, and turns out to
// be stale once those have made room.
pub spec fn Sequencer.may_refuse(self, counter: u8, after: Sequencer) -> Bool {
  not after.is_fresh(counter) and not (@is_fresh(counter) and @has_room_for(counter))
}

// Takes in an event that arrived at `now`. Returns why it's dropped, if it is, and what it
// releases.
pub fn Sequencer.receive(
  edit self,
  event: Event,
  now: MonotonicTime,
  due: MonotonicTime,
) -> (Refusal?, List<Release>) {
  claim match result {
    (none, releases) =>
      (old self).is_fresh(event.counter) and took_in(old self, Held { event, due }, releases, self)
    (some(_), releases) =>
      (old self).may_refuse(event.counter, self) and released(old self, releases, self)
  }

  // A sensor that runs on ahead of its held events loses no reading.
  claim if (old @held).last() is some(newest)
      and 1 <= (Int(event.counter) - Int(newest.event.counter)).floor_mod(256) <= 64 {
    result.0 is none
  }

  claim @held.size + result.1.size == old @held.size + if result.0 is none { 1 } else { 0 }
  claim every held in @held {
    (old @held).has(held) or (result.0 is none and held == Held { event, due })
  }

  claim every release in result.1 {
    release.event == event or any held in old @held { held.event == release.event }
  }

  var releases = @make_room_for(event.counter)
  spec with_room = self
  if @admit(event, due) is some(refusal) { return (refusal, releases) }
  spec admitted = self
  proof arrival_after_releases(old self, releases, with_room, Held { event, due }, admitted)
  set_free = @release(now)
  releases.append(set_free)
  (none, releases)
}

// Holds the event, or says why it's dropped.
pub fn Sequencer.admit(edit self, take event: Event, due: MonotonicTime) -> Refusal? {
  require @has_room_for(event.counter)
  claim (result is none)
    == (follows(old event.counter, old @last)
      and every held in old @held { held.event.counter != old event.counter })
  claim if result is not none { identical(self, old self) }
  claim if result is none {
    any at in 0..=old @held.size {
      @held == (old @held)[..at] + [Held { event: old event, due }] + (old @held)[at..]
    }
  }

  claim @last == old @last

  counter = event.counter
  if not follows(counter, @last) {
    return if @was_released[counter] { :duplicate } else { :stale }
  }

  if @held.any(held => held.event.counter == counter) { return :duplicate }
  at = @held.find_where(held => is_newer(held.event.counter, counter)) else @held.size
  @held.insert(at, Held { event, due })
  none
}

// Until a sensor's first release, its held events can only be ordered among themselves, which needs
// them all to be within 127 counters of each other.
pub fn Sequencer.has_room_for(self, counter: u8) -> Bool {
  // There's room exactly when some run of 128 counters has this one and all that are held.
  claim result == (@last is not none or any start: u8 { @fits_from(start, counter) })

  if @last is not none or @held.is_empty() { return true }
  oldest = @held[0].event.counter
  newest = @held[@held.size - 1].event.counter

  // Unless this counter is older than all that are held, the run starts at the oldest of those.
  prove if counter == oldest or is_newer(counter, oldest) { @fits_from(oldest, counter) }
  counter == oldest or is_newer(counter, oldest) or is_newer(newest, counter)
}

spec fn Sequencer.fits_from(self, start: u8, counter: u8) -> Bool {
  counter -% start <= 127 and every held in @held { held.event.counter -% start <= 127 }
}

// Releases a new sensor's first event early if that's the only way to judge this counter. Then, if
// it's just ahead of the held events, ends the oldest holds until it follows the last release.
pub fn Sequencer.make_room_for(edit self, counter: u8) -> List<Release> {
  claim released(old self, result, self)
  claim @has_room_for(counter)
  claim if (old self).is_just_ahead(counter) { follows(counter, @last) }

  // No hold ends early without need, and a gap is only given up on for a counter that's just ahead.
  spec is_ahead = (old self).is_just_ahead(counter)
  claim if (old self).has_room_for(counter) and (follows(counter, old @last) or not is_ahead) {
    result.is_empty()
  }

  claim every i in 0..result.size {
    result[i].missing.is_empty()
      or (is_ahead and not follows(counter, last_of(old @last, result[..i])))
  }

  var releases = if @has_room_for(counter) { List<Release>() } else { @release_at_least(1) }
  while @is_just_ahead(counter) and not follows(counter, @last) {
    releases.append(@release_at_least(1))
  }

  releases
}

// Releases each event that's due, all that are older, and all that then have no gap before them. A
// sensor's first event waits out its hold time, since an earlier one may be on its way.
pub fn Sequencer.release(edit self, now: MonotonicTime) -> List<Release> {
  claim released(old self, result, self)
  claim every held in @held { held.due > now }

  // Nothing waits without a gap, and a gap is only given up on for an event that's due.
  claim not @is_next_held()
  claim every i in 0..result.size {
    result[i].missing.is_empty() or any j in i..result.size { (old @held)[j].due <= now }
  }

  last_due = @held.find_last_where(held => held.due <= now)
  @release_at_least(if last_due is some(at) { at + 1 } else { 0 })
}

pub fn Sequencer.is_next_held(self) -> Bool {
  @last is some(last) and @held.first() is some(first) and first.event.counter == last +% 1
}

fn Sequencer.release_at_least(edit self, count: Size) -> List<Release> {
  require count <= @held.size
  claim released(old self, result, self)
  claim result.size >= count and not @is_next_held()
  claim every i in count..result.size { result[i].missing.is_empty() }

  var releases = List<Release>()
  while releases.size < count or @is_next_held() {
    // The releases so far are the first held events, in order.
    invariant released(old self, releases, self)

    // Only those that were asked for may skip a gap.
    invariant every i in count..releases.size { releases[i].missing.is_empty() }

    releases.push(@release_first())
  }

  releases
}

fn Sequencer.release_first(edit self) -> Release {
  require not @held.is_empty()
  claim result.event == (old @held)[0].event and @held == (old @held)[1..]
  claim is_step(old @last, result) and @last == result.event.counter

  event = @held.remove(0).event
  missing = if @last is some(last) { between(last, event.counter) } else { List<u8>() }
  for counter in missing { @was_released[counter] = false }
  @was_released[event.counter] = true
  @last = event.counter
  Release { event, missing }
}

// Only for its claim: a copy can't slip in just because its original has left the hold.
pub fn refuses_copy(take sequencer: Sequencer, held: Held, now: MonotonicTime) -> Bool {
  require sequencer.held.has(held)
  claim result

  var later = sequencer
  _ = later.release(now)
  later.receive(held.event, now, now).0 is not none
}

// The same, if its original's hold was ended early for the sake of `ahead`.
pub fn refuses_copy_after_early_end(
  take sequencer: Sequencer,
  held: Held,
  ahead: Held,
  now: MonotonicTime,
) -> Bool {
  require sequencer.held.has(held), sequencer.is_just_ahead(ahead.event.counter)
  claim result

  var later = sequencer
  _ = later.make_room_for(ahead.event.counter)
  _ = later.admit(ahead.event, ahead.due)
  later.receive(held.event, now, now).0 is not none
}

// What's known of one sensor: when its latest events came, and what became of them.
import addr { Addr }
import ./sequencer { Refusal }

// `loss` is out of this many of a sensor's latest counters.
const loss_window = 100
const min_lossy_gaps = 5

// Something that happened to a sensor, or to one of its events.
pub type Fact =
  | accepted(via: Addr, at: MonotonicTime)
  | dropped(refusal: Refusal, at: MonotonicTime)
  | released(gaps: Size)  // with that many counters given up on just before it
  | forwarded
  | lost
  | fell_silent

// When the event came, if the fact is that one did.
pub fn Fact.arrival(self) -> MonotonicTime? {
  if self is :accepted(_, at) | :dropped(_, at) { at } else { none }
}

// A sensor is heard whenever one of its events arrives, whether that's accepted or dropped. A stuck
// one has been heard since it fell silent, but has had nothing accepted.
pub type Presence = active | silent | stuck

// A change of presence, as the record words it.
pub type Change = silent | stuck | back

pub type State = ok | lossy | silent | stuck

pub data Counts {
  accepted: Size = 0,
  forwarded: Size = 0,
  waiting: Size = 0,
  lost: Size = 0,
  gaps: Size = 0,
  duplicates: Size = 0,
  stale: Size = 0,
}

pub type Vitals {
  pub readonly via: Addr,
  pub readonly accepted_at: MonotonicTime,  // when its latest accepted event arrived
  pub readonly arrived_at: MonotonicTime,   // when it was last heard, which may be later
  pub readonly presence: Presence = :active,
  pub readonly counts: Counts = Counts {},
  pub readonly recent: List<Bool> = [],  // whether each of the latest counters was a gap
}
  claim @counts.accepted == @counts.forwarded + @counts.waiting + @counts.lost
  claim @accepted_at <= @arrived_at

pub fn Vitals.new(via: Addr, accepted_at: MonotonicTime) -> Vitals {
  Vitals { via, accepted_at, arrived_at: accepted_at }
}

// The time that `--silence` counts from, or none if it's already silent. Only an accepted event
// keeps a sensor active, but any event keeps one stuck.
pub fn Vitals.quiet_since(self) -> MonotonicTime? {
  match @presence {
    :active => @accepted_at
    :stuck => @arrived_at
    :silent => none
  }
}

spec fn one_if(condition: Bool) -> Int {
  if condition { 1 } else { 0 }
}

// The fact added to its own count, and to no other.
pub spec fn counted(before: Counts, fact: Fact, after: Counts) -> Bool {
  after.accepted == before.accepted + one_if(fact is :accepted(_, _))
    and after.forwarded == before.forwarded + one_if(fact is :forwarded)
    and after.lost == before.lost + one_if(fact is :lost)
    and after.gaps == before.gaps + (if fact is :released(gaps) { gaps } else { 0 })
    and after.duplicates == before.duplicates + one_if(fact is :dropped(:duplicate, _))
    and after.stale == before.stale + one_if(fact is :dropped(:stale, _))
}

pub fn Vitals.note(edit self, fact: Fact) -> ignorable Change? {
  claim counted(old @counts, fact, @counts)
  claim if fact is :accepted(via, at) {
    @via == via and @accepted_at == at
  } else {
    @via == old @via and @accepted_at == old @accepted_at
  }

  claim @arrived_at == (fact.arrival() else old @arrived_at)
  claim if fact is :released(gaps) {
    @recent == (old @recent + List.filled(gaps, true) + [false]).last_items(100)
  } else {
    @recent == old @recent
  }

  claim @presence == match fact {
    :accepted(_, _) => Presence.active
    :dropped(_, _) if old @presence is :silent => :stuck
    :fell_silent => :silent
    else => old @presence
  }

  // Every change is returned, and nothing else is.
  claim match result {
    none => @presence == old @presence
    some(:silent) => @presence is :silent and old @presence is not :silent
    some(:stuck) => @presence is :stuck and old @presence is not :stuck
    some(:back) => @presence is :active and old @presence is not :active
  }

  if fact.arrival() is some(at) {
    if at < @arrived_at { panic("the clock never goes back") }
    @arrived_at = at
  }

  match fact {
    :accepted(via, at) => {
      @via = via
      @accepted_at = at
      @counts.accepted += 1
      @counts.waiting += 1
    }
    :dropped(:duplicate, _) => @counts.duplicates += 1
    :dropped(:stale, _) => @counts.stale += 1
    :released(gaps) => {
      @counts.gaps = Size.of(@counts.gaps + gaps) else panic("no count of gaps is that large")
      @recent.grow_by(gaps, true)
      @recent.push(false)
      @recent.remove_range(0, max(@recent.size - loss_window, 0))
    }
    :forwarded | :lost => {
      if @counts.waiting == 0 { panic("an event waits before it's forwarded or lost") }
      @counts.waiting -= 1
      if fact is :forwarded { @counts.forwarded += 1 } else { @counts.lost += 1 }
    }
    :fell_silent => {}
  }

  (presence, change) = try transition(@presence, fact)
  @presence = presence
  change
}

table transition(presence: Presence, fact: Fact) -> (Presence, Change)? {
  :active or :stuck | :fell_silent    => (:silent, :silent)
  :silent           | :dropped(_, _)  => (:stuck, :stuck)
  :silent or :stuck | :accepted(_, _) => (:active, :back)
  _                 | _               => none
}

pub fn Vitals.recent_gaps(self) -> Int { @recent.count(is_gap => is_gap) }

pub fn Vitals.state(self) -> State {
  claim (result is :silent) == (@presence is :silent)
    and (result is :stuck) == (@presence is :stuck)
  claim (result is :lossy) == (@presence is :active and @recent.count(is_gap => is_gap) >= 5)

  match @presence {
    :active => if @recent_gaps() >= min_lossy_gaps { :lossy } else { :ok }
    :silent => :silent
    :stuck => :stuck
  }
}

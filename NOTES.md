# Notes

## Open questions
- Is rule 15 meant to hold right up to the most that the machine can forward? Every client has to be
  answered, so the relay takes it that they may have a small share of its time even then.

## Rules that must always hold
Order and copies go by the counter alone. README.md has the known limits that follow from that.
Both start afresh for a sensor that's forgotten.

1. A counter is newer than another exactly when it's 1 to 127 ahead, modulo 256. No two counters
   are each newer than the other.
2. The collector gets each sensor's events in counter order, and none of them twice.
3. A duplicate or a stale event never takes one of the collector's turns.
4. No event is held past its hold time, and none vanishes: each is forwarded or reported missing.
5. The counters reported for a gap are exactly those that the relay skipped.
6. The collector is never sent more requests in a second than it allows.
7. A reading that's 1 to 64 counters ahead of its sensor's newest held one is never dropped, and
   ending a hold early never puts an event out of counter order or forwards one twice.
8. While the record can be written, each of its lines reaches the reader, in order, or is counted in
   an `unrecorded` line. None is left out at a stop.
9. A slow or stalled reader never holds up receiving, holds or forwarding.
10. In every sensor's line, `accepted` is exactly `forwarded` + `waiting` + `lost`, and each count
    is exact, even when the record leaves lines out.
11. No request but `forget` changes what's accepted or forwarded, and a slow or stalled client never
    holds up the relay, its stop or another client.
12. Once `forget` has been answered, no new event of that sensor is dropped, or kept from the
    collector, because of a counter from before.
13. Forgetting a sensor never changes what's accepted, forwarded or counted for another that the
    relay knows, except that its readings can take room in the queue that the other would have had.
14. A `busy` for one sensor never keeps another from its turns.
15. No reading is lost because of status clients that only ask, whether or not the record is being
    read.
16. A known sensor that hasn't been heard at all for the `--silence` time is silent.

## Other rules
- A sensor's first event waits out the hold time, in case an earlier one is on its way, and nothing
  before it counts as missing. It goes sooner if the held counters would span more than 127.
- After that, an event with no gap before it is released at once.
- The hold time only bounds the wait for earlier counters. A released event then waits for its turn
  at the collector for as long as that takes.
- A gap is only seen when a later event arrives, so a sensor that falls silent gets no record
  without `--silence`.
- Events with the same sensor and counter are copies, whatever their readings. The first one wins.
- An event that isn't newer than its sensor's last release, but is 1 to 64 counters ahead of the
  newest one held, is a fresh reading. The oldest holds end early, with their gaps recorded, just
  until it's newer than the last release. So it is for a new sensor, once its first event has been
  released to make room.
- Any other event that isn't newer than the last release is dropped, even one exactly 128 from it.
- An event is only sent if it's newer than both the sensor's last one sent and its last one
  confirmed (its first one sent, until one is). If no counter is newer than both, the last one sent
  decides. An event that isn't sent takes no turn.
- An event that isn't confirmed is reported missing, and isn't sent again, since the collector may
  have stored it. Its connection is reset.
- Sensors with waiting events take turns at the collector, one event each. One request is sent at a
  time, so a collector that's slow to answer gets fewer than its limit.
- A sensor whose turn comes during its second after `busy` is passed over, and is next in line once
  that has ended. Its event is tried for as long as it gets `busy`, even after a `forget`.
- A turn counts against the limit for 1.1 seconds from when it's sent, to allow for network delay.
  There are no turns in the relay's first second, in case it has just been restarted.
- The collector may close an idle connection. The relay opens another when it next has an event
  and a free turn, and that costs no turn.
- While the collector can't be reached, events wait, and the relay tries again at most 10 seconds
  after each failure.
- Up to 100,000 events may wait for the collector, and 10,000 from one sensor. Later ones are
  reported missing. The one whose turn has come takes no room. After `busy` it always has its place
  back, and counts toward the 100,000 but not the 10,000.
- The relay knows up to 100,000 sensors, and only forgets one when it's asked to.
- If more than 100,000 events are held within one hold time, the oldest holds end early.
- An `unrecorded` line has the time of the first line that it stands for, and takes one place among
  those that wait. The 100,000 don't include what's in the pipe, or the 4 KB on its way there.
- Lines whose write failed are counted too, in the next write that succeeds, or in a last try at the
  stop. After a full disk, that count may follow a cut-off or empty line, and may include up to 4 KB
  of lines that did get written. Each run of failures gets one warning.
- SIGTERM or Ctrl-C releases every held event, gives the collector 3 seconds, and reports the rest.
  No more datagrams are read from then on, and those aren't recorded.
- A stop ends the pause after a failure. If the collector fails again, the pauses start afresh from
  0.1 seconds, and double. A connection attempt or a request that's under way isn't cut short.
- Each change to `silent`, `stuck` or `back` is recorded once, when it happens, and none after a stop
  signal. `back` comes before any gap that its event reveals.
- Only an accepted event makes a sensor known, or changes its `via` or its `age`. One that was turned
  away as `too_many_sensors` is an unknown sensor.
- A sensor has `loss=0/0` until its first release. An event that's lost after its release isn't a gap.
- A stuck sensor is one of its repeater's `sensors`, but is neither failing nor ok.
- Addresses sort as they're printed, which puts 10.0.0.10 before 10.0.0.2.
- A request is matched exactly. `sensor` or `forget` with anything but one space and a valid name is
  a bad request. Text with no line ending isn't a request, and the 256 bytes don't include the ending.
- A client may send requests ahead, or close its sending side, and gets every answer in order. One
  that's too long closes the connection when its turn comes, and may cut off an earlier answer,
  which then has no `end`. The relay reads up to 64 KB ahead, and doesn't count what's sent beyond
  that as a sign of life.
- Readings come first. The clients take turns, in the order that they came, and the relay leaves
  0.1 ms for readings before each new connection, answer or 64 KB of an answer. After starting on
  a `report` or `problems`, it starts on no other for 1 ms, plus 1 µs for each sensor that it knows.
- A client has taken something when its system has. It's closed within half a second of its 30
  seconds' end. An answer that's cut off, then or at a stop, has no `end`.
- `forget` comes after the datagrams that have already reached the relay. In a flood, it waits for
  the relay to read those for at most 100 ms.
- `forget` ends the sensor's holds, and any gaps among them are recorded before `forgotten`.
- Its events that are waiting then still go to the collector, or are reported missing, ahead of any
  new one. They keep their room in the queue, within the sensor's 10,000, but are in no report.
- `forget` is answered without waiting for the collector or the record's reader. One that's cut off
  before its answer may still have taken effect, and is then recorded.

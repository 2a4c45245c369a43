# Notes

## Rules that must always hold
Order and copies go by the counter alone. README.md has the known limits that follow from that.

1. A counter is newer than another exactly when it's 1 to 127 ahead, modulo 256. No two counters
   are each newer than the other.
2. The collector gets each sensor's events in counter order, and none of them twice, even when a
   hold ends early.
3. A duplicate or a stale event never takes one of the collector's turns.
4. No event is held past its hold time, and none vanishes: each is forwarded or reported missing.
   The counters reported for a gap are exactly those that the relay skipped.
5. The collector is never sent more requests in a second than it allows.
6. A `busy` for one sensor never keeps another from its turns.
7. A reading that's 1 to 64 counters ahead of its sensor's newest held one is never dropped.
8. While the record can be written, each of its lines reaches the reader, in order, or is counted in
   an `unrecorded` line. None is left out at a stop.
9. Readings come first. Neither the record's reader nor a status client holds up receiving, holds or
   forwarding, however slow it is. Nor does a client hold up a stop or another client. Clients that
   only ask change nothing about what's accepted or forwarded, and cost no reading, whether or not
   the record is being read. At the most that the machine can forward, they may still have their
   small share of its time, since every client has to be answered.
10. In every sensor's line, `accepted` is exactly `forwarded` + `waiting` + `lost`, and each count
    is exact, even when the record leaves lines out.
11. A known sensor that hasn't been heard at all for the `--silence` time is silent.
12. Order and copies start afresh for a sensor that's forgotten. Once `forget` has been answered, no
    new event of its is dropped, or kept from the collector, because of a counter from before.
    Nothing changes in what's accepted, forwarded or counted for another sensor that the relay
    knows, except that the forgotten one's readings can take room in the backlog that it would have
    had.

## Other rules

### Putting events in order
- A sensor's first event waits out the hold time, in case an earlier one is on its way, and nothing
  before it counts as missing. It goes sooner if the held counters would span more than 127. After
  that, an event with no gap before it is released at once.
- Events with the same sensor and counter are copies, whatever their readings. The first one wins.
- If the reading of rule 7 isn't newer than its sensor's last release, the oldest holds end early,
  with their gaps recorded, just until it is. That goes for a new sensor too, once its first event
  has been released to make room.
- If more than 100,000 events are held within one hold time, the oldest holds end early.

### Forwarding
- The hold time only bounds the wait for earlier counters. A released event then waits in the
  backlog for as long as its turn at the collector takes.
- The backlog has room for 100,000 events, and 10,000 from one sensor. The one whose turn has come
  takes no room. After `busy` it always has its place back, and counts toward the 100,000 but not
  the 10,000. A forgotten sensor's earlier events still count toward both.
- Sensors with waiting events take turns, one event each. One whose turn comes during its second
  after `busy` is passed over, and is next in line once that has ended.
- One request is sent at a time, so a collector that's slow to answer gets fewer than its limit.
- A turn counts against the limit for 1.1 seconds from when it's sent, to allow for network delay.
  There are no turns in the relay's first second, in case it has just been restarted.
- An event is only sent if it's newer than both the sensor's last one sent and its last one
  confirmed (its first one sent, until one is). If no counter is newer than both, the last one sent
  decides. An event that isn't sent takes no turn.
- An unconfirmed request's connection is reset. After that, or after the collector has closed an
  idle one, the relay opens another when it next has an event and a free turn. That costs no turn.
- While the collector can't be reached, events wait. The pause after a failure starts at 0.1 seconds
  and doubles, up to 10 seconds. A stop has it start afresh.
- A stop releases every held event. No more datagrams are read from then on, and those aren't
  recorded. A connection attempt or a request that's under way goes on into the stop's 3 seconds.

### The record
- An `unrecorded` line has the time of the first line that it stands for, and takes one place among
  those that wait. The 100,000 don't include what's in the pipe, or the 4 KB on its way there.
- Lines whose write failed are counted too, in the next write that succeeds, or in a last try at the
  stop. After a full disk, that count may follow a cut-off or empty line, and may include up to 4 KB
  of lines that did get written. Each run of failures gets one warning.
- Each change to `silent`, `stuck` or `back` is recorded once, when it happens, and none after a
  stop signal. `back` comes before any gap that its event reveals.

### The status port
- Only an accepted event makes a sensor known, so one that was turned away as `too_many_sensors` is
  an unknown sensor.
- A sensor has `loss=0/0` until its first release. An event that's lost after its release isn't a
  gap.
- A stuck sensor is one of its repeater's `sensors`, but is neither failing nor ok.
- Addresses sort as they're printed, which puts 10.0.0.10 before 10.0.0.2.
- A request is matched exactly. `sensor` or `forget` with anything but one space and a valid name is
  a bad request. Text with no line ending isn't a request, and the 256 bytes don't include the
  ending.
- A client may send requests ahead, or close its sending side. A request that's too long closes the
  connection once the relay comes to it. The relay reads up to 64 KB ahead, and doesn't count what's
  sent beyond that as a sign of life.
- A client has taken something when its system has. It's closed within half a second of its 30
  seconds' end. An answer that's cut off, then or at a stop, has no `end`.
- Clients are served one step at a time, in the order that they came, and the relay leaves 0.1 ms
  for readings before each new connection, answer or 64 KB of an answer. After starting on a
  `report` or `problems`, it starts on no other for 1 ms, plus 1 µs for each sensor that it knows.
- `forget` comes after the datagrams that have already reached the relay. In a flood, it waits for
  the relay to read those for at most 100 ms. Any gaps among the sensor's held events are recorded
  before `forgotten`.
- `forget` is answered without waiting for the collector or the record's reader. One that's cut off
  before its answer may still have taken effect, and is then recorded.

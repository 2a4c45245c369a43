# Notes

## Open questions
1. **What do the sensors and the collector speak?** SPEC.md doesn't say. The relay uses lines of
   text, by UDP from the sensors and by TCP to the collector.
2. **Must an event reach the collector by the end of its hold time?** The collector's limit can make
   that impossible. Here the hold time bounds the wait for earlier counters. An event is then
   released, and waits for its turn for as long as that takes.
3. **What if the collector doesn't confirm an event?** It may have stored it, so sending it again
   could make a duplicate. The relay reports it missing, and doesn't send it again.
4. **What if a sensor's counter starts again, as after a new battery?** SPEC.md's rule can't tell
   that from stale events, so up to 129 readings are dropped, each with a record, until the counter
   is newer again. The same goes for a sensor that gets 128 or more counters ahead of its last
   released event. And a copy that's more than 128 counters behind passes for a new event. Telling
   these apart needs a longer counter, or a boot number, from the sensors.

## Rules that must always hold
1. A counter is newer than another exactly when it's 1 to 127 ahead, modulo 256. No two counters
   are each newer than the other.
2. The collector gets each sensor's events in counter order, and none of them twice.
3. A duplicate or a stale event never takes one of the collector's turns.
4. No event is held past its hold time, and none vanishes: each is forwarded or reported missing.
5. The counters reported for a gap are exactly those that the relay skipped.
6. The collector is never sent more requests in a second than it allows.

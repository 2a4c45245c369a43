# Reviews

## 2027-01-07: independent review

Read the code and the claims against SPEC.md, and ran the built relay on real sockets. These went
right: 30 sensors through a mesh that loses, repeats and reorders (19,914 events in their true order,
and every gap exact), bursts, a flood of copies, a full queue at shutdown, empty and 65,507-byte
datagrams, source port 0, IPv6, and bad options.

### Bug

**A collector that closes idle connections gets half its rate, or nothing at all.** Ten events were
sent at `--rate 1`, to a collector that hangs up after a second without a request. It should get all
ten in about 11 seconds, since it's up and has turns to spare. It got one in 20 seconds, while the
relay connected 18 times, with nothing in the record or the log. At `--rate 2`, a collector that
hangs up after half a second got 18 requests in 20 seconds, where 36 were allowed. This is fixed.

### Other findings

Each of these was tried. The costliest come first. The owner has since decided them all: 1 and 3 are
mended, and the rest stand, as rules in NOTES.md or known limits in README.md.

1. **One lost datagram can cost a fast sensor hundreds of readings.** It takes 128 readings within
   one hold time, such as one a second with `--hold 3m`. Readings 0 to 399 were sent in order, all
   but 1. The collector got 0, 257, 2 to 127, and then 384 on. The other 255 were recorded as `stale`
   or `duplicate`, and no gap was. SPEC.md's rule calls them older than 0. The relay could end a hold
   early when 64 counters or so are waiting, but would then give up on gaps before `--hold` says.
2. **A very late copy is forwarded again, and silences its sensor.** After 0 to 140, a copy of 5 was
   forwarded, a false gap was recorded, and the next 121 readings were dropped. After a new battery
   at counter 100, 101 readings were dropped as `duplicate`. Both follow from SPEC.md's rule. The
   cure is a longer counter or a boot number.
3. **A slow reader of the record loses lines, and not only a stalled one.** Through a pipe that took
   under 2,000 lines a second, a shutdown with 50,000 events waiting reported 11,096. A stalled pipe
   also stopped the relay for 5 seconds, and a reading that was sent meanwhile was lost unrecorded.
   A full disk loses lines too. The relay warns, and exits with 101. It could wait for the reader
   instead, and forward nothing meanwhile.
4. **A collector that accepts and then hangs up loses events,** as a tunnel to a dead collector
   would: 8 in the first 15 seconds, each recorded as `unconfirmed`. One that hangs up after each
   `ok` lost up to 21 of 50, by the luck of a race. If the collector can ignore copies, the relay
   could send these again.
5. **Unconfirmed requests can cost good readings, and order still isn't certain.** After three that
   spanned 126 counters, and one counter lost in the mesh, 255 readings weren't sent to a healthy
   collector. After 0 was stored, and 100 and 127 weren't, the collector was sent 129, which isn't
   newer than 0. Both would go away if the collector could say what it stored last.
6. **A restart forgets what was forwarded.** After 1, 2 and a restart, a copy of 1 was forwarded
   again, and 2 was recorded as a gap. The relay could save each sensor's last counter.
7. **Some stops leave no record.** SIGHUP or a second Ctrl-C lost every held and waiting event. A
   datagram that was sent during a shutdown's 3 seconds wasn't read.
8. **The limit is on sending.** At `--rate 5`, a collector that read its first request 0.9 seconds
   late counted 6 in one second. Counting each turn from its answer would prevent that, but would
   send less to a slow collector.
9. **A paused relay blames the mesh.** An event that came in time, while the process was suspended
   past the hold time, was recorded as a gap and as `stale`.

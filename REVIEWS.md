# Reviews

The owner has decided every finding below. Of the second review's, the stop that passed over a
collector is mended. Of the third's, so are both bugs, the event that's always `busy` and the hidden
dead repeater. The rest stand, as rules in NOTES.md or known limits in README.md.

## 2027-01-07: independent review

Read the code and the claims against SPEC.md, and ran the built relay on real sockets. These went
right: 30 sensors through a mesh that loses, repeats and reorders (19,914 events in their true order,
and every gap exact), bursts, a flood of copies, a full queue at shutdown, empty and 65,507-byte
datagrams, source port 0, IPv6, and bad options.

### Bug

**A collector that closes idle connections gets half its rate, or nothing at all.** Ten events were
sent at `--rate 1`, to a collector that hangs up after a second without a request. It should get all
ten in about 11 seconds, since it's up and has turns to spare. It got one in 20 seconds, while the
relay connected 18 times, with nothing in the record or the log. At `--rate 2`, a collector that
hangs up after half a second got 18 requests in 20 seconds, where 36 were allowed. This is fixed.

### Other findings

Each of these was tried. The costliest come first. The owner has since decided them all: 1 and 3 are
mended, and the rest stand, as rules in NOTES.md or known limits in README.md.

1. **One lost datagram can cost a fast sensor hundreds of readings.** It takes 128 readings within
   one hold time, such as one a second with `--hold 3m`. Readings 0 to 399 were sent in order, all
   but 1. The collector got 0, 257, 2 to 127, and then 384 on. The other 255 were recorded as `stale`
   or `duplicate`, and no gap was. SPEC.md's rule calls them older than 0. The relay could end a hold
   early when 64 counters or so are waiting, but would then give up on gaps before `--hold` says.
2. **A very late copy is forwarded again, and silences its sensor.** After 0 to 140, a copy of 5 was
   forwarded, a false gap was recorded, and the next 121 readings were dropped. After a new battery
   at counter 100, 101 readings were dropped as `duplicate`. Both follow from SPEC.md's rule. The
   cure is a longer counter or a boot number.
3. **A slow reader of the record loses lines, and not only a stalled one.** Through a pipe that took
   under 2,000 lines a second, a shutdown with 50,000 events waiting reported 11,096. A stalled pipe
   also stopped the relay for 5 seconds, and a reading that was sent meanwhile was lost unrecorded.
   A full disk loses lines too. The relay warns, and exits with 101. It could wait for the reader
   instead, and forward nothing meanwhile.
4. **A collector that accepts and then hangs up loses events,** as a tunnel to a dead collector
   would: 8 in the first 15 seconds, each recorded as `unconfirmed`. One that hangs up after each
   `ok` lost up to 21 of 50, by the luck of a race. If the collector can ignore copies, the relay
   could send these again.
5. **Unconfirmed requests can cost good readings, and order still isn't certain.** After three that
   spanned 126 counters, and one counter lost in the mesh, 255 readings weren't sent to a healthy
   collector. After 0 was stored, and 100 and 127 weren't, the collector was sent 129, which isn't
   newer than 0. Both would go away if the collector could say what it stored last.
6. **A restart forgets what was forwarded.** After 1, 2 and a restart, a copy of 1 was forwarded
   again, and 2 was recorded as a gap. The relay could save each sensor's last counter.
7. **Some stops leave no record.** SIGHUP or a second Ctrl-C lost every held and waiting event. A
   datagram that was sent during a shutdown's 3 seconds wasn't read.
8. **The limit is on sending.** At `--rate 5`, a collector that read its first request 0.9 seconds
   late counted 6 in one second. Counting each turn from its answer would prevent that, but would
   send less to a slow collector.
9. **A paused relay blames the mesh.** An event that came in time, while the process was suspended
   past the hold time, was recorded as a gap and as `stale`.

## 2027-01-07: second review, after silence, reports and `forget`

Read the code and the claims, and ran the built relay on real sockets. These went right:

- Twelve sensors that restarted their counters and were forgotten some 2,800 times, through a mesh
  that loses, repeats and reorders, to a fast, a limited and a flaky collector. All 177,000 readings
  arrived in order or were recorded, and the counts in the reports added up.
- 99,990 sensors with the longest names and readings, while 15 clients sent each kind of request
  without pause, on four cores and on one. No reading was lost or 20 ms late. Memory peaked at 510 MB.
- A stalled pipe, socket or terminal that was only read 70 seconds after SIGTERM, a full disk, a
  closed output, slow clients, and 3,000 that reset their connections.
- Odd names, requests, answers and times, IPv6, a restart, a second copy, and the relay's own status
  port as its collector.

### Bugs

Both need unusual conditions, and neither loses anything without a sign.

1. **With the queue nearly full, `forget` costs another sensor its readings.** The collector is down,
   and the hold is 2 seconds. Fern and moss have each had 0 released, and ten other sensors 9,990
   events each. Fern sends 2 to 100, which are held. `forget fern` is asked, and at once moss sends
   1 to 50. Later the collector comes back. It should get all 51 of moss's, as it does in the same
   run without the `forget`, since rule 13 in NOTES.md says that forgetting never changes what's
   forwarded or counted for another sensor. It got only moss's 0, and all of the forgotten fern's.
   The record had 50 lines of `missing moss … backlog`, and moss had `forwarded=1 lost=50`.
   README.md says that sensors share the queue's room, but the rule has no such exception.
2. **A very long request can cut off the answer before it.** With 5,000 sensors, a client sends
   `report` and a line of 70,000 bytes in one write, and then reads. It should get the whole report
   and then the close, since NOTES.md says that a client gets every answer, and that a request that's
   too long closes the connection when its turn comes. In 7 tries of 20, the connection was reset
   after 2,575 or 3,703 of the 5,002 lines, with no `end`. With 60,000 bytes, all 20 were whole.

### For the owner to decide

Each of these was tried. The costliest come first.

1. **One late copy undoes a `forget`.** Fern sent 60 and was forgotten. A copy of 60 then came, and
   after its hold, new readings 0 to 61. The collector got 60 again, and of the new ones only 61.
   Without `--silence`, fern was `ok` and not in `problems`. README.md gives this limit.
2. **An HTTP request can forget a sensor.** A POST to the status port with the body `forget fern`
   got `error bad request` for each header, and then `forgotten fern`. So a web page that's open on
   the grower's machine may be able to do it, even on 127.0.0.1, though no browser was tried. The
   relay could close a connection that begins as HTTP does.
3. **A forgotten sensor's old readings crowd out its new ones.** With the collector down and 10,001
   of fern's waiting, `report` was empty after `forget fern`, and its first new reading was lost as
   `backlog`. This belongs with the open question in NOTES.md.
4. **A stop can pass over a collector that has come back.** It was down for 15 seconds, and then up
   for one before SIGTERM. The relay was still in its pause between tries, so it never connected in
   its 3 seconds, and reported all five waiting events as `shutdown`. It could try once more at a stop.
5. **A flood costs other sensors their readings.** While two senders repeated one datagram as fast
   as they could, the system discarded up to 170 of a healthy sensor's 500 before the relay read
   them. The relay can't tell that from loss in the mesh. Bursts of 5,000 lost nothing.
6. **Warnings wait for a stalled terminal, and are then dropped.** With standard error on a terminal
   that Ctrl-S had paused, a warning about the collector held up forwarding for a quarter of a
   second, and five warnings were replaced by a count. The record was whole. That's how Stet's
   servers log, but rule 9 doesn't allow for it.

## 2027-01-07: third review, where the second didn't look

Read the code, and ran the built relay on real sockets, mostly with two conditions at once. The code
hasn't changed since the second review, so that one's findings are still open. These went right:

- `--rate` 7, 100, 1,000 and 5,000, which the collector never counted more than in any second.
- Memory stayed flat over 400,000 datagrams with hour-long timers, and over 300,000 sensors that
  came and were forgotten, whose readings each arrived once. 200 hang-ups leaked no descriptor.
- 199 forgets during a flood, with the reader stalled. No earlier datagram brought a sensor back.
- SIGHUP under `nohup`, a second SIGTERM, a limit on file size or on descriptors, a closed standard
  error, and warnings in the same stalled pipe as the record.
- A collector that's given by name or never completes a connection, IPv4 senders on an IPv6 socket,
  and odd counters and line endings.

### Bugs

Both need heavy traffic, and a client that keeps sending requests ahead, as NOTES.md lets it. Here
that's `yes REQUEST` written to the status port, with every answer read. Fifteen clients that each
waited for one answer before the next request caused neither. The hold is 200 ms.

1. **A stalled reader and busy clients together lose readings, and the sensor is blamed.** With 300
   sensors known and `--rate 1000`, the record's reader takes nothing while moss's 0 comes 110,000
   times. Four clients then ask for `report`. For 5 seconds, 5,000 more copies come each second, and
   fern sends 100 readings a second, in order. The collector should get all 500, by rules 9 and 11
   in NOTES.md, as it does if either the reader keeps up or there are no clients. In three runs it
   got 160, 166 and 155. The system discarded the rest before the relay read them, and the report
   said `sensor fern lossy blame=sensor`, with some 340 gaps. With 15 clients, 600 sensors and only
   1,000 copies a second, it got 311.
2. **One client that only asks can slow forwarding until readings are lost.** At `--rate 5000`, with
   a prompt collector and reader, fern sends 2,000 readings a second, in order, for 15 seconds. One
   client asks `sensor fern`. The collector should get all 30,000, as it does without the client,
   since rule 11 says that no request but `forget` changes what's forwarded, and README.md that a
   busy client holds up nothing. In three runs it got just under 1,000 a second, and about 5,100
   were recorded as `missing fern … backlog`. At 500 readings a second, none was lost or late.

### For the owner to decide

Each of these was tried. The costliest come first.

1. **One event that's always `busy` stops every sensor, and nothing says so.** The collector answered
   `busy` to one sensor's reading, and would have taken any other. In 20 seconds it was sent that one
   20 times, and never fern's. The record and standard error said nothing of it, `problems` was
   empty, and forgetting that sensor didn't help. Other sensors could have their turns meanwhile.
2. **A few rejected readings hold up good ones for a minute.** The collector answered `error` to one
   reading from each of 12 sensors, and fern's, which came next, waited 63 seconds. After one such
   answer it waited 0.2. The protocol has no way to refuse a reading, so each counts as an outage.
3. **New batteries can get a healthy repeater blamed.** Two of a repeater's three sensors went from
   counter 200 to 0. Each had 201 to 255 recorded as a gap, and was `lossy blame=repeater`, and the
   repeater was `suspect`. It took 95 more readings for one to be `ok`. By SPEC.md's rule, that's how
   any restart from above 128 looks, but README.md only tells of dropped readings and `blame=counter`.
4. **A slow repeater's fault is put on the sensor.** Five of fern's 50 readings came through B after
   their hold, and the rest through A. Fern was `lossy blame=sensor` with `gaps=5 stale=5`, and B was
   in no report. README.md says that such gaps are the mesh's doing, but blame doesn't use that.
5. **One late copy hides a dead repeater for good.** With `--silence 1s`, a repeater's three sensors
   fell silent, and it was `suspect`. One copy came for each of two, and then nothing. Ten seconds
   later the repeater was still `ok`, and those two `stuck blame=counter`, which README.md explains
   as "It can be heard". A stuck sensor could fall silent again.
6. **Only 256 short datagrams can wait for the relay,** at Linux's default buffer size. So a burst can
   lose readings, as a flood does. When 5,000 sensors each sent one at once, one burst of ten lost
   221, and with one busy client, eight of ten lost 5 to 163. The relay could ask for a larger buffer.
7. **A reading can hold a Unicode line break.** `e 1 x`, U+2028 and `moss 9 y` in one datagram were
   forwarded as they came, and so with U+0085. README.md allows that, but a collector that splits
   lines there, as Python's `splitlines` does, would see a reading from moss.

# Sensor event reorder relay

Takes greenhouse sensors' readings over UDP, puts each sensor's in counter order, drops copies and
stale events, and forwards the rest to a collector without going over its request limit. Whatever
doesn't get through is written down, and it can say which sensor or repeater needs attention.

## Running it

    stet build
    tmp/main --listen 127.0.0.1:7000 --collector 127.0.0.1:7001 --rate 10 --hold 2s

`--rate` is how many requests the collector allows each second. `--hold` is how long an event may
wait for earlier counters, 2s by default. A hold ends early if a sensor runs more than 127 counters
past its last release. Senders aren't authenticated, so listen only on a network that you trust.

`--silence 15m` has the record say when a sensor goes quiet, which it otherwise doesn't, since a gap
only shows once a later event arrives. `--status 127.0.0.1:7002` takes requests for a report or to
forget a sensor, from anyone who can connect. See "What needs attention" for both.

Closing the relay's terminal loses its waiting events, with no record, unless it runs under `nohup`
or a service manager. Stop it with SIGTERM or Ctrl-C. It then tries the collector at once, even
after a failure, and gives it 3 seconds to take what's waiting, within `--rate`.

To try it, run a stand-in collector in a second terminal:

    python3 -c 'import socket
    c, _ = socket.create_server(("127.0.0.1", 7001)).accept()
    for line in c.makefile(): print(line, end="", flush=True); c.sendall(b"ok\n")'

and play a sensor from bash in a third:

    for n in 255 254 255 2; do echo "fern $n 21.5" > /dev/udp/127.0.0.1/7000; done

The collector gets 254, 255 and 2. The relay records a duplicate of 255, and `missing fern 0,1 gap`.

## Protocols

A sensor sends one datagram for each event, `SENSOR COUNTER READING`, with or without a line ending,
and gets no reply. The name is 1 to 63 ASCII letters, digits and `-_.:`. The counter is 0 to 255, in
decimal. The reading is 1 to 512 bytes of UTF-8, with no ASCII control characters.

The collector gets the same text as a line, over a TCP connection. It has 10 seconds to answer with
the line `ok` or `busy`. It must keep the connection open after an answer, since the next request
may follow at once. It may close one that's idle, but a request that crosses with the close is left
unconfirmed.

After `busy`, only that sensor waits. Its event stays ahead of its later ones, and is sent again on
its turn, at least a second later. Each try counts toward `--rate`. At an event's fifth `busy`, the
relay warns once on standard error, with its sensor and counter.

## The record

Each line on standard output, after `listening on …` and any `status on …`, is a UTC time and then
one of these.

| Line | Meaning |
|-|-|
| `missing fern 0,1 gap` | These counters didn't arrive before the hold ended. |
| `missing fern 7 backlog` | Too many events were already waiting for the collector. |
| `missing fern 7 unconfirmed` | It was sent, but got neither `ok` nor `busy`. It isn't sent again. |
| `missing fern 7 out_of_order` | After the two kinds of loss above, the counter had wrapped too far for the collector to follow. It isn't sent. |
| `missing fern 7 shutdown` | The relay stopped before its turn came. |
| `dropped fern 7 duplicate from ADDRESS` | It's a copy of an event that the relay already had. |
| `dropped fern 7 stale from ADDRESS` | The relay had already moved on without it. |
| `dropped fern 7 too_many_sensors from ADDRESS` | The relay already knows 100,000 sensors, and only forgets one when it's asked to. |
| `malformed from ADDRESS` | The datagram isn't an event. |
| `silent fern` | Its latest accepted event arrived as long ago as `--silence` says. Or it was stuck, and none of its events, accepted or dropped, has arrived for that long. |
| `stuck fern` | It was silent, and the event on the line before was dropped. |
| `back fern` | It was silent or stuck, and now an event has been accepted. |
| `forgotten fern` | A client asked the relay to forget it. |
| `unrecorded 12` | That many lines were left out here. |

A gap whose counters turn up later as `stale` was the mesh's doing, and the address names the last
repeater. The same goes for the odd duplicate. Gaps in one sensor that never turn up point to that
sensor, and gaps in many at once to a repeater that they share. If all of a sensor's events are
dropped for a while, its counter has probably started again, or jumped ahead (see below).

A slow reader holds nothing up. Up to 100,000 lines wait for it, each with the time when the thing
happened, and further ones are left out and counted. A file loses none that way, and none is left
out from SIGTERM or Ctrl-C on. The relay then exits, with 0, once the reader has taken every line,
however long that takes. A second Ctrl-C ends it at once.

If the record can't be written, as on a full disk or a closed pipe, the relay warns on standard
error, goes on forwarding, and exits with 1 when it's stopped.

## What needs attention

With `--status HOST:PORT`, the relay takes TCP connections there. If it can't, it exits with 1.

    echo problems | nc -N 127.0.0.1 7002

A request is a line that ends in LF or CRLF. Each answer describes one moment, and ends with the line
`end`. The connection stays open.

| Request | Answer |
|-|-|
| `report` | Every repeater and then every sensor, in byte order of address or name. |
| `problems` | The report's lines that aren't `ok`. |
| `sensor fern` | That sensor's line, or `error unknown sensor`. |
| `forget fern` | `forgotten fern`, or `error unknown sensor`. See "Forgetting a sensor". |
| anything else | `error bad request` |

    repeater 10.0.0.2 suspect sensors=10 failing=9
    sensor fern lossy blame=repeater via=10.0.0.2 age=3 loss=6/100 accepted=194 forwarded=190 waiting=3 lost=1 gaps=8 duplicates=21 stale=2

A sensor is `silent` or `stuck` as in the record, which needs `--silence`. Otherwise it's `lossy` if
`loss` has 5 or more gaps, and `ok` if not. The counts are since the relay started, or last forgot
the sensor, and include whatever the record left out.

| Field | Meaning |
|-|-|
| `via`, `age` | Where its latest accepted event came from, and how many whole seconds ago. |
| `loss` | How many of its latest 100 counters, released or given up on, were gaps. At first it's out of fewer. |
| `accepted` | Always `forwarded` + `waiting` + `lost`. |
| `forwarded` | The collector confirmed these with `ok`. |
| `waiting` | These are held, queued or awaiting an answer. |
| `lost` | These were accepted and then reported missing. That's no fault of the sensor or the mesh. |
| `gaps` | The counters that didn't arrive in time. |
| `duplicates`, `stale` | The events that were dropped as those. |

A repeater is any address that's now some sensor's `via`. Its silent and lossy sensors are `failing`,
and it's `suspect` if at least two, and more than half, are.

| `blame` | When | What to do |
|-|-|-|
| `none` | The sensor is ok. | Nothing. |
| `counter` | It's stuck. | It can be heard, but its counter has probably started again, as after a new battery. Ask `forget fern`, or it takes up to 129 dropped readings to come back. If it gets stuck again, its counter isn't moving or a repeater is replaying old events, so restart the one and then the other. |
| `repeater` | It's failing, and its repeater is suspect. | Check the power and position of the repeater at `via`, and of those that feed it, before touching any sensor. |
| `sensor` | It's failing, but its repeater isn't suspect, and has an ok sensor. | Check the sensor's battery, antenna and position. |
| `unclear` | It's failing, and its repeater is neither suspect nor has an ok sensor. | Check both, or put a working sensor beside it and ask again. |

Blame is a hint, since the relay only sees the last repeater. A fault earlier in the mesh can look
like that repeater's, or like several sensors'. A sensor that moves takes its recent gaps with it.

Sixteen clients may be connected, and a further one is closed at once. So is one whose request passes
256 bytes, or that neither sends nor takes anything for 30 seconds. A stop signal closes them all.
A report of 100,000 sensors is up to about 20 MB, which the relay holds until its client has taken it.

Readings come first, so the clients share a few thousand answers a second. With 100,000 sensors,
ten of those may be to `report` or `problems`. One that asks without pause still gets every answer,
in order.

### Forgetting a sensor

    echo forget fern | nc -N 127.0.0.1 7002

Use it for `blame=counter`, as after a new battery, and for a sensor that's been taken out, which
would otherwise stay in `problems` and could get its repeater blamed. It's the only request that
changes anything, and anyone who can connect may use it, so keep `--status` on an address that you
trust.

Once it's answered, the sensor is in no report, doesn't count for its repeater and doesn't fall
silent, and its place among the 100,000 sensors is free. Its next event is a new sensor's first,
whatever its counter. That waits out the hold time, and the counts start from zero.

Readings that the relay had already accepted aren't thrown away. Their holds end at once, and they go
to the collector ahead of any new ones, or are reported missing. No report counts them.

## Known limits

Of a one-byte counter:

- A reading that's 128 or more past its sensor's last release is only saved if it's 1 to 64 ahead of
  the newest held one. So if the mesh loses 64 or more in a row while a gap is open, or 127 at any
  time, the readings after those can be dropped too, and one that's a lap ahead can fill the gap.
- A copy that's more than 128 behind the last release, or 192 or more behind the newest held event,
  can pass for a fresh reading. It's forwarded again, and makes up to 127 real ones stale.
- If a sensor's counter starts again, as after a new battery, up to 129 readings are dropped, each
  with a record, until it's newer again or the sensor is forgotten.
- After `forget`, counter order and what counts as a copy start afresh for that sensor, at the
  collector too, which isn't told. So a late copy from before can be forwarded again. It then sets
  the counter as any first event does, and the sensor may have to be forgotten once more.
- Counter order comes before a fresh reading. After a full queue, up to 129 more are reported
  `out_of_order`. After unconfirmed requests it's up to 255, or more if the few counters that would
  be in order are lost in the mesh.

At the collector:

- One that accepts connections and then hangs up, as a tunnel to a dead collector does, costs an
  `unconfirmed` event for each attempt.
- The relay can't ask which unconfirmed events were stored. Once those span 127 counters from the
  last confirmed one, a collector that stored only some can see a step out of order. So can one
  that stores an unconfirmed request after later ones.
- `--rate` limits sending. A collector that reads late can count more than that in a second.
- An event that always gets `busy` holds up its sensor's later ones for good, even after `forget`.
- It has no way to refuse a reading. Any answer but `ok` or `busy` counts as an outage, so a dozen
  in a row hold up every sensor for about a minute.
- A reading may hold a Unicode line break, such as U+2028, so the collector must only split at LF.
- Sensors share the queue's room. A forgotten sensor's readings keep theirs, and can crowd out its
  own new ones, or another sensor's.

At the status port:

- New batteries can get a healthy repeater blamed. A counter that starts again from above 128 looks
  like a gap, and the sensor is `lossy` for up to 100 readings, or until it's forgotten.
- Readings that come through a slow repeater after their hold count as the sensor's gaps, and that
  repeater may be in no report.
- Clients that ask without pause still take some of the relay's time. In one measurement, they cut
  the most that it could forward from about 33,000 readings a second to 28,000.
- An HTTP request whose body is `forget fern` is obeyed, so a web page that's open on a machine that
  can reach the port may be able to forget a sensor.
- A request that's too long may cut off an earlier answer, which then has no `end`.

Of the relay's process:

- In a flood or a burst, the system can discard any sensor's datagrams before they're read, which
  looks like loss in the mesh. At Linux's default buffer size, only 256 short ones can wait.
- If standard error is a stalled terminal, a warning can hold up the relay for a quarter of a
  second, and further ones are replaced by a count.
- Nothing is saved. After a restart every sensor is new, so a late copy can be forwarded again.
- A crash, SIGHUP or a second Ctrl-C loses held and waiting events without a record, and the lines
  that the reader hadn't taken.
- If the relay is suspended past the hold time, an event that came in time can be recorded as a gap,
  and then as `stale`. Past `--silence`, a sensor can likewise be recorded as `silent` and `back`.
- A sensor that hasn't been heard since the relay started isn't known, so it's never `silent`.
- A stop signal that arrives in the same instant as a silence ends, as when a suspended relay is
  resumed, may be noticed just after that line is recorded.

## What's proved

Putting events in order:

- A counter is newer exactly when it's 1 to 127 ahead, modulo 256, and no two are each newer than
  the other. Of two readings fewer than 128 apart, the later one always has the newer counter.
- An event that's 1 to 64 counters ahead of its sensor's newest held one is always accepted. Making
  room gives up on a gap only for such an event, and only until it's newer than the last release.
- Any other is only accepted if it's newer than its sensor's last release, and its counter isn't
  held already. It then always is, unless the table of sensors is full, or it's too far from a new
  sensor's first events.
- A copy is still refused just after its original's hold ends, on time or early for one just ahead.
- However many sensors there are, each one's releases are its own held events, oldest first. Each is
  newer than the one before it, and comes with exactly the counters skipped.
- Each time the timers are run, no event that's due stays held.

Losing nothing without a record:

- Every datagram that the relay reads is accepted or recorded. In a flood, the system can discard
  some before they're read, and those look like losses in the mesh.
- By the time the relay stops, every accepted event has been queued, or reported for lack of room.
- The queue keeps each sensor's events in order, and neither loses nor repeats one that it took.
- Each event that leaves the queue is confirmed with `ok`, put back after `busy`, or reported
  missing, and just one of those. At a shutdown, all that are still in it are reported.
- An event that's put back goes ahead of its sensor's later ones, however full the queue is.

Writing the record:

- A line that's handed to the queue of waiting lines goes last. It's only left out if that queue is
  full, and is then counted in that place. Lines leave in order, and none is lost or repeated there.
- Each batch that leaves the queue gets one write. If that fails, its lines are added to a count.
  The relay only treats a stop as clean if no write failed.
- The record is never printed by a call that blocks the relay or drops output. That doesn't cover
  warnings on standard error, which can pause the relay for a stalled terminal, or be dropped.

At the collector:

- Only accepted events are queued, and turns are only taken for events from the queue. So a
  duplicate or a stale event never takes one.
- A request is only sent after the limiter has granted it a turn. No turn is taken until the one
  before it has been spent on a request.
- An event is only sent again after `busy`, and by way of the queue. The queue gives a sensor no
  turn while it's resting, and only gives none at all if every sensor in it is. That the rest lasts
  a second, and that the turns are fair, is only tested.
- Each event that's sent is newer than the last one that was sent for its sensor, whatever was lost
  in between. It's also newer than the last one confirmed, if any counter is newer than both. This
  starts afresh when a sensor is forgotten, and a request that got `busy` doesn't count as sent.
- No run of losses leaves a sensor with no counter that may be sent, and after a confirmation, every
  newer one may be.

Counting and blaming, with `--status` or `--silence`:

- A sensor's `accepted` is always `forwarded` + `waiting` + `lost`.
- Each accepted event, duplicate, stale event and gap is counted once, for its own sensor. No count
  depends on the record being written.
- An accepted event counts as forwarded if the collector confirmed it, and as lost if it's reported
  missing. One that the queue has marked as from before a `forget` counts as neither.
- Each release adds its gaps and itself to a sensor's latest 100 counters. A sensor that's neither
  silent nor stuck is lossy exactly if 5 or more of those are gaps.
- The timers never report a sensor as silent early, or without `--silence`. Once they've run, no
  overdue sensor is still `ok`, `lossy` or `stuck`, and one that hasn't been heard at all for the
  `--silence` time is silent.
- A drop makes a silent sensor stuck, and an accepted event ends either state.
- Each repeater's counts are those of the sensors that now come through it. From those counts,
  `suspect` and `blame` follow the rules above.
- The code that serves clients can only take a copy of the counts, or pass on a `forget`. It can't
  touch the sensors' socket, the queue, the collector's turns or the record, or open a connection.

Forgetting:

- A sensor is only forgotten for a request that was read as `forget` with its name. An unknown sensor
  gets no `forgotten` line in the record.
- Its held events are all released, in counter order, and offered to the queue. Its place is then
  free, and it has no counts and isn't among any repeater's sensors.
- Its next event isn't dropped as a duplicate or as stale, whatever its counter.
- After its earlier events have left the queue, and before any new one does, the relay forgets which
  counters it sent for it. Any counter may then be sent.
- Every other sensor keeps its counters, its counts, its queued events, and its held events with
  their times. What becomes of its later events isn't covered: the released events take room in the
  shared queue, so if that's nearly full, another sensor can lose readings.

`stet release` also proves that no index or sum in the relay's own code can fail, apart from counts
too large to reach.

## Where the proofs stop

- They say what may happen, and not how soon. A relay that stalled would satisfy them.
- They don't cover a crash, or when the limiter grants a turn. Nor do they cover how the record's
  lines are made and handed to their queue, or the bytes that a write holds.
- They don't cover how an answer's lines are made from the counts, or which address is taken as `via`.
  The rules for `loss`, for a sensor's state and for when it was last heard are proved of one
  sensor's entry. That the table keeps those parts of it, and not just its counts, is only tested.
- "Newer", "stale" and "copy" go by the counter alone. Once an event is 128 or more readings from its
  sensor's last release, a fresh one can be dropped, and an old one forwarded again (see above).
- Forgetting is proved one part at a time: the table of sensors, the queue, the counters that were
  sent and the counts. That these keep in step, while events are on their way, is only tested. So is
  the answer to the client, including that it only comes once the sensor has been forgotten.
- Order is proved for what's sent. The relay can't know which unconfirmed events were stored.

## What's only tested

These are tested on a simulated network with faults, with generated traffic and answers, against a
plain model of three sensors, or on real sockets at the largest sizes:

- The collector is sent no more requests than `--rate` allows, even across a restart. One that closes
  idle connections still gets its rate.
- Holds last as long as `--hold` says, and timeouts, retries and shutdowns keep to their times.
- At any pace, readings that come in order all get through, if under 64 in a row are lost.
- A sensor only waits for its own second after `busy`, its turn and the limit. An event's fifth
  `busy` gives one warning.
- A collector that's up at a stop gets what's waiting, whatever its outage was.
- Releases are queued in the order that they came, and their gaps are recorded.
- An unconfirmed request's connection is reset.
- The sizes of the limits, and sensors taking turns.
- The record's lines reach a slow reader with their own times, and it holds nothing up. A file loses
  none, the limit is lifted at a stop, and the count of failed lines is written once it can be.
- A failed write gives a warning, and the exit codes are as above.
- Reading datagrams, telling `duplicate` from `stale`, and the wording of the record.
- A request to the collector has the name, counter and reading that the sensor sent.
- `silent`, `stuck` and `back` are each recorded once, on time, and not after a stop.
- Reading requests, the wording and order of answers, and that each describes one moment.
- Each client gets the answer to its own `forget`, promptly, and after the datagrams that came before
  it. A forgotten sensor doesn't fall silent, and its next event waits out a whole hold.
- The limits on clients, and that a slow or stalled one holds up nothing, with 100,000 sensors.
- Thousands of readings a second keep their pace while up to 16 clients ask without pause, whether
  or not the record is being read. Those clients take turns, and get every answer, in order.

These are checked at run time, and if one failed, the relay would crash:

- The clock never goes back, and the counts of gaps, `busy`s and unwritten lines don't overflow.
- A sensor whose turn has come has an event waiting, and a free turn is still free after connecting.
- Only the event that left the queue last is put back.
- A sensor's counts begin with an accepted event, and only a waiting event is forwarded or lost.
- Each sensor's repeater is known, and each silence timer's sensor was forgotten, or is known and
  not silent.

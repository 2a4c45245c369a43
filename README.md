# Sensor event reorder relay

Battery sensors in a greenhouse send their readings through a mesh of repeaters, so the readings
arrive late, twice or out of order. Each comes as an *event*, stamped with a one-byte counter. This
relay puts each sensor's events back in counter order, drops the copies and those that come too
late, and forwards the rest to a collector without going over its request limit. It keeps a record
of whatever doesn't get through, and can tell a grower which sensor or repeater needs attention.

## Running it

This example needs `stet`, Python 3 and three bash terminals. In the first, start a stand-in for the
collector:

```sh
python3 -c 'import socket
c, _ = socket.create_server(("127.0.0.1", 7001)).accept()
for line in c.makefile(): print(line, end="", flush=True); c.sendall(b"ok\n")'
```

In the second, build the relay and start it:

```sh
stet build
tmp/main --listen 127.0.0.1:7000 --collector 127.0.0.1:7001 --rate 10 --status 127.0.0.1:7002
```

Once it's listening, play a sensor called fern in the third:

```sh
for n in 255 254 255 2; do echo "fern $n 21.5" > /dev/udp/127.0.0.1/7000; done
```

Two seconds later the collector prints fern's 254, 255 and 2, in that order. The relay prints these
lines, with other times and another port:

```text
2027-01-07T09:00:05.120394Z dropped fern 255 duplicate from 127.0.0.1:40312
2027-01-07T09:00:07.121385Z missing fern 0,1 gap
```

| Option | Meaning |
|-|-|
| `--listen HOST:PORT` | The sensors send here. They aren't authenticated, so use a network that you trust. |
| `--collector HOST:PORT` | The events are forwarded here. |
| `--rate N` | The collector allows this many requests each second. |
| `--hold 2s` | An event is held for up to this long, 2s by default, while earlier counters are missing. It's then *released* to the *backlog*, where it waits for its turn at the collector. A hold ends early if a sensor runs more than 127 counters past its last release. |
| `--silence 15m` | If this is given, a sensor that goes quiet for this long is recorded. Otherwise it isn't, since a gap only shows once a later event arrives. |
| `--status HOST:PORT` | If this is given, the relay takes requests here for a report, or to forget a sensor. Anyone who can connect may make them, so use an address that you trust. |

Stop the relay with SIGTERM or Ctrl-C. It tries the collector at once, even after a failure, gives
it 3 seconds to take what's waiting, within `--rate`, and records the rest as missing. To keep it
running after its terminal is closed, start it under `nohup` or a service manager. It exits with 0
after a stop, with 2 for a bad option, and with 1 for any other failure, such as a port that's
taken.

## Protocols

A sensor sends one UDP datagram for each event, `SENSOR COUNTER READING`, with or without a line
ending, and gets no reply. The name is 1 to 63 ASCII letters, digits and `-_.:`. The counter is 0 to
255, in decimal. The reading is 1 to 512 bytes of UTF-8, with no ASCII control characters.

The collector gets the same text as a line, over a TCP connection. It has 10 seconds to answer with
the line `ok` or `busy`. It must keep the connection open after an answer, since the next request
may follow at once. It may close one that's idle, but a request that crosses with the close is left
unconfirmed.

After `busy`, only that sensor waits. Its event stays ahead of its later ones, and is sent again on
its turn, at least a second later. Each try counts toward `--rate`. At an event's fifth `busy`, the
relay warns once on standard error, with its sensor and counter.

## The record

Each line on standard output, after `listening on …` and any `status on …`, is a UTC time and then
one of these.

| Line | Meaning |
|-|-|
| `missing fern 0,1 gap` | These counters didn't arrive before the hold ended. |
| `missing fern 7 backlog` | The backlog had no room for it. |
| `missing fern 7 unconfirmed` | It was sent, but got neither `ok` nor `busy`. It isn't sent again, since the collector may have stored it. |
| `missing fern 7 out_of_order` | After the two kinds of loss above, the counter had wrapped too far for the collector to follow. It isn't sent. |
| `missing fern 7 shutdown` | The relay stopped before its turn came. |
| `dropped fern 7 duplicate from ADDRESS` | It's a copy of an event that the relay already had. |
| `dropped fern 7 stale from ADDRESS` | The relay had already moved on without it. |
| `dropped fern 7 too_many_sensors from ADDRESS` | The relay already knows 100,000 sensors, and only forgets one when it's asked to. |
| `malformed from ADDRESS` | The datagram isn't an event. |
| `silent fern` | Its latest accepted event arrived as long ago as `--silence` says. Or it was stuck, and none of its events, accepted or dropped, has arrived for that long. |
| `stuck fern` | It was silent, and the event on the line before was dropped. |
| `back fern` | It was silent or stuck, and now an event has been accepted. |
| `forgotten fern` | A client asked the relay to forget it. |
| `unrecorded 12` | That many lines were left out here. |

A gap whose counters turn up later as `stale` was the mesh's doing, and the address names the last
repeater. The same goes for the odd duplicate. Gaps in one sensor that never turn up point to that
sensor, and gaps in many at once to a repeater that they share. If all of a sensor's events are
dropped for a while, its counter has probably started again (see "Known limits").

If the record's reader is slow, up to 100,000 lines wait for it, each with the time when the thing
happened, and further ones are left out and counted. A file loses none that way. From a stop on,
none is left out, and the relay only exits once the reader has taken every line, or at a second
Ctrl-C.

If the record can't be written, as on a full disk or a closed pipe, the relay warns on standard
error, goes on forwarding, and exits with 1 when it's stopped.

## The report

The status port takes requests over TCP. With the example still running, this asks for a report:

```sh
{ echo report >&0; sed '/^end$/q'; } <> /dev/tcp/127.0.0.1/7002
```

```text
repeater 127.0.0.1 ok sensors=1 failing=0
sensor fern ok blame=none via=127.0.0.1 age=3 loss=2/5 accepted=3 forwarded=3 waiting=0 lost=0 gaps=2 duplicates=1 stale=0
end
```

A request is a line that ends in LF or CRLF. Each answer describes one moment, and ends with the
line `end`. The connection stays open, and a client gets every answer, in order.

| Request | Answer |
|-|-|
| `report` | It lists every repeater and then every sensor, in byte order of address or name. |
| `problems` | It has the report's lines that aren't `ok`. |
| `sensor fern` | It's that sensor's line, or `error unknown sensor`. |
| `forget fern` | It's `forgotten fern`, or `error unknown sensor`. See "Forgetting a sensor". |
| anything else | It's `error bad request`. |

A sensor is `silent` or `stuck` as in the record. Otherwise it's `lossy` if `loss` has 5 or more
gaps, and `ok` if not. The counts are since the relay started, or last forgot the sensor, and
include whatever the record left out.

| Field | Meaning |
|-|-|
| `via`, `age` | Its latest accepted event came from this address, this many whole seconds ago. |
| `loss` | This many of its latest 100 counters, released or given up on, were gaps. At first it's out of fewer. |
| `accepted` | The relay took in this many events, and didn't drop them. |
| `forwarded` | The collector confirmed these with `ok`. |
| `waiting` | These are held, in the backlog or awaiting an answer. |
| `lost` | These were accepted and then reported missing. That's no fault of the sensor or the mesh. |
| `gaps` | This many counters didn't arrive in time. |
| `duplicates`, `stale` | This many events were dropped as those. |

A repeater is any address that's now some sensor's `via`. Its silent and lossy sensors are
`failing`, and it's `suspect` if at least two, and more than half, are.

| `blame` | When | What to do |
|-|-|-|
| `none` | The sensor is ok. | Leave it be. |
| `counter` | It's stuck. | It can be heard, but its counter has probably started again, as after a new battery. Ask `forget fern`. If it gets stuck again, its counter isn't moving or a repeater is replaying old events, so restart the one and then the other. |
| `repeater` | It's failing, and its repeater is suspect. | Check the power and position of the repeater at `via`, and of those that feed it, before touching any sensor. |
| `sensor` | It's failing, but its repeater isn't suspect, and has an ok sensor. | Check the sensor's battery, antenna and position. |
| `unclear` | It's failing, and its repeater is neither suspect nor has an ok sensor. | Check both, or put a working sensor beside it and ask again. |

Sixteen clients may be connected, and a further one is closed at once. So is one whose request
passes 256 bytes, or that neither sends nor takes anything for 30 seconds. A stop closes them all.
Readings come first, so the clients share a few thousand answers a second. With 100,000 sensors, ten
of those may be to `report` or `problems`, and each is up to about 20 MB, which the relay holds
until it's taken.

### Forgetting a sensor

Ask `forget fern` for `blame=counter`, and for a sensor that's been taken out, which would otherwise
stay in `problems` and could get its repeater blamed. It's the only request that changes anything.

Once it's answered, the sensor is in no report, doesn't count for its repeater and doesn't fall
silent, and its place is free for another. Its next event is a new sensor's first, whatever its
counter. That waits out the hold time, and the counts start from zero.

Readings that the relay had already accepted aren't thrown away. Their holds end at once, and they
go to the collector ahead of any new ones, or are reported missing. No report counts them.

## Known limits

These come from having a one-byte counter:

- A reading that's 128 or more past its sensor's last release is only saved if it's 1 to 64 ahead of
  the newest held one. So if the mesh loses 64 or more in a row while a gap is open, or 127 at any
  time, the readings after those can be dropped too, and one that's a lap ahead can fill the gap.
- A copy that's more than 128 behind the last release, or 192 or more behind the newest held event,
  can pass for a fresh reading. It's forwarded again, and makes up to 127 real ones stale.
- If a sensor's counter starts again, as after a new battery, up to 129 readings are dropped, each
  with a record, until it's newer again or the sensor is forgotten.
- After `forget`, counter order and what counts as a copy start afresh for that sensor, at the
  collector too, which isn't told. So a late copy from before can be forwarded again. It then sets
  the counter as any first event does, and the sensor may have to be forgotten once more.
- Counter order comes before a fresh reading. After a full backlog, up to 129 more are reported
  `out_of_order`. After unconfirmed requests it's up to 255, or more if the few counters that would
  be in order are lost in the mesh.

These concern the collector:

- One that accepts connections and then hangs up, as a tunnel to a dead collector does, costs an
  `unconfirmed` event for each attempt.
- The relay can't ask which unconfirmed events were stored. Once those span 127 counters from the
  last confirmed one, a collector that stored only some can see a step out of order. So can one
  that stores an unconfirmed request after later ones.
- `--rate` limits sending. A collector that reads late can count more than that in a second.
- An event that always gets `busy` holds up its sensor's later ones for good, even after `forget`.
- The collector has no way to refuse a reading. Any answer but `ok` or `busy` counts as an outage,
  so a dozen in a row hold up every sensor for about a minute.
- A reading may hold a Unicode line break, such as U+2028, so the collector must only split at LF.
- Sensors share the backlog's room. A forgotten sensor's readings keep theirs, and can crowd out its
  own new ones, or another sensor's.

These concern the status port:

- Blame is a hint, since the relay only sees the last repeater. A fault earlier in the mesh can look
  like that repeater's, or like several sensors'. A sensor that moves takes its recent gaps with it.
- New batteries can get a healthy repeater blamed. A counter that starts again from above 128 looks
  like a gap, and the sensor is `lossy` for up to 100 readings, or until it's forgotten.
- Readings that come through a slow repeater after their hold count as the sensor's gaps, and that
  repeater may be in no report.
- Clients that ask without pause still take some of the relay's time. In one measurement, they cut
  the most that it could forward from about 33,000 readings a second to 28,000.
- An HTTP request whose body is `forget fern` is obeyed, so a web page that's open on a machine that
  can reach the port may be able to forget a sensor.
- A request that's too long may cut off an earlier answer, which then has no `end`.

These concern the relay's process:

- In a flood or a burst, the system can discard any sensor's datagrams before they're read, which
  looks like loss in the mesh. At Linux's default buffer size, only 256 short ones can wait.
- If standard error is a stalled terminal, a warning can hold up the relay for a quarter of a
  second, and further ones are replaced by a count.
- Nothing is saved. After a restart every sensor is new, so a late copy can be forwarded again, and
  a sensor that isn't heard again is never `silent`.
- A crash, SIGHUP or a second Ctrl-C loses held and waiting events without a record, and the lines
  that the reader hadn't taken.
- If the relay is suspended past the hold time, an event that came in time can be recorded as a gap,
  and then as `stale`. Past `--silence`, a sensor can likewise be recorded as `silent` and `back`.
- A stop signal that arrives in the same instant as a silence ends, as when a suspended relay is
  resumed, may be noticed just after that line is recorded.

## What's proved

`stet prove` shows that the following hold for every input. The proofs say what may happen, and not
how soon, and they don't cover what a crash loses. They judge events by their counters alone, so the
known limits still apply.

- **Order.** A counter is newer than another exactly when it's 1 to 127 ahead, modulo 256. Each
  sensor's events are released oldest first, with exactly the counters that were skipped, and none
  stays held once the relay has seen that its time is up. Each event that's sent is newer than the
  last one sent for its sensor, unless that got `busy` or the sensor was forgotten in between. No
  run of losses leaves a sensor with no counter that may be sent.
- **Copies.** An event is accepted if it's 1 to 64 ahead of its sensor's newest held one. Any other
  has to be newer than the last release, and not a copy of a held one. It's then accepted, unless
  there's no room for a new sensor, or it's too far from a new sensor's first events.
- **Turns.** Only accepted events take turns at the collector, so duplicates and stale events never
  do. Every request has a turn of its own, and no turn is taken until the one before it was used.
- **`busy`.** An event is only sent again after `busy`, and it then goes ahead of its sensor's later
  ones, however full the backlog is. The backlog passes over a sensor that's waiting out a `busy`,
  and always offers another's event if one could go.
- **Nothing vanishes.** Every datagram that the relay reads is accepted or reported to the record.
  By the time that the relay stops, every accepted event has been confirmed or reported missing.
- **The record.** Lines wait for the reader in order, and each is written once or else counted. One
  is only left out if there's no room for it, or its write fails. No write blocks the relay, and a
  stop only counts as clean if none failed.
- **Counts.** A sensor's `accepted` is always `forwarded` + `waiting` + `lost`. Each accepted,
  duplicate or stale event and each gap is counted once, for its own sensor, whether or not the
  record is written. An event only counts as forwarded if the collector confirmed it. Given a
  sensor's recent gaps and its repeater's sensors, `lossy`, `suspect` and `blame` are as described
  above.
- **Silence.** No sensor falls silent early, or without `--silence`. Each time that the relay
  checks, every sensor that hasn't been heard at all for that long is silent.
- **Clients.** The code that serves them can only read the counts, or pass on a `forget`.
- **Forgetting.** A sensor is only forgotten on request. Its held events are all released, its place
  and its counts go, and its next event isn't dropped as a duplicate or as stale. Every other sensor
  keeps its counters, its counts and its waiting events.
- **Arithmetic.** No index or sum in the relay's own code can fail, apart from counts too large to
  reach. A few things are checked as it runs instead, and would crash it if they failed: that the
  clock never goes back, that no count overflows, and that its tables agree with each other.

## What's only tested

`stet test` tries these on a simulated network, with faults, with generated traffic and against
plain models. `stet test --scripts` also runs the built relay on real sockets, at the largest sizes.

- The collector is sent no more requests than `--rate` allows, even across a restart, and one that
  closes idle connections still gets its rate. Sensors get their turns fairly.
- Holds, timeouts, pauses, silences and stops keep to their times, and the limits have the sizes
  given.
- At any pace, readings that come in order all get through, if under 64 in a row are lost.
- A collector that's up at a stop gets what's waiting, whatever its outage was. An unconfirmed
  request's connection is reset.
- Datagrams and requests are read correctly, a `duplicate` is told from a `stale` event, and the
  collector gets the name, counter and reading that the sensor sent.
- Each of the record's lines is worded as above, and is handed on for writing with the right time.
  The warnings and exit codes are as above too.
- An answer is worded as above, has the right address as `via`, and describes one moment.
- A sensor's recent gaps, its state and when it was last heard are kept from one event to the next,
  and `silent`, `stuck` and `back` are each recorded once.
- The separate steps of a `forget` fit together while events are on their way. Each client gets the
  answer to its own, promptly, once the sensor has been forgotten.
- A slow or stalled reader or client holds nothing up, and thousands of readings a second keep their
  pace while 16 clients ask without pause.

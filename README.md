# Sensor event reorder relay

Takes greenhouse sensors' readings over UDP, puts each sensor's in counter order, drops copies and
stale events, and forwards the rest to a collector without going over its request limit. Whatever
doesn't get through is written down.

## Running it

    stet build
    tmp/main --listen 127.0.0.1:7000 --collector 127.0.0.1:7001 --rate 10 --hold 2s

`--rate` is how many requests the collector allows each second. `--hold` is how long an event may
wait for earlier counters, 2s by default. Senders aren't authenticated, so listen only on a network
that you trust. To try it, run a stand-in collector in a second terminal:

    python3 -c 'import socket
    c, _ = socket.create_server(("127.0.0.1", 7001)).accept()
    for line in c.makefile(): print(line, end="", flush=True); c.sendall(b"ok\n")'

and play a sensor from bash in a third:

    for n in 255 254 255 2; do echo "fern $n 21.5" > /dev/udp/127.0.0.1/7000; done

The collector gets 254, 255 and 2. The relay records a duplicate of 255, and `missing fern 0,1 gap`.

## Protocols

A sensor sends one datagram for each event, `SENSOR COUNTER READING`, with or without a line ending,
and gets no reply. The name is 1 to 63 ASCII letters, digits and `-_.:`. The counter is 0 to 255, in
decimal. The reading is 1 to 512 bytes of UTF-8, with no ASCII control characters.

The collector gets the same text as a line, over a TCP connection that it keeps open. It has 10
seconds to answer with the line `ok`, or with `busy` to get the event again after a second.

## The record

Each line on standard output, after `listening on …`, is a UTC time and then one of these. Send it to
a file, since lines are dropped if a pipe's reader stalls.

| Line | Meaning |
|-|-|
| `missing fern 0,1 gap` | These counters didn't arrive within the hold time. |
| `missing fern 7 backlog` | Too many events were already waiting for the collector. |
| `missing fern 7 unconfirmed` | It was sent, but got neither `ok` nor `busy`. It isn't sent again. |
| `missing fern 7 out_of_order` | After the two kinds of loss above, the counter had wrapped too far for the collector to follow. It isn't sent. |
| `missing fern 7 shutdown` | The relay stopped before its turn came. |
| `dropped fern 7 duplicate from ADDRESS` | It's a copy of an event that the relay already had. |
| `dropped fern 7 stale from ADDRESS` | The relay had already moved on without it. |
| `dropped fern 7 too_many_sensors from ADDRESS` | The table of sensors is full. |
| `malformed from ADDRESS` | The datagram isn't an event. |

A gap whose counters turn up later as `stale` was the mesh's doing, and the address names the last
repeater. The same goes for the odd duplicate. Gaps in one sensor that never turn up point to that
sensor, and gaps in many at once to a repeater that they share. If all of a sensor's events are
dropped for a while, its counter has probably started again (see NOTES.md).

## What's proved

- A counter is newer exactly when it's 1 to 127 ahead, modulo 256, and no two are each newer than
  the other. Readings fewer than 128 apart are always put in their true order.
- A sensor's event is held exactly when it's newer than the last one released and its counter isn't
  held already. A copy is still refused just after its original's release.
- Each released event is newer than the one before it, and comes with exactly the counters skipped.
- Each time the timers are run, no event that's due stays held, and as many events are released as
  leave the hold.
- The queue for the collector keeps each sensor's events in order, and neither loses nor repeats one
  that it took.
- A request is only sent after the limiter has granted a turn. While an event is being delivered,
  it's only sent again after `busy`, and only counts as delivered after `ok`.
- No index or sum in the relay's own code can fail, apart from counts too large to reach.

## What's only tested

The code that joins those parts is tested, on a simulated network with faults and on real sockets at
the largest sizes. That covers what a user sees from end to end: that timers run on time, that
duplicates and stale events take no turn, that the collector gets events in order and within its
limit, and that every event is forwarded or recorded, even at a shutdown. Reading datagrams and the
collector's answers, telling `duplicate` from `stale`, and sensors taking turns are also only tested.
That the clock never goes back is checked at run time.

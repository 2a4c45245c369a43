// A collector that answers `busy`.
import server/scenarios { checkpoint, send_sigterm, wait }
import ./rig {
  Collector, answer, ask, forget, line_has, open_collector, records, send, send_events, with_relay,
  with_status,
}

with scenarios, Collector = rig.RequestLog()

test "a busy collector gets the same event again after a pause" {
  with_relay(() => {
    open_collector()
    send(["fern 1 a", "fern 2 b"])
    expect answer("") == "fern 1 a\n"
    expect answer("busy\n", limit: 950ms) == ""
    expect answer("", limit: 200ms) == "fern 1 a\n"
    expect answer("ok\n") == "fern 2 b\n"
  })
}

test "after `busy`, only that sensor waits, and an event's fifth `busy` gets a warning" {
  with_status(rate: 100, () => {
    since = checkpoint()
    Collector.set_busy_for("moss")
    send_events("moss", [0, 1])
    wait(500ms)
    send_events("fern", List.filled_by(20, counter => counter))
    wait(1s)
    expect Collector.confirmed() == List.filled_by(20, counter => "fern {counter}")
    expect ask("sensor moss")[0].contains(" accepted=2 forwarded=0 waiting=2 lost=0 ")
    for _ in 0..12 {
      wait(500ms)
      expect since.log_lines().size == if Collector.times_of("moss 0").size < 5 { 0 } else { 1 }
    }

    tries = Collector.times_of("moss 0")
    expect tries.size == 8 and every i in 1..8 { tries[i] - tries[i - 1] >= 1s }
    expect since.was_logged("moss 0") and not Collector.requests().has("moss 1")
    Collector.set_busy_for(none)
    wait(1100ms)
    expect Collector.confirmed()[20..] == ["moss 0", "moss 1"] and since.output() == ""
  })
}

test "sensors have their turns, within the limit, while the collector answers `busy` to all" {
  with_status(rate: 5, () => {
    since = checkpoint()
    Collector.set_busy_for("")
    for sensor in 0..8 { send_events("bay-{sensor}", [0, 1]) }
    wait(3s)
    expect Set.of(Collector.requests()) == Set.of(List.filled_by(8, sensor => "bay-{sensor} 0"))
    Collector.set_busy_for(none)
    wait(5s)
    for sensor in 0..8 {
      own = Collector.confirmed().filter(event => event.starts_with("bay-{sensor}"))
      expect own == ["bay-{sensor} 0", "bay-{sensor} 1"]
      expect Collector.times_of("bay-{sensor} 1").size == 1
    }

    times = Collector.times_of("")
    expect every i in 5..times.size { times[i] - times[i - 5] > 1s }
    expect since.output() == ""
  })
}

test "a stop reports an event that only gets `busy`, and those behind it" {
  with_status(() => {
    since = checkpoint()
    Collector.set_busy_for("moss")
    send_events("moss", [0, 1])
    send_events("fern", [0])
    wait(2s)
    stopped = checkpoint()
    send_sigterm()
    expect Collector.confirmed() == ["fern 0"] and Collector.times_of("moss 0").size == 5
    expect records(since) == ["missing moss 0 shutdown", "missing moss 1 shutdown"]
    expect since.exit_codes() == [0] and checkpoint().at - stopped.at < 4000
  })
}

test "an event that gets `busy` stays ahead of its sensor's others after a `forget`, uncounted" {
  with_status(() => {
    since = checkpoint()
    Collector.set_busy_for("")
    send_events("moss", [60, 61])
    wait(200ms)
    forget("moss")
    send_events("moss", [0])
    wait(700ms)
    expect line_has("moss", ["accepted=1 forwarded=0 waiting=1 lost=0"])
    expect Set.of(Collector.requests()).keys() == ["moss 60"]
    Collector.set_busy_for(none)
    wait(1s)
    expect Collector.confirmed() == ["moss 60", "moss 61", "moss 0"]
    expect line_has("moss", ["accepted=1 forwarded=1 waiting=0 lost=0"])
    expect records(since) == ["forgotten moss"]
  })
}

test "a try after `busy` that's still unanswered at a stop is unconfirmed" {
  with_status(collector: scenarios.no_service, () => {
    open_collector()
    since = checkpoint()
    send_events("fern", [0, 1])
    expect answer("") == "fern 0 x\n" and answer("busy\n") == "fern 0 x\n"
    wait(2s - 1ms * (checkpoint().at - since.at))
    stopped = checkpoint()
    send_sigterm()
    expect since.exit_codes() == [0] and checkpoint().at - stopped.at < 4000
    expect records(since) == ["missing fern 0 unconfirmed", "missing fern 1 shutdown"]
    expect Net.write.calls.count(call => call.args.bytes.starts_with("fern ")) == 2
  })
}

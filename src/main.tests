// These tests run the real main on a simulated network and clock.
import tasks
import server/scenarios { checkpoint, kill, send_sigterm, start, start_command, wait }
import ./helpers { read_record }
import ./scenes/rig {
  addresses, answer, before_start, close_collector, open_collector, records, repeater_a, send,
  with_relay,
}

with scenarios

test "a gap is recorded when the hold time ends, and its event is stale if it turns up" {
  with_relay(() => {
    since = checkpoint()
    send(["fern 253 a", "fern 1 e"])
    wait(1800ms)
    expect records(since).is_empty()
    wait(400ms)
    expect records(since) == ["missing fern 254,255,0 gap"]
    send(["fern 255 c"])
    expect records(since)[1..] == ["dropped fern 255 stale from {repeater_a}"]
  })
}

test "--hold sets how long a gap is waited for, which is 2 seconds by default" {
  (option, hold) = each(("--hold 500ms", 500ms), ("--hold 7s", 7s), ("", 2s))
  with_relay("--rate 5 {option}", () => {
    since = checkpoint()
    send(["fern 1 a", "fern 3 c"])
    wait(hold - 50ms)
    expect records(since).is_empty()
    wait(100ms)
    expect records(since) == ["missing fern 2 gap"]
  })
}

test "a record begins with the time" {
  with_relay(() => {
    since = checkpoint()
    before = Clock.now()
    send(["hello"])
    expect before <= read_record(since.output())[0].at <= Clock.now()
  })
}

test "copies and malformed datagrams are recorded with their sender" {
  with_relay(() => {
    since = checkpoint()
    send(["fern 7 a", "fern 7 a", "hello", "fern 8 {"x".repeat(60_000)}"])
    expect records(since) == [
      "dropped fern 7 duplicate from {repeater_a}",
      "malformed from {repeater_a}",
      "malformed from {repeater_a}",
    ]
  })
}

test "--silence records a sensor that falls silent, gets stuck and comes back" {
  with_relay("--rate 5 --hold 200ms --silence 2s", () => {
    since = checkpoint()
    send(["fern 60 a"])
    wait(1s)
    send(["fern 60 a"])
    wait(2s)
    send(["fern 0 b", "fern 1 c", "fern 61 d"])
    wait(1h)
    expect records(since) == [
      "dropped fern 60 duplicate from {repeater_a}",
      "silent fern",
      "dropped fern 0 stale from {repeater_a}",
      "stuck fern",
      "dropped fern 1 stale from {repeater_a}",
      "back fern",
      "silent fern",
    ]
  })
}

test "a sensor can fall silent while its event is still held" {
  with_relay("--rate 5 --hold 1m --silence 2s", () => {
    since = checkpoint()
    send(["fern 1 a"])
    wait(1950ms)
    expect records(since).is_empty()
    wait(100ms)
    expect records(since) == ["silent fern"]
  })
}

test "without --silence, no sensor is ever silent" {
  with_relay(() => {
    since = checkpoint()
    send(["fern 1 a"])
    wait(1h)
    send(["fern 1 a", "fern 2 b"])
    expect records(since) == ["dropped fern 1 duplicate from {repeater_a}"]
  })
}

test "no sensor falls silent during a shutdown" {
  with_relay("--rate 5 --silence 1s", () => {
    since = checkpoint()
    send(["fern 1 a"])
    send_sigterm()
    expect records(since) == ["missing fern 1 shutdown"] and checkpoint().at - since.at >= 3000
  })
}

test "nor does one whose time runs out just as a suspended relay gets its stop signal" {
  with_relay("--rate 5 --hold 0s --silence 1s", () => {
    since = checkpoint()
    send(["fern 1 a"])
    scenarios.main_host().pause(2s)
    send_sigterm()
    expect records(since) == ["missing fern 1 shutdown"]
  })
}

test "--silence must be above zero" {
  silence = each("0s", "-1s")
  before_start(() => {
    result = scenarios.run_command("{addresses} --rate 5 --silence {silence}")

    expect result.exit_code == 2 and result.stdout == "" and result.stderr.contains("--silence")
  })
}

test "the collector gets each event once, in counter order" {
  with_relay(() => {
    open_collector()
    send(["fern 0 c", "fern 254 a", "fern 0 c", "fern 255 b"])
    expect answer("") == "fern 254 a\n"
    expect answer("ok\n") == "fern 255 b\n"
    send(["fern 254 a", "fern 253 z"])
    expect answer("ok\n") == "fern 0 c\n"
    expect answer("ok\n") == ""
  })
}

test "--rate sets how many requests the collector gets in a second" {
  rate = each(1, 3)
  with_relay("--rate {rate}", () => {
    open_collector()
    for counter in 0..4 * rate { send(["fern {counter} x"]) }
    times = List.filled_by(4 * rate, counter => {
      expect answer(if counter == 0 { "" } else { "ok\n" }) == "fern {counter} x\n"
      checkpoint().at
    })

    // A turn counts for 1.1 seconds. These are times of arrival, so they include the network's
    // delay.
    for i in rate..times.size { expect (times[i] - times[i - rate] - 1100).abs() <= 10 }
  })
}

test "there are no turns in the first second, so a restart can't go over the limit" {
  with_relay("--rate 1 --hold 0s", () => {
    open_collector()
    send(["fern 1 a"])
    expect answer("") == "fern 1 a\n"
    first_at = checkpoint().at
    kill()
    close_collector()
    open_collector()
    start([])
    send(["fern 2 b"])
    expect answer("") == "fern 2 b\n"
    expect checkpoint().at - first_at >= 1000
  })
}

test "a busy collector gets the same event again after a pause" {
  with_relay(() => {
    open_collector()
    send(["fern 1 a", "fern 2 b"])
    expect answer("") == "fern 1 a\n"
    expect answer("busy\n", limit: 950ms) == ""
    expect answer("", limit: 200ms) == "fern 1 a\n"
    expect answer("ok\n") == "fern 2 b\n"
  })
}

test "events wait out the collector's outage" {
  with_relay(() => {
    since = checkpoint()
    send(["fern 1 a", "fern 2 b"])
    wait(5m)
    open_collector()
    expect answer("", limit: 11s) == "fern 1 a\n"
    expect answer("ok\n") == "fern 2 b\n"
    expect records(since).is_empty()
  })
}

test "a collector may hang up on an idle relay" {
  with_relay(() => {
    since = checkpoint()
    open_collector()
    send(["fern 1 a"])
    expect answer("") == "fern 1 a\n" and answer("ok\n") == ""
    close_collector()
    open_collector()
    send(["fern 2 b"])
    expect answer("") == "fern 2 b\n"
    expect records(since).is_empty()
  })
}

test "a collector may hang up while an event waits for its turn" {
  with_relay("--rate 1", () => {
    since = checkpoint()
    open_collector()
    send(["fern 1 a", "fern 2 b"])
    expect answer("") == "fern 1 a\n" and answer("ok\n", limit: 300ms) == ""
    close_collector()
    open_collector()
    expect answer("") == "fern 2 b\n"
    expect records(since).is_empty()
  })
}

test "a collector that soon hangs up on an idle connection still gets every event" {
  with_relay("--rate 1 --hold 0s", () => {
    since = checkpoint()
    send(["fern 1 a", "fern 2 b", "fern 3 c"])
    var requests = List<Text>()
    for _ in 0..10 {
      open_collector()
      var request = answer("", limit: 600ms)
      while not request.is_empty() {
        requests.push(request)
        request = answer("ok\n", limit: 600ms)
      }

      close_collector()
    }

    expect requests == ["fern 1 a\n", "fern 2 b\n", "fern 3 c\n"]
    expect records(since).is_empty()
  })
}

test "the collector has 10 seconds to answer" {
  with_relay(() => {
    since = checkpoint()
    open_collector()
    send(["fern 1 a"])
    expect answer("") == "fern 1 a\n"
    wait(9800ms)
    expect records(since).is_empty()
    wait(200ms)
    expect records(since) == ["missing fern 1 unconfirmed"]
  })
}

type Trouble = silence | hang_up | nonsense

test "an event that isn't confirmed is reported missing, and isn't sent again" {
  trouble = each(Trouble.all)
  with_relay(() => {
    since = checkpoint()
    open_collector()
    send(["fern 1 a"])
    expect answer("") == "fern 1 a\n"
    match trouble {
      :silence => wait(11s)
      :hang_up => {}
      :nonsense => expect answer("what?\n") == ""
    }

    close_collector()
    open_collector()
    send(["fern 2 b"])
    expect answer("") == "fern 2 b\n"
    expect records(since) == ["missing fern 1 unconfirmed"]
  })
}

test "an event isn't sent if the collector may have missed the one that put it in order" {
  with_relay("--rate 5 --hold 0s", () => {
    since = checkpoint()
    open_collector()
    send(["fern 0 a", "fern 100 b"])
    expect answer("") == "fern 0 a\n" and answer("ok\n") == "fern 100 b\n"
    close_collector()
    open_collector()

    // The collector's last counter is 0 or 100, and only the third of these is newer than both.
    send(["fern 200 c", "fern 50 d", "fern 101 e"])
    expect answer("") == "fern 101 e\n"
    expect records(since).filter(line => not line.ends_with("gap")) == [
      "missing fern 100 unconfirmed",
      "missing fern 200 out_of_order",
      "missing fern 50 out_of_order",
    ]
  })
}

test "an idle relay stops at once" {
  with_relay(() => {
    since = checkpoint()
    send_sigterm()
    expect since.exit_codes() == [0] and checkpoint().at - since.at < 1000
  })
}

test "a shutdown forwards the events that were still held" {
  with_relay(() => {
    since = checkpoint()
    open_collector()
    wait(1s)
    send(["fern 3 c", "fern 1 a"])
    _ = tasks.all(send_sigterm, () => {
      expect answer("", limit: 500ms) == "fern 1 a\n"
      expect answer("ok\n") == "fern 3 c\n"
      expect answer("ok\n") == ""
    })

    expect records(since) == ["missing fern 2 gap"] and since.exit_codes() == [0]
  })
}

test "a shutdown reports what the collector didn't take in time" {
  is_listening = each(true, false)
  with_relay(() => {
    since = checkpoint()
    if is_listening { open_collector() }
    send(["fern 1 a", "fern 2 b"])
    send_sigterm()
    first_cause = if is_listening { "unconfirmed" } else { "shutdown" }
    expect records(since) == ["missing fern 1 {first_cause}", "missing fern 2 shutdown"]
    expect since.exit_codes() == [0] and 3000 <= checkpoint().at - since.at < 4000
  })
}

test "a failed socket ends the relay with exit code 1" {
  with_relay(() => {
    since = checkpoint()
    send(["fern 1 a"])
    Udp.receive.answer_next(:closed)  // The relay's next call comes when the hold time ends.
    wait(6s)
    expect records(since) == ["missing fern 1 shutdown"] and since.exit_codes() == [1]
  })
}

test "if the record's pipe is closed, the relay warns, goes on forwarding, and exits with 1" {
  before_start(() => {
    open_collector()
    process = start_command("{addresses} --rate 5")
    wait(1s)
    expect process.stdout() == "listening on 127.0.0.1:8090\n"
    process.close_output()
    send(["hello", "fern 1 a"])
    expect process.stderr().contains("can't write the record")
    expect answer("") == "fern 1 a\n" and answer("ok\n") == ""
    process.signal(:term)
    expect process.wait_for_exit(1s) == 1
  })
}

test "a stop cuts short neither the first second, nor the second after `busy`, nor a turn" {
  with_relay("--rate 2", () => {
    started_at = checkpoint().at
    open_collector()
    send(["fern 1 a", "fern 2 b", "fern 3 c"])
    _ = tasks.all(send_sigterm, () => {
      expect answer("") == "fern 1 a\n" and checkpoint().at - started_at > 900
      expect answer("busy\n", limit: 950ms) == "" and answer("") == "fern 1 a\n"
      expect answer("ok\n") == "fern 2 b\n" and answer("ok\n") == ""
    })
  })
}

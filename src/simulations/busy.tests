// Whose turn comes when, for generated runs of `busy`.
import fake_net
import system { FakeStdout }
import tasks
import /src/backlog { Backlog }
import /src/forgets { Forgets }
import /src/monitor { Monitor }
import /src/pace { Pace }
import /src/printer { Printer }
import ./rig { Answer, Request, SmallRate, listen, open_mesh, records, run_relay }

with fake_net, Stdout = FakeStdout.new(), Printer = printer.new(), Backlog = backlog.new()
with Monitor = monitor.new(), Forgets = forgets.new()

// For each sensor, how many times each of its events gets `busy` before it's confirmed.
type BusyCount = Int where 0 <= it <= 11
type BusyCounts = List<BusyCount> where it.size <= 4
type BusyPlan = List<BusyCounts> where it.size <= 5

// Every event is released before the first turn. Returns the requests, each with its answer.
fn play_busy(plan: BusyPlan) -> List<(Request, Answer)> {
  socket = listen()
  mesh = open_mesh()
  var exchanges = List<(Request, Answer)>()
  _ = run_relay(
    socket,
    hold: 100ms,
    (event, request_line) => {
      line = request_line else return []
      [sensor, counter, reading] = line.words().list()[..] else panic("a request has three words")
      number = counter.to_int() else panic("a counter is a number")
      tries =
        exchanges.count(((earlier, _)) => earlier.sensor == sensor and earlier.number == number)
      answer: Answer = if reading.to_int() == tries { :ok } else { :busy }
      exchanges.push((Request { sensor, number, at_ms: event.at_ms }, answer))
      answer.steps()
    },
    () => {
      for sensor, counts in plan {
        for counter, count in counts {
          expect Udp.write(mesh, "bay-{sensor} {counter} {count}") is :sent
        }
      }

      _ = tasks.sleep(10m)
    },
  )

  exchanges
}

test "whichever events get `busy`, a sensor only waits for its own second, its turn and the limit" (
  plan: BusyPlan,
  rate: SmallRate,
  is_limited: Bool,
) with Pace = pace.new(if is_limited { rate } else { 1000 }) {
  exchanges = play_busy(plan)
  requests = exchanges.map(((request, _)) => request)

  // When each sensor that still has events could be sent its next request.
  var ready_at = Map.of(requests, request => (request.sensor, 1000))
  for i, (request, answer) in exchanges {
    since = ready_at.get(request.sensor) else panic("it still has events")
    expect request.at_ms >= since

    // No other sensor had two turns while it was ready.
    meanwhile = requests[..i].filter(other => other.at_ms > since + 20).map(other => other.sensor)
    expect Set.of(meanwhile).size == meanwhile.size

    // Nor was the collector kept waiting while any was.
    free_at = if is_limited and i >= rate { requests[i - rate].at_ms + 1100 } else { 0 }
    soonest = ready_at.values().min() else panic("this one is there")
    expect request.at_ms <= max(max(soonest, free_at), requests.get(i - 1)?.at_ms else 0) + 30

    ready_at[request.sensor] = request.at_ms + if answer is :busy { 1000 } else { 0 }
    if requests[i + 1..].all(later => later.sensor != request.sensor) {
      _ = ready_at.swap_remove(request.sensor)
    }
  }

  // Each event is tried until it's confirmed, and gets one warning if that takes five `busy`s.
  warnings = Log.line.calls.map(call => "{call.args.s}")
  for sensor, counts in plan {
    tries = requests.filter(request => request.sensor == "bay-{sensor}").map(each => each.number)
    expect tries == List.filled_by(counts.size, i => List.filled(counts[i] + 1, i)).flatten()
    for counter, count in counts {
      expect warnings.count(warning => warning.contains("bay-{sensor} {counter}"))
        == if count >= 5 { 1 } else { 0 }
    }
  }

  expect records().is_empty()
}

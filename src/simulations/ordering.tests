// Copies, gaps and holds that end early, with a collector that confirms every request.
import fake_net { Faults, Network }
import system { FakeStdout }
import tasks
import /src/backlog { Backlog }
import /src/forgets { Forgets }
import /src/monitor { Monitor }
import /src/pace { Pace }
import /src/printer { Printer }
import ./rig {
  Requests, counters_reported_missing, is_in_order_without_copies, listen, numbers_sent, plants,
  records, scarce_turns, send_reading, with_prompt_collector,
}

with fake_net, Stdout = FakeStdout.new(), Printer = printer.new(), Backlog = backlog.new()
with Monitor = monitor.new(), Forgets = forgets.new(), Requests = rig.RequestLog()

// If a copy took one of the 24 turns, a real event would go without.
test "a mesh that repeats and reorders costs one turn for each event" with Pace = scarce_turns(24) {
  socket = listen()
  Network.set_faults(Faults { duplicates_per_1000: 600, max_datagram_delay_ms: 1500 })
  always(
    is_in_order_without_copies,
    () => simulate(only: [], () => with_prompt_collector(socket, () => {
      tasks.each_index(plants.size, i => {
        for number in 250..262 {
          send_reading(plants[i], number)
          _ = tasks.sleep(300ms)
        }
      })

      _ = tasks.sleep(10s)
    })),
  )

  for sensor in plants {
    expect numbers_sent(sensor) == List.filled_by(12, i => 250 + i)
  }
}

test "duplicates and stale events never ask for a turn" with Pace = pace.new(5) {
  socket = listen()
  always(
    // Every datagram from the third on is a duplicate or is stale.
    () => Udp.write.calls.get(2) is not some(third)
      or (Pace.try_take.calls.all(call => call.start_index < third.start_index)
        and Pace.time_until_free.calls.all(call => call.start_index < third.start_index)),
    () => simulate(only: [], () => with_prompt_collector(socket, () => {
      for number in [255, 257] { send_reading("fern", number) }
      _ = tasks.sleep(10s)
      tasks.each_index(8, i => { send_reading("fern", 254 + i % 4) })
      _ = tasks.sleep(10s)
    })),
  )

  expect Pace.try_take called and Udp.write.calls.size == 10
  expect numbers_sent("fern") == [255, 257] and counters_reported_missing("fern") == [0]
}

test "one lost datagram costs a fast sensor no other reading" with Pace = pace.new(1000) {
  is_new = each(false, true)
  with_prompt_collector(listen(), () => {
    send_reading("fern", 0)
    if not is_new { _ = tasks.sleep(3s) }
    for number in 2..400 {
      send_reading("fern", number)
      _ = tasks.sleep(2ms)
    }

    _ = tasks.sleep(10s)
  })

  expect numbers_sent("fern") == [0] + List.filled_by(398, i => 2 + i)
  expect records() == ["missing fern 1 gap"]
}

// Runs `traffic` once fern's counter 0 has been forwarded.
fn after_first_reading(traffic: concurrent fn()) {
  with_prompt_collector(listen(), () => {
    send_reading("fern", 0)
    _ = tasks.sleep(3s)
    traffic()
  })
}

fn send_together(numbers: [Int]) {
  for number in numbers { send_reading("fern", number) }
}

fn expect_after(time: Duration, sent: [Int], recorded: [Text]) {
  _ = tasks.sleep(time)
  expect numbers_sent("fern") == sent and records() == recorded
}

fn gap(first: Int, last: Int) -> Text {
  "missing fern {List.filled_by(last - first + 1, i => "{first + i}").join(",")} gap"
}

test "only the holds that are in a fresh reading's way end early" with Pace = pace.new(1000) {
  after_first_reading(() => {
    send_together([10, 100, 130])
    expect_after(100ms, [0, 10], [gap(1, 9)])
    _ = tasks.sleep(400ms)
    send_reading("fern", 99)
    expect_after(1450ms, [0, 10], [gap(1, 9)])
    expect_after(100ms, [0, 10, 99, 100, 130], [gap(1, 9), gap(11, 98), gap(101, 129)])
  })
}

test "a reading that's 64 past the newest held one is fresh, and is held in its turn"
    with Pace = pace.new(1000) {
  after_first_reading(() => {
    send_together([10, 100, 164])
    expect_after(100ms, [0, 10, 100], [gap(1, 9), gap(11, 99)])
    expect_after(1850ms, [0, 10, 100], [gap(1, 9), gap(11, 99)])
    expect_after(100ms, [0, 10, 100, 164], [gap(1, 9), gap(11, 99), gap(101, 163)])
  })
}

test "a reading that's 65 past the newest held one is dropped, and cuts no hold short"
    with Pace = pace.new(1000) {
  after_first_reading(() => {
    send_together([100, 165, 0])
    dropped: List<Text> = [
      "dropped fern 165 stale from 127.0.0.1",
      "dropped fern 0 duplicate from 127.0.0.1",
    ]
    expect_after(1950ms, [0], dropped)
    expect_after(100ms, [0, 100], dropped + [gap(1, 99)])
  })
}

test "127 readings may arrive backward" with Pace = pace.new(1000) {
  after_first_reading(() => {
    for number in reverse 1..=127 {
      send_reading("fern", number)
      _ = tasks.sleep(7ms)
    }

    expect_after(3s, List.filled_by(128, number => number), [])
  })
}

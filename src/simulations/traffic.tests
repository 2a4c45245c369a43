// Generated traffic, to a collector with generated answers, through a backlog that soon fills.
import fake_net
import system { FakeStdout }
import tasks
import /src/backlog { Backlog }
import /src/backlog_queues
import /src/forgets { Forgets }
import /src/monitor { Monitor }
import /src/pace { Pace }
import /src/printer { Printer }
import /src/vitals { Counts }
import ./rig { Answer, Tenths, counts_of, listen, open_mesh, records, run_relay, scarce_turns }

with fake_net, Stdout = FakeStdout.new(), Printer = printer.new(), Backlog = backlog.new()
with Monitor = monitor.new(), Forgets = forgets.new()

type Plant = fern | moss
type Nudge = Int where -2 <= it <= 3
type Leap = Int where 60 <= it <= 127

// An event's counter is that far from the one that its sensor sent last.
type Step = near(Plant, Nudge) | leap(Plant, Leap) | wait(Tenths)
type Steps = List<Step> where it.size <= 40
type Position = Int where 0 <= it < 40

// Each datagram's reading is its own, so a copy can't pass for its original.
data Datagram { sensor: Text, counter: Int, reading: Int }
data Exchange { request: Datagram, answer: Answer }

fn datagrams_for(steps: [Step]) -> List<Datagram?> {
  var counters = Plant.all.map(_ => 250), datagrams = List<Datagram?>()
  for reading, step in steps {
    (plant, offset): (Plant, Int) = match step {
      :near(plant, offset) => (plant, offset)
      :leap(plant, offset) => (plant, offset)
      :wait(_) => {
        datagrams.push(none)
        continue
      }
    }

    counters[Int(plant)] = (counters[Int(plant)] + offset).floor_mod(256)
    datagrams.push(Datagram { sensor: plant.name, counter: counters[Int(plant)], reading })
  }

  datagrams
}

// Runs the relay until it has dealt with every step. Once the answers run out, the rest are `ok`.
// Fern is forgotten just before each step whose position is in `forget_at`.
fn play(
  steps: [Step],
  datagrams: [Datagram?],
  answers: [Answer],
  forget_at: [Position] = [],
) -> List<Exchange> {
  socket = listen()
  mesh = open_mesh()
  var exchanges = List<Exchange>(), asked_at = 0
  end = run_relay(
    socket,
    (event, request_line) => {
      // After `busy_and_leave` it closes the connection if that's idle, as a collector may.
      is_idle = exchanges.last()?.answer == :busy_and_leave and event.at_ms - asked_at >= 505
      if event.kind is :timer and is_idle { return Answer.hang_up.steps() }
      line = request_line else return []
      asked_at = event.at_ms
      request = sent_as(line, datagrams) else panic("the collector only gets what a sensor sent")
      answer = answers.get(exchanges.size) else :ok
      exchanges.push(Exchange { request, answer })
      answer.steps()
    },
    () => {
      for i, step in steps {
        if forget_at.any(at => at == i) { expect forgets.ask("fern") is not none }
        if datagrams[i] is some(datagram) { expect Udp.write(mesh, datagram.line()) is :sent }
        _ = tasks.sleep(if step is :wait(tenths) { 100ms * tenths } else { 10ms })
      }

      _ = tasks.sleep(10m)
    },
  )

  expect end == :canceled

  // The collector never sees a request that crosses with such a close.
  written = Net.write.calls.filter_map(call => sent_as(call.args.bytes.trim(), datagrams))
  for i, request in written {
    if exchanges.get(i)?.request == request { continue }
    expect exchanges[i - 1].answer is :busy_and_leave
    exchanges.insert(i, Exchange { request, answer: :hang_up })
  }

  exchanges
}

fn sent_as(line: [u8], datagrams: [Datagram?]) -> Datagram? {
  copy datagrams.filter_map(sent => sent).first_where(sent => sent.line() == line)
}

fn Datagram.line(self) -> Text { "{@sensor} {@counter} {@reading}" }

// The sensor and counter of each event that the record says was dropped, or lost after it arrived.
fn events_recorded() -> List<Text> {
  records().filter_map(line => match line.words().list() {
    ["dropped" | "missing", sensor, counter, reason, ..] if reason != "gap" =>
      some("{sensor} {counter}")
    else => none
  })
}

// Takes every turn that's left, and counts them.
fn turns_left() -> Int {
  var count = 0
  while Pace.try_take() { count += 1 }
  count
}

type Answers = List<Answer> where it.size <= 20

test "any traffic is forwarded in order or recorded, and only requests take turns" (
  steps: Steps,
  answers: Answers,
)
    with Pace = scarce_turns(64),
      Backlog = backlog.new(backlog_queues.Limits { max_events: 3, max_per_sensor: 2 }) {
  datagrams = datagrams_for(steps)
  exchanges = play(steps, datagrams, answers)
  expect 64 - turns_left() == exchanges.size

  // A request that's answered `busy` is repeated, and no other is.
  for i, exchange in exchanges {
    expect exchange.answer.is_busy()
      == exchanges[i + 1..].any(later => later.request == exchange.request)
  }

  for plant in Plant.all {
    counters = exchanges
      .filter(exchange => exchange.request.sensor == plant.name and not exchange.answer.is_busy())
      .map(exchange => exchange.request.counter)
    for i in 1..counters.size {
      expect 1 <= (counters[i] - counters[i - 1]).floor_mod(256) <= 127
    }
  }

  // Each datagram is either confirmed or recorded, and never both.
  confirmed = exchanges
    .filter(exchange => exchange.answer is :ok | :slow_ok)
    .map(exchange => "{exchange.request.sensor} {exchange.request.counter}")
  sent = datagrams.filter_map(datagram => datagram.map(sent => "{sent.sensor} {sent.counter}"))
  expect (confirmed + events_recorded()).sorted() == sent.sorted()

  // The counts agree with what the collector and the record saw.
  for plant in Plant.all {
    forwarded = confirmed.count(event => event.starts_with(plant.name))
    expect counts_of(plant.name) == counts_recorded(plant.name, forwarded)
  }
}

// What a sensor's counts should be once none of its events is waiting.
fn counts_recorded(sensor: Str, forwarded: Size) -> Counts {
  var counts = Counts { forwarded }
  for line in records() {
    [kind, name, counters, reason, ..] = line.words().list()[..] else continue
    if name != sensor { continue }
    match (kind, reason) {
      ("missing", "gap") => counts.gaps += counters.split(',').count()
      ("missing", _) => counts.lost += 1
      ("dropped", "duplicate") => counts.duplicates += 1
      ("dropped", "stale") => counts.stale += 1
      else => panic("unexpected record: {line}")
    }
  }

  Counts { ..counts, accepted: forwarded + counts.lost }
}

type Positions = List<Position> where 1 <= it.size <= 10

test "whenever a sensor is forgotten, nothing vanishes and nothing from before is held against it" (
  steps: Steps,
  answers: Answers,
  positions: Positions,
) with Pace = pace.new(5) {
  if steps.is_empty() { return }
  forget_at: List<Position> = positions.map(at => at % steps.size)
  datagrams = datagrams_for(steps)
  exchanges = play(steps, datagrams, answers, forget_at).filter(each => not each.answer.is_busy())
  sent = datagrams.filter_map(datagram => datagram)
  confirmed = exchanges.filter(each => each.answer is :ok | :slow_ok).map(each => each.request)
  expect (confirmed.map(each => "{each.sensor} {each.counter}") + events_recorded()).sorted()
    == sent.map(each => "{each.sensor} {each.counter}").sorted()

  for plant in Plant.all {
    resets = if plant is :fern { copy forget_at } else { List<Position>() }
    requests = exchanges.map(each => each.request).filter(each => each.sensor == plant.name)
    own = sent.filter(each => each.sensor == plant.name)

    // Every life gets through to the collector, in its turn and in its own counter order.
    lives = requests.map(each => each.life(resets))
    expect lives.is_sorted() and own.all(each => lives.has(each.life(resets)))
    for i in 1..requests.size {
      expect lives[i] != lives[i - 1]
        or 1 <= (requests[i].counter - requests[i - 1].counter).floor_mod(256) <= 127
    }

    latest = own.filter(each => each.life(resets) == resets.size)
    counts = counts_of(plant.name)
    expect counts.accepted + counts.duplicates + counts.stale == latest.size
    expect counts.forwarded == latest.count(each => confirmed.has(each)) and counts.waiting == 0
  }
}

// It goes up each time that the datagram's sensor is forgotten.
fn Datagram.life(self, forget_at: [Position]) -> Int { forget_at.count(at => at <= @reading) }

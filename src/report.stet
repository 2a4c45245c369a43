// The requests that a status client may make, and their answers.
import addr { Addr }
import ./blame { Repeater }
import ./event { SensorName }
import ./roster { Roster }
import ./vitals { Vitals }

pub type Request = query(Query) | forget(SensorName)

// A request that changes nothing.
pub type Query = report | problems | sensor(SensorName) | bad

const unknown_sensor = "error unknown sensor\n"

// The line has no line ending.
pub fn parse(line: [u8]) -> Request {
  if line == "report" { return :query(:report) }
  if line == "problems" { return :query(:problems) }
  if name_after("sensor ", line) is some(name) { return :query(:sensor(name)) }
  if name_after("forget ", line) is some(name) { return :forget(name) }
  :query(:bad)
}

fn name_after(prefix: Str, line: [u8]) -> SensorName? {
  SensorName.of(try line.strip_prefix(prefix)?.utf8())
}

// Whether its answer has to go through every sensor.
pub fn Query.is_long(self) -> Bool { self is :report | :problems }

// `now` is when the roster's snapshot was taken.
pub fn answer(query: Query, roster: Roster, now: MonotonicTime) -> Text {
  ended(match query {
    :report => listing(roster, now, with_ok: true)
    :problems => listing(roster, now, with_ok: false)
    :sensor(name) => lookup(name, roster, now) else unknown_sensor
    :bad => "error bad request\n"
  })
}

pub fn answer_to_forget(name: SensorName, was_known: Bool) -> Text {
  ended(if was_known { "forgotten {name}\n" } else { unknown_sensor })
}

fn ended(take lines: Text) -> Text { lines + "end\n" }

fn lookup(name: SensorName, roster: Roster, now: MonotonicTime) -> Text? {
  sensor_line(name, try roster.get(name), roster, now)
}

fn listing(roster: Roster, now: MonotonicTime, with_ok: Bool) -> Text {
  var repeater_lines = List<Text>(), sensor_lines = List<Text>()
  for address, repeater in roster.repeaters.value {
    if with_ok or repeater.is_suspect() { repeater_lines.push(repeater_line(address, repeater)) }
  }

  for shard in roster.shards {
    for name, vitals in shard.value {
      if with_ok or vitals.state() is not :ok {
        sensor_lines.push(sensor_line(name, vitals, roster, now))
      }
    }
  }

  // This sorts by address or name, since the space after one is below any byte that it may have.
  repeater_lines.sort()
  sensor_lines.sort()
  (repeater_lines + sensor_lines).join("")
}

fn repeater_line(address: Addr, repeater: Repeater) -> Text {
  state = if repeater.is_suspect() { "suspect" } else { "ok" }
  "repeater {address} {state} sensors={repeater.sensors} failing={repeater.failing}\n"
}

fn sensor_line(name: SensorName, vitals: Vitals, roster: Roster, now: MonotonicTime) -> Text {
  repeater = roster.repeaters.value.get(vitals.via) else panic("every sensor's repeater is counted")
  state = vitals.state()
  counts = vitals.counts
  "sensor {name} {state.name} blame={repeater.blame_for(state).word()} via={vitals.via} "
    + "age={(now - vitals.accepted_at).seconds()} loss={vitals.recent_gaps()}/{vitals.recent.size} "
    + "accepted={counts.accepted} forwarded={counts.forwarded} waiting={counts.waiting} "
    + "lost={counts.lost} gaps={counts.gaps} duplicates={counts.duplicates} stale={counts.stale}\n"
}

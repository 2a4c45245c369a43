// The requests that a status client may make, and their answers.
import addr { Addr }
import ./blame { Repeater }
import ./event { SensorName }
import ./roster { Roster }
import ./vitals { Vitals }

pub type Request = report | problems | sensor(SensorName) | bad

// The line has no line ending.
pub fn parse(line: [u8]) -> Request {
  if line == "report" { return :report }
  if line == "problems" { return :problems }
  name = line.strip_prefix("sensor ")?.utf8() else return :bad
  :sensor(SensorName.of(name) else return :bad)
}

// Whether its answer has to go through every sensor.
pub fn Request.is_long(self) -> Bool { self is :report | :problems }

// `now` is when the roster's snapshot was taken.
pub fn answer(request: Request, roster: Roster, now: MonotonicTime) -> Text {
  var text = match request {
    :report => listing(roster, now, with_ok: true)
    :problems => listing(roster, now, with_ok: false)
    :sensor(name) => lookup(name, roster, now) else "error unknown sensor\n"
    :bad => "error bad request\n"
  }

  text.add("end\n")
  text
}

fn lookup(name: SensorName, roster: Roster, now: MonotonicTime) -> Text? {
  sensor_line(name, try roster.get(name), roster, now)
}

fn listing(roster: Roster, now: MonotonicTime, with_ok: Bool) -> Text {
  var repeater_lines = List<Text>(), sensor_lines = List<Text>()
  for address, repeater in roster.repeaters.value {
    if with_ok or repeater.is_suspect() { repeater_lines.push(repeater_line(address, repeater)) }
  }

  for shard in roster.shards {
    for name, vitals in shard.value {
      if with_ok or vitals.state() is not :ok {
        sensor_lines.push(sensor_line(name, vitals, roster, now))
      }
    }
  }

  // This sorts by address or name, since the space after one is below any byte that it may have.
  repeater_lines.sort()
  sensor_lines.sort()
  (repeater_lines + sensor_lines).join("")
}

fn repeater_line(address: Addr, repeater: Repeater) -> Text {
  state = if repeater.is_suspect() { "suspect" } else { "ok" }
  "repeater {address} {state} sensors={repeater.sensors} failing={repeater.failing}\n"
}

fn sensor_line(name: SensorName, vitals: Vitals, roster: Roster, now: MonotonicTime) -> Text {
  repeater = roster.repeaters.value.get(vitals.via) else panic("every sensor's repeater is counted")
  state = vitals.state()
  counts = vitals.counts
  "sensor {name} {state.name} blame={repeater.blame_for(state).word()} via={vitals.via} "
    + "age={(now - vitals.heard_at).seconds()} loss={vitals.recent_gaps()}/{vitals.recent.size} "
    + "accepted={counts.accepted} forwarded={counts.forwarded} waiting={counts.waiting} "
    + "lost={counts.lost} gaps={counts.gaps} duplicates={counts.duplicates} stale={counts.stale}\n"
}

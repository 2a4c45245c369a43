import ./vitals { Fact }

const start = MonotonicTime.distant_past()

fn Roster.accept(edit self, sensor: SensorName, via: Str, facts: [Fact] = []) {
  @note(sensor, :accepted(addr.parse(via) else panic("it's an address"), start))
  for fact in facts { @note(sensor, fact) }
}

// Each line's first words.
fn Roster.ask(self, request: Str, words: Size = 3) -> List<Text> {
  :query(query) = parse(request) else panic("it only asks")
  answer(query, self, start)
    .lines()
    .map(line => { line.words().list().first_items(words).join(" ") })
}

test "each of a sensor's numbers has its own place in the line" {
  var roster = Roster()
  for _ in 0..194 { roster.accept("fern", "10.0.0.2") }
  facts: List<(Fact, Int)> = [
    (:released(1), 2),
    (:released(0), 100),
    (:released(3), 2),
    (:forwarded, 190),
    (:lost, 1),
    (:dropped(:duplicate, start), 21),
    (:dropped(:stale, start), 2),
  ]

  for (fact, count) in facts {
    for _ in 0..count { roster.note("fern", fact) }
  }

  for i in 0..9 {
    roster.accept("bay-{i}", "10.0.0.2", if i == 0 { [] } else { [:fell_silent] })
  }

  line = "sensor fern lossy blame=repeater via=10.0.0.2 age=3 loss=6/100 accepted=194 "
    + "forwarded=190 waiting=3 lost=1 gaps=8 duplicates=21 stale=2"
  expect answer(:sensor("fern"), roster, start + 3999ms) == "{line}\nend\n"
  report = answer(:report, roster, start + 3s)
  expect report.starts_with("repeater 10.0.0.2 suspect sensors=10 failing=9\n")
  expect report.ends_with("\n{line}\nend\n")
}

test "repeaters and then sensors are in the byte order of what's printed" {
  var roster = Roster()
  roster.accept("fern-2", "10.0.0.2")
  roster.accept("fern", "fe80::1")
  roster.accept("fern-10", "10.0.0.10")
  roster.accept("Moss", "10.0.0.1")
  expect roster.ask("report", words: 2) == [
    "repeater 10.0.0.1",
    "repeater 10.0.0.10",
    "repeater 10.0.0.2",
    "repeater fe80::1",
    "sensor Moss",
    "sensor fern",
    "sensor fern-10",
    "sensor fern-2",
    "end",
  ]
}

test "an address stops being a repeater when its last sensor moves" {
  var roster = Roster()
  roster.accept("fern", "10.0.0.1")
  roster.accept("fern", "10.0.0.2")
  expect roster.ask("report") == ["repeater 10.0.0.2 ok", "sensor fern ok", "end"]
}

test "anything but the four requests is bad" {
  request = each("", "hello", "Report", "report ", " problems", "sensor", "sensor ", "sensor a b")
  expect Roster().ask(request) == ["error bad request", "end"]
}

test "`forget` takes one valid name" {
  expect parse("forget fern") == :forget("fern")
  rest = each("", " ", "fern", "  fern", " fern ", " fern moss", " fern!", " {"x".repeat(64)}")
  expect parse("forget{rest}") == :query(:bad)
}

expect parse(concat(["sensor ", [u8(0xff)]])) == :query(:bad)
expect Roster().ask("sensor moss") == ["error unknown sensor", "end"]
expect Roster().ask("report") == ["end"] and Roster().ask("problems") == ["end"]

type Few = Int where 0 <= it <= 2
type Trouble = healthy | gappy | silent | stuck

test "problems and lookups give the report's own lines" (sensors: List<(Few, Trouble)>) {
  var roster = Roster()
  for i, (via, trouble) in sensors.first_items(12) {
    facts: List<Fact> = match trouble {
      :healthy => []
      :gappy => [:released(5)]
      :silent => [:fell_silent]
      :stuck => [:fell_silent, :dropped(:stale, start)]
    }

    roster.accept("bay-{i}", "10.0.0.{via}", facts)
  }

  report = roster.ask("report", words: 99)
  expect roster.ask("problems", words: 99) == report.filter(line => line.words().get(2) != "ok")
  for line in report {
    if line.words().list() is ["sensor", name, ..] {
      expect roster.ask("sensor {name}", words: 99) == [line, "end"]
    }
  }
}

// One reading from a sensor. On the wire it's a line of text: `SENSOR COUNTER READING`.

const max_name_size = 63
const max_reading_size = 512

const name_bytes =
  ascii_set_where(b => b is 'a'..='z' | 'A'..='Z' | '0'..='9' | '-' | '_' | '.' | ':')

pub type SensorName = Text
  where 1 <= it.size <= max_name_size and it.bytes.all(b => name_bytes.has(b))

// It has no control characters, so it can't pass for a second request to the collector.
pub type Reading = Text
  where 1 <= it.size <= max_reading_size and it.bytes.all(b => b >= ' ' and b != 0x7f)

pub data Event { sensor: SensorName, counter: u8, reading: Reading }

// The datagram may end with a line ending.
pub fn parse(datagram: [u8]) -> Event? {
  line = (try datagram.utf8()).trim_suffix("\n").trim_suffix("\r")
  (sensor, rest) = line.cut(' ')
  (counter, reading) = (try rest).cut(' ')
  Event {
    sensor: try SensorName.of(sensor),
    counter: try u8.of(try counter.parse_digits(10)),
    reading: try Reading.of(try reading),
  }
}

pub fn Event.line(self) -> Text { "{@sensor} {@counter} {@reading}" }

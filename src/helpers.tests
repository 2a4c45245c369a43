// Helpers that the tests of several modules share.
import time

// The time that's this long after a fixed start.
pub fn at(offset: Duration) -> MonotonicTime { MonotonicTime.distant_past() + offset }

// Something that was sent, read or recorded, and when.
pub data Happening { at: Moment, text: Text }

// The record's lines. A sender's address is kept, but not its port, which differs from run to run.
pub fn read_record(output: Str) -> List<Happening> {
  output.lines().map(line => {
    (stamp, some(text)) = line.cut(' ') else panic("a line has several words")
    Happening {
      at: time.parse(stamp) else panic("a line begins with its time"),
      text: if text.contains(" from ") { text.cut_last(':').0 } else { text },
    }
  })
}

pub fn texts(happenings: [Happening]) -> List<Text> { happenings.map(happening => happening.text) }

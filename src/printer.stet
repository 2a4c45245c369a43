// Writes the record from a task of its own, so that a slow reader holds up nothing else.
import io
import tasks
import ./spool { Line, Spool }

const changed = tasks.Notify.new()

pub shared port Printer = Channel { push, pop_batch, is_full, lift_limit, close, is_ready }

pub type Channel { spool: Spool, is_closed: Bool = false }

pub fn new(take spool: Spool = Spool()) -> Channel { Channel { spool } }

pub fn Channel.push(edit self, at: Moment, text: Str) {
  claim Spool.push.calls.size == 1 and Spool.push(at: at, text: text) called

  changed.wake_all()
  @spool.push(at, text)
}

pub fn Channel.pop_batch(edit self) -> List<Line> {
  claim Spool.pop_batch.calls.size == 1 and Spool.pop_batch returned result

  @spool.pop_batch()
}

pub fn Channel.is_full(self) -> Bool { @spool.is_full() }

pub fn Channel.lift_limit(edit self) {
  claim Spool.lift_limit called

  @spool.lift_limit()
}

// Says that no more lines will come.
pub fn Channel.close(edit self) {
  claim identical(@spool, old @spool)

  @is_closed = true
  changed.wake_all()
}

pub fn Channel.is_ready(self) -> Bool { not @spool.is_empty() or @is_closed }

// Runs until the printer is closed and every line has been taken, however long the reader needs.
// Returns false if a write failed.
pub fn run() -> Bool {
  var has_failed = false
  loop {
    _ = changed.wait_until(forever, () => Printer.is_ready())
    batch = Printer.pop_batch()
    if batch.is_empty() { break }
    io.write_stdout(batch.map(line => line.text()).join("")) catch e {
      if not has_failed { Log.line("can't write the record: {e}") }
      has_failed = true
    }
  }

  not has_failed
}

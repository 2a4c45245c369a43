// Writes the record from a task of its own, so that a slow reader holds up nothing else.
import io
import tasks
import ./spool { Line, Spool }

const left_out_between_yields = 1000  // about a millisecond of a burst

const changed = tasks.Notify.new()

pub shared port Printer = SharedSpool { push, pop_batch, needs_yield, lift_limit, close, is_ready }

pub type SharedSpool { spool: Spool, is_closed: Bool = false }

pub fn new(take spool: Spool = Spool()) -> SharedSpool { SharedSpool { spool } }

pub fn SharedSpool.push(edit self, at: Moment, text: Str) {
  claim Spool.push.calls.size == 1 and Spool.push(at: at, text: text) called

  changed.wake_all()
  @spool.push(at, text)
}

pub fn SharedSpool.pop_batch(edit self) -> List<Line> {
  claim Spool.pop_batch.calls.size == 1 and Spool.pop_batch returned result

  @spool.pop_batch()
}

// Whether a task should yield before it adds a line, so that the printer can make room. If the
// spool is still full after that, the reader is behind. Then a yield for every further line would
// only hold up the task that makes them, since it lets the status clients run too.
pub fn SharedSpool.needs_yield(self) -> Bool {
  @spool.is_full() and @spool.left_out_at_end() % left_out_between_yields == 0
}

pub fn SharedSpool.lift_limit(edit self) {
  claim Spool.lift_limit called

  @spool.lift_limit()
}

// Says that no more lines will come.
pub fn SharedSpool.close(edit self) {
  claim identical(@spool, old @spool)

  @is_closed = true
  changed.wake_all()
}

pub fn SharedSpool.is_ready(self) -> Bool { not @spool.is_empty() or @is_closed }

// Runs until the printer is closed and every line has been taken, however long the reader needs.
// Returns false if a write failed.
pub fn run() -> Bool {
  // Each batch that leaves the spool is written once, in order, until there are none.
  claim before Output.write(_, batch) {
    last Printer.pop_batch returned taken
      and taken == batch
      and Output.write.calls.size + 1 == Printer.pop_batch.calls.size
  }

  claim Output.write.calls.size == Printer.pop_batch.calls.size
  claim last Printer.pop_batch returned batch and batch.is_empty()
  claim result == not io.write_stdout failed _

  var output = Output {}, was_written = true
  loop {
    _ = changed.wait_until(forever, () => Printer.is_ready())
    batch = Printer.pop_batch()
    output.write(batch)  // The empty one at the end is a last chance to say what was lost.
    if output.lost is not none { was_written = false }
    if batch.is_empty() { return was_written }
  }
}

type Output {
  lost: Line? = none,  // stands for the lines of every write since the last that succeeded
  may_be_torn: Bool = false,
}

fn Output.write(edit self, batch: [Line]) {
  spec owed = ((old @lost)?.count() else 0) + spool.count_of(batch)

  // The lines are written or else added to the count, which the next write begins with.
  claim io.write_stdout.calls.size == if batch.is_empty() and old @lost is none { 0 } else { 1 }
  claim if io.write_stdout failed _ { @lost?.count() == owed } else { @lost is none }

  lines = if @lost is some(lost) { [lost] + batch } else { copy batch }
  if lines.is_empty() { return }
  text = lines.map(line => line.text()).join("")
  io.write_stdout(if @may_be_torn { "\n{text}" } else { text }) catch e {
    if @lost is none { Log.line("can't write the record: {e}") }
    @lost = spool.left_out(lines)

    // A disk can fill up in the middle of a line, but a pipe takes all of a batch or none.
    @may_be_torn = e.reason is not :closed
    return
  }

  self = Output {}
}

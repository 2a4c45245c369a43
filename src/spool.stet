// The record's lines that are waiting for its reader. Those that there's no room for are counted.

// A batch ends with the line that takes it past this. It's then still under the 4,096 bytes that a
// pipe takes whole, so a log line in the same pipe can't land in the middle of one of its lines.
const batch_size = 3000

pub type Line = whole(at: Moment, text: Text) | unrecorded(since: Moment, count: Size)

pub fn Line.text(self) -> Text {
  match self {
    :whole(_, text) => "{text}\n"
    :unrecorded(since, count) => "{since} unrecorded {count}\n"
  }
}

// How many of the record's lines this one stands for.
pub fn Line.count(self) -> Size {
  if self is :unrecorded(_, count) { count } else { 1 }
}

pub spec fn count_of(lines: [Line]) -> Int { lines.sum(line => line.count()) }

// The line that stands for all of these, if there are any.
pub fn left_out(lines: [Line]) -> Line? {
  claim if lines.is_empty() {
    result is none
  } else {
    result is some(:unrecorded(_, count)) and count == count_of(lines)
  }

  (:whole(since, _) | :unrecorded(since, _)) = try lines.first()
  var count: Size = 0
  for line in lines {
    count = Size.of(count + line.count()) else panic("no count of lines is that large")
  }

  :unrecorded(since, count)
}

pub type Spool { max_lines: Size?, lines: Deque<Line> = Deque() }
  // Only the count of what was left out can go past the limit.
  claim if @max_lines is some(limit) {
    @lines.size <= limit or (@lines.size == limit + 1 and @lines[limit] is :unrecorded(_, _))
  }

pub fn Spool.new(max_lines: Size = 100_000) -> Spool { Spool { max_lines } }

pub spec fn Spool.waiting(self) -> [Line] { @lines.into_list() }

pub fn Spool.is_empty(self) -> Bool { @lines.is_empty() }

pub fn Spool.is_full(self) -> Bool {
  claim result == (@max_lines is some(limit) and @waiting().size >= limit)

  @max_lines is some(limit) and @lines.size >= limit
}

// How many lines have been left out since the last that wasn't.
pub fn Spool.left_out_at_end(self) -> Size {
  if @lines.last() is some(:unrecorded(_, count)) { count } else { 0 }
}

// No line is left out after this.
pub fn Spool.lift_limit(edit self) {
  claim @max_lines is none and @waiting() == (old self).waiting()

  @max_lines = none
}

pub fn Spool.push(edit self, at: Moment, text: Str) {
  spec before = (old self).waiting()

  // The line goes last if there's room, and otherwise it's counted in that place.
  claim @waiting()
    == if not (old self).is_full() {
      before + [:whole(at, text)]
    } else if before.last() is some(:unrecorded(since, count)) {
      before[..before.size - 1] + [:unrecorded(since, count + 1)]
    } else {
      before + [:unrecorded(at, 1)]
    }

  // No line vanishes, and none is counted twice.
  claim count_of(@waiting()) == count_of(before) + 1
  claim @max_lines == old @max_lines

  if not @is_full() {
    @lines.push_back(:whole(at, text))
  } else if edit @lines.last() is some(:unrecorded(_, count)) {
    count += 1
  } else {
    @lines.push_back(:unrecorded(at, 1))
  }
}

// Takes the oldest lines, as many as suit one write.
pub fn Spool.pop_batch(edit self) -> List<Line> {
  claim result + @waiting() == (old self).waiting()
  claim result.is_empty() == (old self).waiting().is_empty()
  claim @max_lines == old @max_lines

  var batch = List<Line>(), size = 0
  while size <= batch_size and @lines.pop_front() is some(line) {
    size += line.text().size
    batch.push(line)
  }

  batch
}

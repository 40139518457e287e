// When the player plays and rests, reading the part straight through.
import ./music { Beats, Line, Measure, Repeat }

// A time from the start of the part, or a length of time.
pub type Micros = i128

// Everything in a line from its first note to its last. A rest in the middle isn't known.
pub data Passage { start: Micros, end: Micros }

pub type Timeline {
  // One for each line, and then the end of the part.
  pub readonly line_starts: List<Micros>,
  pub readonly passages: List<Passage>,
  // Where each repeat leaves from, and where it lands.
  departures: List<Micros>,
  landings: List<Micros>,
}
  claim @line_starts.size > 0
  claim is_in_order(@passages)

spec fn is_in_order(passages: [Passage]) -> Bool {
  every i in 0..passages.size {
    passages[i].start <= passages[i].end
      and every j in 0..i { passages[j].end <= passages[i].start }
  }
}

// Returns how long some beats last at a line's tempo.
pub fn duration(line: Line, beats: Beats) -> Micros { Micros(beats.units) * 600_000 / line.tempo }

fn passage(line: Line, start: Micros) -> Passage {
  Passage {
    start: start + duration(line, line.opening_rest),
    end: start + duration(line, line.length()) - duration(line, line.closing_rest),
  }
}

pub fn Timeline.new(lines: [Line], repeats: [Repeat] = []) -> Timeline {
  claim result.line_starts.size == lines.size + 1

  // No line's notes are left out.
  claim every i in 0..lines.size {
    lines[i].is_silent() or result.passages.has(passage(lines[i], result.line_starts[i]))
  }

  var line_starts: List<Micros> = [0], passages = List<Passage>()
  for index, line in lines {
    invariant line_starts.size == index + 1 and is_in_order(passages)
    invariant every earlier in passages { earlier.end <= line_starts[index] }
    invariant every i in 0..index {
      lines[i].is_silent() or passages.has(passage(lines[i], line_starts[i]))
    }

    start = line_starts[index]
    if not line.is_silent() { passages.push(passage(line, start)) }
    line_starts.push(start + duration(line, line.length()))
  }

  departures = repeats.map(repeat => bar_line(lines, line_starts, repeat.from, :end))
  landings = repeats.map(repeat => bar_line(lines, line_starts, repeat.to, :start))
  Timeline { line_starts, passages, departures, landings }
}

type Edge = start | end

// Returns when a measure starts or ends.
fn bar_line(lines: [Line], line_starts: [Micros], measure: Measure, edge: Edge) -> Micros {
  index = music.line_of(lines, measure)
  (first, _) = music.measure_numbers(lines, index)
  passed = measure - first + if edge is :end { 1 } else { 0 }
  line_starts[index] + duration(lines[index], Beats(passed * lines[index].beats_per_measure))
}

// The player has nothing to play between these two times.
spec fn Timeline.is_rest(self, from: Micros, to: Micros) -> Bool {
  from == to or (from < to and every notes in @passages { notes.end <= from or to <= notes.start })
}

// Returns when the rest that leads up to this time began.
fn Timeline.rest_start(self, time: Micros) -> Micros {
  require time >= 0

  claim @is_rest(result, time)

  begun = @passages.partition_point(notes => notes.start < time)
  if begun == 0 { 0 } else { min(@passages[begun - 1].end, time) }
}

// Returns when the rest that follows this time ends.
fn Timeline.rest_end(self, time: Micros) -> Micros {
  claim @is_rest(time, result)

  over = @passages.partition_point(notes => notes.end <= time)
  if over == @passages.size {
    max(@line_starts[@line_starts.size - 1], time)
  } else {
    max(@passages[over].start, time)
  }
}

// Returns the rest that the player is sure of before this time. It counts from a repeat's landing,
// since a player who arrives there hasn't had the rest that's printed before it.
fn Timeline.rest_before(self, time: Micros) -> Micros {
  claim @is_rest(time - result, time)

  var start = @rest_start(time)
  for landing in @landings {
    if start < landing < time { start = landing }
  }

  time - start
}

// Returns the rest that the player is sure of after this time, which is only up to a repeat sign.
fn Timeline.rest_after(self, time: Micros) -> Micros {
  claim @is_rest(time, time + result)

  var end = @rest_end(time)
  for departure in @departures {
    if time < departure < end { end = departure }
  }

  end - time
}

// Returns the length of the unbroken rest around the start of a line.
pub fn Timeline.rest_at_line(self, index: Size) -> Micros {
  require index < @line_starts.size

  @rest_before(@line_starts[index]) + @rest_after(@line_starts[index])
}

// Returns the rest before the repeat at this index is taken, and after it lands.
pub fn Timeline.rests_at_repeat(self, index: Size) -> (Micros, Micros) {
  (@rest_before(@departures[index]), @rest_after(@landings[index]))
}

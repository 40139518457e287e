// When the player plays and rests, reading the part straight through. A place is counted in beats
// from the start of the part, so where a rest begins and ends doesn't depend on the tempo.
part specs/timeline, proofs/timeline

import ./book { Seconds }
import ./counting { after_measures, is_played, line_start }
import ./metronome { Metronome, Ticks }
import ./movement { Movement }
import ./music { Beats, Line, Measure, Repeat }

// Everything in a line from its first note to its last. A rest in the middle isn't known.
pub data Passage { start: Beats, end: Beats }

// The silence before a movement takes no beats, so it's all at one place.
data PlacedPause { place: Beats, length: Seconds }

pub type Timeline {
  pub readonly lines: ProofOnly<List<Line>>,
  pub readonly repeats: ProofOnly<List<Repeat>>,
  pub readonly movements: ProofOnly<List<Movement>>,
  // One for each line, and then the end of the part.
  pub readonly line_starts: List<Beats>,
  pub readonly passages: List<Passage>,
  // Where each repeat leaves from, and where it lands.
  departures: List<Beats>,
  landings: List<Beats>,
  pauses: List<PlacedPause>,
  pub readonly metronome: Metronome,
}
  claim @metronome.lines == @lines
  claim @line_starts.size == @lines.size + 1
  claim every i, start in @line_starts { start.units == line_start(@lines, i) }
  claim is_in_order(@passages)
  claim every notes in @passages {
    notes.start >= 0 and notes.end.units <= line_start(@lines, @lines.size)
  }
  claim are_notes_of(@lines, @lines.size, @passages)
  claim @departures.size == @repeats.size
    and @landings.size == @repeats.size
    and every i, repeat in @repeats {
      @departures[i].units == after_measures(@lines, repeat.from)
        and @landings[i].units == after_measures(@lines, repeat.to - 1)
    }
  claim @pauses.size == @movements.size and every i, marked in @movements {
    @pauses[i].place.units == line_start(@lines, marked.first_line)
      and @pauses[i].length == marked.pause
  }

fn passage(line: Line, start: Beats) -> Passage {
  Passage { start: start + line.opening_rest, end: start + line.length() - line.closing_rest }
}

pub fn Timeline.new(lines: [Line], repeats: [Repeat] = [], movements: [Movement] = []) -> Timeline {
  claim result.lines == lines and result.repeats == repeats and result.movements == movements

  var line_starts: List<Beats> = [0], passages = List<Passage>()
  for index, line in lines {
    invariant every i, earlier in line_starts { earlier.units == line_start(lines, i) }
    invariant are_notes_of(lines, index, passages)

    start = line_starts[index]
    if not line.is_silent() { passages.push(passage(line, start)) }
    line_starts.push(start + line.length())
  }

  departures = repeats.map(repeat => bar_line(lines, line_starts, repeat.from, :end))
  landings = repeats.map(repeat => bar_line(lines, line_starts, repeat.to, :start))
  pauses = movements.map(marked => PlacedPause {
    place: line_starts[marked.first_line],
    length: marked.pause,
  })

  Timeline {
    lines: proof_only(lines),
    repeats: proof_only(repeats),
    movements: proof_only(movements),
    line_starts,
    passages,
    departures,
    landings,
    pauses,
    metronome: Metronome.new(lines),
  }
}

type Edge = start | end

// Returns where a measure starts or ends.
fn bar_line(lines: [Line], line_starts: [Beats], measure: Measure, edge: Edge) -> Beats {
  proved require every i, start in line_starts { start.units == line_start(lines, i) }

  claim result.units == after_measures(lines, if edge is :end { measure } else { measure - 1 })

  index = music.line_of(lines, measure)
  (first, _) = music.measure_numbers(lines, index)
  passed = measure - first + if edge is :end { 1 } else { 0 }
  proof counting.bar_line_within_line(lines, index, passed)
  line_starts[index] + Beats(passed * lines[index].beats_per_measure)
}

// Returns where the rest that leads up to this place began.
fn Timeline.rest_start(self, place: Beats) -> Beats {
  require place >= 0

  claim result <= place
  claim every step in result.units..place.units { not is_played(@lines, step) }

  begun = @passages.partition_point(notes => notes.start < place)
  if begun == 0 { 0 } else { min(@passages[begun - 1].end, place) }
}

// Returns where the rest that follows this place ends.
fn Timeline.rest_end(self, place: Beats) -> Beats {
  claim place <= result
  claim every step in place.units..result.units { not is_played(@lines, step) }

  over = @passages.partition_point(notes => notes.end <= place)
  if over == @passages.size {
    max(@line_starts[@line_starts.size - 1], place)
  } else {
    max(@passages[over].start, place)
  }
}

// Returns the rest that the player is sure of before this place. It counts from a repeat's landing,
// since a player who arrives there hasn't had the rest that's printed before it.
fn Timeline.rest_before(self, place: Beats) -> Beats {
  claim place.units - result.units == counting.rest_start(@lines, @repeats, place.units)

  var start = @rest_start(place)
  for landing in @landings {
    if start < landing < place { start = landing }
  }

  proof counting.counts_back_to(@lines, @repeats, place.units, start.units)
  place - start
}

// Returns the rest that the player is sure of after this place, which is only up to a repeat sign.
fn Timeline.rest_after(self, place: Beats) -> Beats {
  proved require place.units <= line_start(@lines, @lines.size)

  claim place.units + result.units == counting.rest_end(@lines, @repeats, place.units)

  var end = @rest_end(place)
  for departure in @departures {
    if place < departure < end { end = departure }
  }

  // Where a passage begins, counting finds a note.
  proof @passages_are_played(end.units)
  proof counting.counts_on_to(@lines, @repeats, place.units, end.units)
  end - place
}

// Adds up the pauses in the rest around the start of a line, which runs from `start` to `end`. A
// landing comes after a pause at the same place, and a repeat's sign comes before it.
fn Timeline.pauses_at_line(self, index: Size, start: Beats, end: Beats) -> Seconds {
  require index < @line_starts.size
  proved require start.units == counting.rest_start(@lines, @repeats, line_start(@lines, index))
  proved require end.units == counting.rest_end(@lines, @repeats, line_start(@lines, index))

  claim result.units == counting.pauses_at_break(@lines, @repeats, @movements, index)

  place = @line_starts[index]
  var total = Seconds(0)
  for at, pause in @pauses {
    invariant total.units == counting.pauses_at_break(@lines, @repeats, @movements[..at], index)

    if pause.place < start or pause.place > end { continue }
    if start == pause.place and start < place and @landings.has(start) { continue }
    if end == pause.place and end > place and @departures.has(end) { continue }
    total += pause.length
  }

  total
}

// Returns the length of the unbroken rest around the start of a line, with any pauses in it.
pub fn Timeline.rest_at_line(self, index: Size) -> Seconds {
  require index < @line_starts.size

  claim result.units
    == counting.tenths_at_break(@lines, @repeats, index)
      + counting.pauses_at_break(@lines, @repeats, @movements, index)

  proof counting.break_at_any_rate(@lines, @repeats, @metronome.rate(), index)
  place = @line_starts[index]
  (start, end) = (place - @rest_before(place), place + @rest_after(place))
  @metronome.seconds(@metronome.between(start, end)) + @pauses_at_line(index, start, end)
}

// Returns the last line that starts before this place, or else the first line.
fn Timeline.line_before(self, place: Beats) -> Size {
  claim counting.is_line_before(@lines, result, place.units)

  @line_starts[1..@line_starts.size - 1].partition_point(start => start < place)
}

// Returns the last line that starts at this place or before it.
fn Timeline.line_at(self, place: Beats) -> Size {
  claim counting.is_line_before(@lines, result, place.units + 1)

  @line_starts[1..@line_starts.size - 1].partition_point(start => start <= place)
}

// The rest on one side of a repeat. `far_line` is the furthest line that it touches, which is the
// one beyond a break if it just reaches that break.
pub data SignRest { time: Ticks, far_line: Size }

// Returns the rest before the repeat at this index is taken, and after it lands.
pub fn Timeline.rests_at_repeat(self, index: Size) -> (SignRest, SignRest) {
  proved require index < @repeats.size

  spec repeat = @repeats[index]
  claim result.0.time.value() == counting.ticks_before(
    @lines,
    @repeats,
    @metronome.rate(),
    after_measures(@lines, repeat.from),
  )
  claim result.1.time.value() == counting.ticks_after(
    @lines,
    @repeats,
    @metronome.rate(),
    after_measures(@lines, repeat.to - 1),
  )
  claim counting.is_line_before(
    @lines,
    result.0.far_line,
    counting.rest_start(@lines, @repeats, after_measures(@lines, repeat.from)),
  )
  claim counting.is_line_before(
    @lines,
    result.1.far_line,
    counting.rest_end(@lines, @repeats, after_measures(@lines, repeat.to - 1)) + 1,
  )

  (departure, landing) = (@departures[index], @landings[index])
  (start, end) = (departure - @rest_before(departure), landing + @rest_after(landing))
  (
    SignRest { time: @metronome.between(start, departure), far_line: @line_before(start) },
    SignRest { time: @metronome.between(landing, end), far_line: @line_at(end) },
  )
}

// Works out how long beats last. Nothing is rounded until the seconds are asked for, since even a
// tiny error can move a rest to the other side of a tenth.
import big { Integer }
import ./book { Seconds }
import ./counting { line_start, ticks_until }
import ./music { Beats, Line, Tempo }

// A length of time. A part's tick is so short that a hundredth of a beat lasts a whole number of
// them at each of its tempos. With many tempos, that number outgrows any fixed size.
pub type Ticks = Integer

// Where a line starts, in beats and in time.
data Mark { beat: Beats, time: Ticks, tempo: Tempo }

pub type Metronome {
  pub readonly lines: ProofOnly<List<Line>>,
  ticks_per_tenth: Ticks,
  marks: List<Mark>,
}
  claim counting.is_exact_rate(@lines, @ticks_per_tenth.value())
  claim @marks.size == @lines.size and are_marks_of(@lines, @ticks_per_tenth.value(), @marks)

spec fn are_marks_of(lines: [Line], rate: Int, marks: [Mark]) -> Bool {
  marks.size <= lines.size and every i, mark in marks {
    mark.beat.units == line_start(lines, i)
      and mark.time.value() == ticks_until(lines, rate, line_start(lines, i))
      and mark.tempo == lines[i].tempo
  }
}

pub spec fn Metronome.rate(self) -> Int { @ticks_per_tenth.value() }

spec fn Metronome.has_place(self, place: Beats) -> Bool {
  0 <= place.units <= line_start(@lines, @lines.size)
}

pub fn Metronome.new(lines: [Line]) -> Metronome {
  claim result.lines == lines

  ticks_per_tenth = common_multiple(lines.map(line => line.tempo))
  spec rate = ticks_per_tenth.value()
  proof counting.time_starts_at_zero(lines, rate)

  var marks = List<Mark>(), beat = Beats(0), time = Integer.from_int(0)
  for index, line in lines {
    invariant marks.size == index and are_marks_of(lines, rate, marks)
    invariant beat.units == line_start(lines, index)
    invariant time.value() == ticks_until(lines, rate, beat.units)

    proof counting.time_within_line(lines, rate, index, counting.steps_in(line))

    marks.push(Mark { beat, time, tempo: line.tempo })
    beat += line.length()
    time = time.add(ticks_in(line.length(), line.tempo, ticks_per_tenth))
  }

  Metronome { lines: proof_only(lines), ticks_per_tenth, marks }
}

// Returns the least number that all of these tempos divide.
fn common_multiple(tempos: [Tempo]) -> Integer {
  claim result.value() > 0 and every tempo in tempos { result.value() % tempo == 0 }

  distinct = Set.of(tempos).keys()
  var multiple = Integer.from_int(1)
  for index, tempo in distinct {
    invariant multiple.value() > 0
    invariant every i in 0..index { multiple.value() % distinct[i] == 0 }

    factor = missing_factor(multiple, tempo)
    prove every i in 0..index { multiple.value() * factor % distinct[i] == 0 }

    multiple = multiple.mul_int(factor)
  }

  multiple
}

// Returns what a number has to be multiplied by for this tempo to divide it.
fn missing_factor(number: Integer, tempo: Tempo) -> Int {
  claim result > 0
  claim if number.value() > 0 { number.value() * result % tempo == 0 }

  division = divide(number, Integer.from_int(tempo))
  remainder = division.remainder.to_int() else panic("it's less than the tempo")
  shared = remainder.gcd(tempo)
  tempo / shared
}

fn divide(dividend: Integer, divisor: Integer) -> big.Division {
  dividend.div_rem_floor(divisor) else panic("tempos and their multiples aren't 0")
}

// A hundredth of a beat lasts 6 / tempo tenths of a second.
fn ticks_in(beats: Beats, tempo: Tempo, ticks_per_tenth: Ticks) -> Ticks {
  claim if ticks_per_tenth.value() > 0 {
    result.value() == beats.units * 6 * (ticks_per_tenth.value() / tempo)
  }

  divide(ticks_per_tenth, Integer.from_int(tempo)).quotient.mul_int(6 * beats.units)
}

// Returns how long some beats last at one of the part's tempos.
pub fn Metronome.duration(self, beats: Beats, tempo: Tempo) -> Ticks {
  ticks_in(beats, tempo, @ticks_per_tenth)
}

// Returns the time from one place to another. Both are counted in beats from the start of the part.
pub fn Metronome.between(self, from: Beats, to: Beats) -> Ticks {
  claim if @has_place(from) and @has_place(to) {
    result.value()
      == ticks_until(@lines, @rate(), to.units) - ticks_until(@lines, @rate(), from.units)
  }

  @time_at(to).sub(@time_at(from))
}

fn Metronome.time_at(self, beat: Beats) -> Ticks {
  claim if @has_place(beat) { result.value() == ticks_until(@lines, @rate(), beat.units) }

  begun = @marks.partition_point(mark => mark.beat <= beat)
  mark = @marks[..begun].last() else return Integer.from_int(0)
  proof if @has_place(beat) {
    counting.time_within_line(@lines, @rate(), begun - 1, beat.units - mark.beat.units)
  }

  mark.time.add(@duration(beat - mark.beat, mark.tempo))
}

// Rounds down to a tenth, so that a turn never looks safer than it is.
pub fn Metronome.seconds(self, time: Ticks) -> Seconds {
  claim result.units == time.value().floor_div(@rate())

  Seconds.units(
    divide(time, @ticks_per_tenth).quotient.to_int() else panic("no part lasts that long")
  )
}

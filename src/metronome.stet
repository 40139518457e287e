// Works out how long beats last. Nothing is rounded until the seconds are asked for, since even a
// tiny error can move a rest to the other side of a tenth.
import big { Integer }
import ./book { Seconds }
import ./music { Beats, Line, Tempo }

// A length of time. A part's tick is so short that a hundredth of a beat lasts a whole number of
// them at each of its tempos. With many tempos, that number outgrows any fixed size.
pub type Ticks = Integer

// Where a line starts, in beats and in time.
data Mark { beat: Beats, time: Ticks, tempo: Tempo }

pub type Metronome { ticks_per_tenth: Ticks, marks: List<Mark> = [] }

pub fn Metronome.new(lines: [Line]) -> Metronome {
  var metronome = Metronome { ticks_per_tenth: common_multiple(lines.map(line => line.tempo)) }
  var beat = Beats(0), time = Integer.from_int(0)
  for line in lines {
    metronome.marks.push(Mark { beat, time, tempo: line.tempo })
    beat += line.length()
    time = time.add(metronome.duration(line.length(), line.tempo))
  }

  metronome
}

// Returns the least number that all of these tempos divide.
fn common_multiple(tempos: [Tempo]) -> Integer {
  var multiple = Integer.from_int(1)
  for tempo in Set.of(tempos) {
    shared = multiple.magnitude.gcd(big.Nat.from_u64(u64(tempo))).to_integer()
    multiple = quotient(multiple.mul_int(tempo), shared)
  }

  multiple
}

fn quotient(dividend: Integer, divisor: Integer) -> Integer {
  (dividend.div_rem_floor(divisor) else panic("tempos and their multiples aren't 0")).quotient
}

// Returns how long some beats last at one of the part's tempos.
pub fn Metronome.duration(self, beats: Beats, tempo: Tempo) -> Ticks {
  // A hundredth of a beat lasts 6 / tempo tenths of a second.
  quotient(@ticks_per_tenth, Integer.from_int(tempo)).mul_int(6 * beats.units)
}

// Returns the time from one place to another. Both are counted in beats from the start of the part.
pub fn Metronome.between(self, from: Beats, to: Beats) -> Ticks { @time_at(to).sub(@time_at(from)) }

fn Metronome.time_at(self, beat: Beats) -> Ticks {
  begun = @marks.partition_point(mark => mark.beat <= beat)
  mark = @marks[..begun].last() else return Integer.from_int(0)
  mark.time.add(@duration(beat - mark.beat, mark.tempo))
}

// Rounds down to a tenth, so that a turn never looks safer than it is.
pub fn Metronome.seconds(self, time: Ticks) -> Seconds {
  Seconds.units(quotient(time, @ticks_per_tenth).to_int() else panic("no part lasts that long"))
}

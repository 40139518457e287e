// The printed lines of a player's part, wherever they may be pasted.
import ./counting

// These limits are far above what any printed music needs. They catch slips of the finger.
pub const max_height = 2000
pub const max_measures = 9999
pub const max_beats_per_measure = 99
pub const max_tempo = 999

pub type Height = Int where 1 <= it <= max_height  // in millimeters
pub type MeasureCount = Int where 1 <= it <= max_measures
pub type Measure = Size where it >= 1  // counted through the whole part
pub type BeatsPerMeasure = Int where 1 <= it <= max_beats_per_measure
pub type Tempo = Int where 1 <= it <= max_tempo  // in beats per minute

pub type Beats = Decimal(2)
pub type Rest = Beats where 0 <= it <= 1_000_000

pub data Line {
  height: Height,
  measures: MeasureCount,
  beats_per_measure: BeatsPerMeasure = 4,
  tempo: Tempo,
  opening_rest: Rest = 0,
  closing_rest: Rest = 0,
}

pub fn Line.length(self) -> Beats { Beats(@measures * @beats_per_measure) }

// A line with no notes may give its whole length as either rest, or as both.
pub fn Line.has_room_for_rests(self) -> Bool {
  max(@opening_rest, @closing_rest) == @length() or @opening_rest + @closing_rest <= @length()
}

pub fn Line.is_silent(self) -> Bool { @opening_rest + @closing_rest >= @length() }

// The two lines share this one's measures, and have its height, beats and tempo.
pub spec fn Line.splits_into(self, first: Line, second: Line) -> Bool {
  first.measures + second.measures == @measures and every half in [first, second] {
    half.height == @height and half.beats_per_measure == @beats_per_measure and half.tempo == @tempo
  }
}

// The two lines have notes just where this one has.
pub spec fn Line.sounds_like(self, first: Line, second: Line) -> Bool {
  every step: Int {
    counting.is_played([first, second], step) == counting.is_played([self], step)
  }
}

// Returns the line's first few measures, and the others. A rest that runs over the barline between
// them goes on in the other half.
pub fn Line.halves(self, measures: MeasureCount) -> (Line, Line) {
  require measures < @measures

  claim result.0.measures == measures and @splits_into(result.0, result.1)
  claim if @has_room_for_rests() {
    result.0.has_room_for_rests()
      and result.1.has_room_for_rests()
      and @sounds_like(result.0, result.1)
  }

  var first = Line { ..self, measures }, second = Line { ..self, measures: @measures - measures }
  first.opening_rest = min(@opening_rest, first.length())
  second.opening_rest = @opening_rest - first.opening_rest
  second.closing_rest = min(@closing_rest, second.length())
  first.closing_rest = @closing_rest - second.closing_rest
  (first, second)
}

// Returns a line's first and last measures, counted through the whole part from 1.
pub fn measure_numbers(lines: [Line], index: Size) -> (Int, Int) {
  require index < lines.size

  before = lines[..index].sum(line => line.measures)
  (before + 1, before + lines[index].measures)
}

pub fn measure_count(lines: [Line]) -> Int { lines.sum(line => line.measures) }

// Returns the index of the line that this measure is printed on.
pub fn line_of(lines: [Line], measure: Measure) -> Size {
  claim result < lines.size
  claim lines[..result].sum(line => line.measures) < measure
  claim measure <= lines[..result + 1].sum(line => line.measures)

  var passed = 0
  for index, line in lines {
    passed += line.measures
    if measure <= passed { return index }
  }

  panic("the part has that measure")
}

// A repeat, da capo or dal segno goes from the end of one measure to the start of another. So does
// the skip to a second ending or a coda. A line doesn't list the rests in its middle, so the editor
// may give the rests at the two signs.
pub data Repeat { from: Measure, to: Measure, rest_before: Rest? = none, rest_after: Rest? = none }

// Returns the repeat once this many measures have been added before it.
pub fn Repeat.shifted(self, added: Int) -> Repeat {
  Repeat { ..self, from: @from + added, to: @to + added }
}

pub spec fn Repeat.is_shifted(self, original: Repeat, added: Int) -> Bool {
  @from == original.from + added
    and @to == original.to + added
    and @rest_before == original.rest_before
    and @rest_after == original.rest_after
}

// These repeats keep their measure numbers when the line at this index is added, edited or deleted
// in their movement. Returns those that then have a sign on another line, or in another measure of
// its line.
pub fn displaced(repeats: [Repeat], before: [Line], after: [Line], index: Size) -> List<Repeat> {
  var unmoved = measure_count(before[..index])
  if after.size == before.size {
    if after[index].measures == before[index].measures { return [] }
    unmoved += min(before[index].measures, after[index].measures)
  }

  repeats.filter(repeat => max(repeat.from, repeat.to) > unmoved)
}

// Each line has room for its rests, and each repeat jumps between two measures of the part.
pub spec fn is_playable(lines: [Line], repeats: [Repeat]) -> Bool {
  every line in lines { line.has_room_for_rests() } and every repeat in repeats {
    max(repeat.from, repeat.to) <= lines.sum(line => line.measures) and repeat.to != repeat.from + 1
  }
}

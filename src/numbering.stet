// The numbers that the print gives to measures. The program counts measures from 1 through the
// whole part, so that a sign stays on its music however the movements are marked. The editor only
// ever reads and types the numbers within a movement.
import ./counting { measures_before }
import ./movement { FirstMeasure, Movement }
import ./music { Line, Repeat }
import ./refusal { Refusal }

// A movement has the measures from `first` to `last`, and the print calls the first `first_number`.
pub data Span { first: Int, last: Int, first_number: FirstMeasure }

pub fn Span.number_of(self, measure: Int) -> Int { measure - @first + @first_number }

pub fn Span.measure_numbered(self, number: Int) -> Int { number - @first_number + @first }

pub spec fn Span.holds(self, repeat: Repeat) -> Bool {
  @first <= repeat.from <= @last and @first <= repeat.to <= @last
}

pub spec fn are_spans_of(lines: [Line], movements: [Movement], spans: [Span]) -> Bool {
  spans.size == movements.size and every i, span in spans { span.is_of(lines, movements, i) }
}

spec fn Span.is_of(self, lines: [Line], movements: [Movement], index: Int) -> Bool {
  0 <= index < movements.size
    and @first == measures_before(lines, movements[index].first_line) + 1
    and @last == measures_before(lines, movements.get(index + 1)?.first_line else lines.size)
    and @first_number == movements[index].first_measure
}

// Returns a span for each movement.
pub fn spans_of(lines: [Line], movements: [Movement]) -> List<Span> {
  proved require movement.divide(movements, lines.size)

  claim are_spans_of(lines, movements, result)

  var spans = List<Span>(), last = 0
  for index, marked in movements {
    invariant last == measures_before(lines, movements.get(index)?.first_line else lines.size)
    invariant spans.size == index and every i, span in spans { span.is_of(lines, movements, i) }

    first = last + 1
    last += music.measure_count(
      lines[marked.first_line..movement.end_of(movements, index, lines.size)]
    )
    spans.push(Span { first, last, first_number: marked.first_measure })
  }

  spans
}

// Lines that are divided into movements, with the measures of each movement.
pub type NumberedLines {
  pub readonly lines: List<Line>,
  pub readonly movements: List<Movement>,
  pub readonly spans: List<Span>,
}
  claim movement.divide(@movements, @lines.size)
  claim are_spans_of(@lines, @movements, @spans)

// Fails with a Refusal if the lines can't be divided that way.
pub fn NumberedLines.new(take lines: List<Line>, take movements: List<Movement>) -> NumberedLines {
  claim succeeds == movement.divide(old movements, (old lines).size)
  claim if succeeds {
    result.lines == old lines and result.movements == old movements
  }

  opening = movements.first() else fail Refusal.misplaced_movement(0)
  if opening.first_line != 0 or (lines.is_empty() and opening != Movement {}) {
    fail Refusal.misplaced_movement(0)
  }

  if opening.pause != 0 { fail Refusal.pause_at_start }
  for index in 1..movements.size {
    if not (movements[index - 1].first_line < movements[index].first_line < lines.size) {
      fail Refusal.misplaced_movement(index)
    }
  }

  spans = spans_of(lines, movements)
  NumberedLines { lines, movements, spans }
}

// Hands over the lines, the movements and the spans, without copying them.
pub fn NumberedLines.into_lists(take self) -> (List<Line>, List<Movement>, List<Span>) {
  (@lines, @movements, @spans)
}

// Returns the index of the last movement that begins at this measure or before it.
pub fn movement_with(spans: [Span], measure: Int) -> Size {
  spans[1..].partition_point(span => span.first <= measure)
}

// Names a measure as m.16, or as 2:16 in a part with several movements.
pub fn measure_name(spans: [Span], measure: Int) -> Text {
  index = movement_with(spans, measure)
  number = spans[index].number_of(measure)
  if spans.size == 1 { "m.{number}" } else { "{index + 1}:{number}" }
}

pub fn repeat_name(spans: [Span], repeat: Repeat) -> Text {
  span = spans[movement_with(spans, repeat.from)]
  "{measure_name(spans, repeat.from)}→{span.number_of(repeat.to)}"
}

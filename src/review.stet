// A part with its turns worked out, so that drawing a screen doesn't do that again.
import ./part { Part }
import ./timeline { Timeline }
import ./turns { Timing, Turn }

pub type Review { pub readonly part: Part, pub readonly turns: List<Turn>, timeline: Timeline }
  claim @turns == turns.find(@part)
  claim turns.are_turns_of(@part, @turns)
  claim turns.is_timeline_of(@part, @timeline)

pub fn Review.new(take part: Part) -> Review {
  claim result.part == old part

  Review {
    turns: turns.find(part),
    timeline: Timeline.new(part.lines, part.repeats, part.movements),
    part,
  }
}

// Times the turn after a line, or the one that there would be if a spread ended there. The last
// line has none.
pub fn Review.timing_after(self, line: Size) -> Timing? {
  claim (result is none) == (line + 1 >= @part.lines.size)

  // The seconds are the same whether the turn has been put there or not.
  claim if result is some(timing) {
    timing.available.units == turns.tenths_left_after(@part, line)
  }

  claim if result is some(timing) {
    match @turn_onto(line + 1) {
      some(turn) => timing == turn.timing
      none => timing.needed == @part.book.pace.turn
    }
  }

  if line + 1 >= @part.lines.size { return none }
  if @turn_onto(line + 1) is some(turn) { return turn.timing }
  turns.time_break_after(@part, @timeline, line)
}

// Returns the turn that a player who is reading on makes to reach this line.
pub fn Review.turn_onto(self, line: Size) -> Turn? {
  claim every turn: Turn {
    (result == turn) == (@turns.has(turn) and turn.repeat is none and turn.to_line == line)
  }

  @turns.first_where(turn => turn.repeat is none and turn.to_line == line)
}

// A part with its turns worked out, so that drawing a screen doesn't do that again.
import ./part { Part }
import ./timeline { Timeline }
import ./turns { Timing, Turn }

pub type Review { pub readonly part: Part, pub readonly turns: List<Turn>, timeline: Timeline }

pub fn Review.new(take part: Part) -> Review {
  Review { turns: turns.find(part), timeline: Timeline.new(part.lines, part.repeats), part }
}

// Times the turn after a line, or the one that there would be if a spread ended there. The last
// line has none.
pub fn Review.timing_after(self, line: Size) -> Timing? {
  if line + 1 >= @part.lines.size { return none }
  if @turn_onto(line + 1) is some(turn) { return turn.timing }
  turns.time_turn(@timeline.rest_at_line(line + 1), @part.book.pace, 1, 0)
}

// Returns the turn that a player who is reading on makes to reach this line.
pub fn Review.turn_onto(self, line: Size) -> Turn? {
  @turns.first_where(turn => turn.repeat is none and turn.to_line == line)
}

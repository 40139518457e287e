// Finds the page turns in a part, and whether the player has time for each.
import ./book { Pace, Seconds }
import ./part { Part }
import ./timeline { Micros, Timeline }

pub data Timing { available: Seconds, needed: Seconds }

pub fn Timing.is_tight(self) -> Bool { @available < @needed }

// The player goes from one line to another, and turns `leaves` leaves on the way.
pub data Turn { from_line: Size, to_line: Size, leaves: Int, timing: Timing }

// Rounds down to a tenth, so that a turn never looks safer than it is. The half millisecond makes
// up for the microseconds that are lost when a tempo doesn't divide a minute.
fn seconds(time: Micros) -> Seconds { Seconds.units(Int((time + 500) / 100_000)) }

// Times the turn onto a line. If the player has no notes on a whole spread, several turns fall in
// one rest, and each gets what the leaves turned before it have left.
pub fn time_turn(timeline: Timeline, pace: Pace, line: Size, leaves: Int, earlier: Int) -> Timing {
  require line < timeline.line_starts.size

  left = seconds(timeline.rest_at_line(line)) - pace.turn * earlier
  Timing { available: max(left, 0), needed: pace.turn * leaves }
}

// Returns the turns in the order that they're met.
pub fn find(part: Part) -> List<Turn> {
  // A line is turned to if, and only if, it's out of sight of the line before it.
  claim every line in 1..part.lines.size {
    (any turn in result { turn.to_line == line })
      == (part.spread_of(line) != part.spread_of(line - 1))
  }

  timeline = Timeline.new(part.lines)
  var turns = List<Turn>(), leaves_in_rest = 0
  for line in 1..part.lines.size {
    invariant every turn in turns { turn.to_line < line }
    invariant every done in 1..line {
      (any turn in turns { turn.to_line == done })
        == (part.spread_of(done) != part.spread_of(done - 1))
    }

    if not part.lines[line - 1].is_silent() { leaves_in_rest = 0 }
    leaves = part.spread_of(line) - part.spread_of(line - 1)
    if leaves == 0 { continue }

    timing = time_turn(timeline, part.book.pace, line, leaves, leaves_in_rest)
    turns.push(Turn { from_line: line - 1, to_line: line, leaves, timing })
    leaves_in_rest += leaves
  }

  turns
}

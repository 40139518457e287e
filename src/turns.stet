// Finds the page turns in a part, and whether the player has time for each.
part specs/turns, proofs/turns

import ./book { Pace, Seconds }
import ./counting
import ./music { Repeat }
import ./part { Part }
import ./timeline { Timeline }

pub data Timing { available: Seconds, needed: Seconds }

pub fn Timing.is_tight(self) -> Bool { @available < @needed }

// The player goes from one line to another. `repeat` is the index of the repeat that's being taken,
// or none if the player is just reading on.
pub data Turn { from_line: Size, to_line: Size, repeat: Size?, timing: Timing }

// Returns the turns in the order of the lines that they leave. A repeat is met before reading on.
pub fn find(part: Part) -> List<Turn> {
  claim are_turns_of(part, result)

  // No turn is called safe unless its rest is as long as the player needs. A repeat's rest also
  // has time for every leaf that's turned in it.
  claim every turn in result {
    turn.timing.is_tight() or match turn.repeat {
      some(index) => counting.tenths_at_repeat(part.lines, part.repeats, part.repeats[index])
        >= part.book.pace.repeat.units
          + part.book.pace.turn.units * leaves_at_repeat(part, part.repeats[index])
      none => tenths_with_pauses(part, turn.to_line) >= part.book.pace.turn.units
    }
  }

  timeline = Timeline.new(part.lines, part.repeats, part.movements)
  (turns_at_repeats(part, timeline) + turns_at_breaks(part, timeline)).sorted_by(
    turn => turn.from_line
  )
}

fn turns_at_breaks(part: Part, timeline: Timeline) -> List<Turn> {
  proved require is_timeline_of(part, timeline)

  claim every turn in result { turn.repeat is none and is_right_for_break(part, turn) }
  claim lists_none_twice(result)
  claim every line in 1..part.lines.size {
    lists_break(result, line) == is_out_of_sight(part, line - 1, line)
  }

  var turns = List<Turn>(), leaves_in_rest = 0
  for line in 1..part.lines.size {
    invariant every turn in turns { turn.repeat is none and turn.to_line < line }
    invariant leaves_in_rest == leaves_since_notes(part, line - 2) + leaves_onto(part, line - 1)

    if not part.lines[line - 1].is_silent() { leaves_in_rest = 0 }
    leaves = part.spread_of(line) - part.spread_of(line - 1)
    if leaves == 0 { continue }

    timing = time_turn(timeline.rest_at_line(line), part.book.pace, leaves, leaves_in_rest)
    turns.push(Turn { from_line: line - 1, to_line: line, repeat: none, timing })
    leaves_in_rest += leaves
  }

  turns
}

// Times the turn that there would be if a spread ended with this line.
pub fn time_break_after(part: Part, timeline: Timeline, line: Size) -> Timing {
  require line + 1 < part.lines.size
  proved require is_timeline_of(part, timeline)

  claim result.available.units == tenths_left_after(part, line)
  claim result.needed == part.book.pace.turn

  var last_played = line
  while last_played > 0 and part.lines[last_played].is_silent() {
    invariant leaves_since_notes(part, line)
      == leaves_since_notes(part, last_played) + part.spread_of(line) - part.spread_of(last_played)

    last_played -= 1
  }

  leaves_in_rest = part.spread_of(line) - part.spread_of(last_played)
  time_turn(timeline.rest_at_line(line + 1), part.book.pace, 1, leaves_in_rest)
}

// Times a turn at a break. If the player has no notes on a whole spread, several turns fall in
// one rest, and each gets what's left by the `leaves_in_rest` that were turned before it.
pub fn time_turn(rest: Seconds, pace: Pace, leaves: Int, leaves_in_rest: Int) -> Timing {
  claim result.available.units == max(rest.units - pace.turn.units * leaves_in_rest, 0)
  claim result.needed.units == pace.turn.units * leaves

  // A turn is called safe just when the rest has time for its leaves and all the earlier ones.
  claim if leaves > 0 {
    result.is_tight() == (rest.units < pace.turn.units * (leaves_in_rest + leaves))
  }

  left = rest - pace.turn * leaves_in_rest
  Timing { available: max(left, 0), needed: pace.turn * leaves }
}

fn turns_at_repeats(part: Part, timeline: Timeline) -> List<Turn> {
  proved require is_timeline_of(part, timeline)

  claim every turn in result {
    turn.repeat is some(index) and is_right_for_repeat(part, turn, index)
  }

  claim lists_none_twice(result)
  claim every index, repeat in part.repeats {
    lists_repeat(result, index) == crosses_turn(part, repeat)
  }

  var turns = List<Turn>()
  for index in 0..part.repeats.size {
    invariant every turn in turns { turn.repeat is some(listed) and listed < index }

    turn = time_repeat(part, timeline, index)
    if part.spread_of(turn.from_line) != part.spread_of(turn.to_line) { turns.push(turn) }
  }

  turns
}

// Times the repeat at this index, as if it crossed a turn.
fn time_repeat(part: Part, timeline: Timeline, index: Size) -> Turn {
  require index < part.repeats.size
  proved require is_timeline_of(part, timeline)

  claim result.repeat == index and is_right_for_repeat(part, result, index)

  jump = jump_of(part, timeline, index)
  before = part.spread_of(jump.from_line) - part.spread_of(jump.first_line)
  after = part.spread_of(jump.last_line) - part.spread_of(jump.to_line)
  timing = jump.timing(part.book.pace, before + after)
  Turn { from_line: jump.from_line, to_line: jump.to_line, repeat: index, timing }
}

// What's known of a repeat before the lines are put on pages. Its listed rest runs from
// `first_line` to its sign on `from_line`, and then from its landing on `to_line` to `last_line`.
pub data Jump { first_line: Size, from_line: Size, to_line: Size, last_line: Size, rest: Seconds }

// Times the repeat's turn, if this many leaves are turned at breaks in its rest. Its own leaves are
// all turned together.
pub fn Jump.timing(self, pace: Pace, leaves_in_rest: Int) -> Timing {
  Timing { available: max(@rest - pace.turn * leaves_in_rest, 0), needed: pace.repeat }
}

// Returns the jump of the repeat at this index.
pub fn jump_of(part: Part, timeline: Timeline, index: Size) -> Jump {
  require index < part.repeats.size
  proved require is_timeline_of(part, timeline)

  claim is_jump_of(part, part.repeats[index], result)

  repeat = part.repeats[index]
  from_line = music.line_of(part.lines, repeat.from)
  to_line = music.line_of(part.lines, repeat.to)
  var (before, after) = timeline.rests_at_repeat(index)

  // A typed rest only gives the length. The turns in the listed rest are still made in it.
  metronome = timeline.metronome
  if repeat.rest_before is some(typed) {
    before.time = metronome.duration(typed, part.lines[from_line].tempo)
  }

  if repeat.rest_after is some(typed) {
    after.time = metronome.duration(typed, part.lines[to_line].tempo)
  }

  rest = metronome.seconds(before.time.add(after.time))
  jump = Jump { first_line: before.far_line, from_line, to_line, last_line: after.far_line, rest }
  proof jump_has_lines_of(part, repeat, jump)
  proof counting.repeat_at_any_rate(part.lines, part.repeats, metronome.rate(), repeat)
  jump
}

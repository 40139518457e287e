// Finds the page turns in a part, and whether the player has time for each.
import ./book { Pace, Seconds }
import ./counting
import ./music { Repeat }
import ./part { Part }
import ./timeline { Timeline }

pub data Timing { available: Seconds, needed: Seconds }

pub fn Timing.is_tight(self) -> Bool { @available < @needed }

// The player goes from one line to another. `repeat` is the index of the repeat that's being taken,
// or none if the player is just reading on.
pub data Turn { from_line: Size, to_line: Size, repeat: Size?, timing: Timing }

pub spec fn tight_count(turns: [Turn]) -> Int {
  turns.count(turn => turn.timing.available < turn.timing.needed)
}

// Times a turn at a break. If the player has no notes on a whole spread, several turns fall in
// one rest, and each gets what the leaves turned before it have left.
pub fn time_turn(rest: Seconds, pace: Pace, leaves: Int, earlier: Int) -> Timing {
  claim result.available.units == max(rest.units - pace.turn.units * earlier, 0)
  claim result.needed.units == pace.turn.units * leaves

  // A turn is called safe just when the rest has time for its leaves and all the earlier ones.
  claim if leaves > 0 {
    result.is_tight() == (rest.units < pace.turn.units * (earlier + leaves))
  }

  left = rest - pace.turn * earlier
  Timing { available: max(left, 0), needed: pace.turn * leaves }
}

pub spec fn is_timeline_of(part: Part, timeline: Timeline) -> Bool {
  timeline.lines == part.lines
    and timeline.repeats == part.repeats
    and timeline.movements == part.movements
}

// How many leaves are turned at the breaks from one place to another, including any at those
// places, on the way to this line.
spec fn leaves_within(part: Part, first: Int, last: Int, line: Int) -> Int {
  claim result >= 0

  if line < 1 { return 0 }
  is_within = first <= counting.line_start(part.lines, line) <= last
  leaves_within(part, first, last, line - 1) + if is_within { leaves_onto(part, line) } else { 0 }
}

proof fn leaves_within_lines(part: Part, first: Int, last: Int, low: Int, high: Int, line: Int) {
  require first <= last + 1 and 0 <= line < part.lines.size
  require counting.is_line_before(part.lines, low, first)
  require counting.is_line_before(part.lines, high, last + 1)

  claim leaves_within(part, first, last, line)
    == part.positions[min(high, line)].page.number / 2
      - part.positions[min(low, line)].page.number / 2

  if line > 0 { leaves_within_lines(part, first, last, low, high, line - 1) }
}

// How many leaves are turned in the rest that the lines list before a repeat's sign, and after its
// landing, whatever is typed into the repeat. A break right at the sign or the landing isn't turned
// then.
spec fn leaves_at_repeat(part: Part, repeat: Repeat) -> Int {
  departure = counting.after_measures(part.lines, repeat.from)
  landing = counting.after_measures(part.lines, repeat.to - 1)
  start = counting.rest_start(part.lines, part.repeats, departure)
  end = counting.rest_end(part.lines, part.repeats, landing)
  before = leaves_within(part, start, departure - 1, part.lines.size - 1)
  after = leaves_within(part, landing + 1, end, part.lines.size - 1)
  before + after
}

// A repeat's turn joins the lines that its signs are on. It has the rest that's counted at them,
// less what the other turns in that rest need.
spec fn is_right_for_repeat(part: Part, turn: Turn, index: Int) -> Bool {
  part.repeats.get(index) is some(repeat)
    and turn.from_line == counting.line_with(part.lines, repeat.from)
    and turn.to_line == counting.line_with(part.lines, repeat.to)
    and turn.timing.available.units == max(
      counting.tenths_at_repeat(part.lines, part.repeats, repeat)
        - part.book.pace.turn.units * leaves_at_repeat(part, repeat),
      0,
    )
    and turn.timing.needed == part.book.pace.repeat
}

// What's known of a repeat before the lines are put on pages. Its listed rest runs from
// `first_line` to its sign on `from_line`, and then from its landing on `to_line` to `last_line`.
pub data Jump { first_line: Size, from_line: Size, to_line: Size, last_line: Size, rest: Seconds }

// Times the repeat's turn, if this many leaves are turned at breaks in its rest. Its own leaves are
// all turned together.
pub fn Jump.timing(self, pace: Pace, leaves_in_rest: Int) -> Timing {
  Timing { available: max(@rest - pace.turn * leaves_in_rest, 0), needed: pace.repeat }
}

// Returns the jump of the repeat at this index.
pub fn jump_of(part: Part, timeline: Timeline, index: Size) -> Jump {
  require index < part.repeats.size
  proved require is_timeline_of(part, timeline)

  spec taken = part.repeats[index]
  claim result.from_line == counting.line_with(part.lines, taken.from)
  claim result.to_line == counting.line_with(part.lines, taken.to)
  claim result.rest.units == counting.tenths_at_repeat(part.lines, part.repeats, taken)
  claim max(result.first_line, result.last_line) < part.lines.size
  claim leaves_at_repeat(part, taken)
    == part.spread_of(result.from_line)
      - part.spread_of(result.first_line)
      + part.spread_of(result.last_line)
      - part.spread_of(result.to_line)

  repeat = part.repeats[index]
  from_line = music.line_of(part.lines, repeat.from)
  to_line = music.line_of(part.lines, repeat.to)
  proof counting.finds_line(part.lines, repeat.from, from_line)
  proof counting.finds_line(part.lines, repeat.to, to_line)
  proof counting.repeat_at_any_rate(part.lines, part.repeats, timeline.metronome.rate(), repeat)

  var (before, after) = timeline.rests_at_repeat(index)
  spec departure = counting.after_measures(part.lines, repeat.from)
  spec landing = counting.after_measures(part.lines, repeat.to - 1)
  proof counting.measure_within_line(part.lines, repeat.from, from_line)
  proof counting.measure_within_line(part.lines, repeat.to, to_line)
  proof leaves_within_lines(
    part,
    counting.rest_start(part.lines, part.repeats, departure),
    departure - 1,
    before.far_line,
    from_line,
    part.lines.size - 1,
  )
  proof leaves_within_lines(
    part,
    landing + 1,
    counting.rest_end(part.lines, part.repeats, landing),
    to_line,
    after.far_line,
    part.lines.size - 1,
  )

  // A typed rest only gives the length. The turns in the listed rest are still made in it.
  metronome = timeline.metronome
  if repeat.rest_before is some(typed) {
    before.time = metronome.duration(typed, part.lines[from_line].tempo)
  }

  if repeat.rest_after is some(typed) {
    after.time = metronome.duration(typed, part.lines[to_line].tempo)
  }

  rest = metronome.seconds(before.time.add(after.time))
  Jump { first_line: before.far_line, from_line, to_line, last_line: after.far_line, rest }
}

// Times the repeat at this index, as if it crossed a turn.
fn time_repeat(part: Part, timeline: Timeline, index: Size) -> Turn {
  require index < part.repeats.size
  proved require is_timeline_of(part, timeline)

  claim result.repeat == index and is_right_for_repeat(part, result, index)

  jump = jump_of(part, timeline, index)
  before = part.spread_of(jump.from_line) - part.spread_of(jump.first_line)
  after = part.spread_of(jump.last_line) - part.spread_of(jump.to_line)
  timing = jump.timing(part.book.pace, before + after)
  Turn { from_line: jump.from_line, to_line: jump.to_line, repeat: index, timing }
}

spec fn is_out_of_sight(part: Part, from_line: Int, to_line: Int) -> Bool {
  part.positions[from_line].page.number / 2 != part.positions[to_line].page.number / 2
}

spec fn lists_break(turns: [Turn], line: Size) -> Bool {
  any turn in turns { turn.repeat is none and turn.to_line == line }
}

spec fn lists_repeat(turns: [Turn], index: Size) -> Bool {
  any turn in turns { turn.repeat == some(index) }
}

spec fn crosses_turn(part: Part, repeat: Repeat) -> Bool {
  is_out_of_sight(
    part,
    counting.line_with(part.lines, repeat.from),
    counting.line_with(part.lines, repeat.to),
  )
}

// How many leaves are turned to reach this line from the one before.
spec fn leaves_onto(part: Part, line: Int) -> Int {
  claim result >= 0

  if line < 1 or line >= part.positions.size { return 0 }
  part.positions[line].page.number / 2 - part.positions[line - 1].page.number / 2
}

// How many leaves have been turned since the last note, by the end of this line.
spec fn leaves_since_notes(part: Part, line: Int) -> Int {
  claim result >= 0

  if line < 1 or line >= part.lines.size or counting.has_notes(part.lines[line]) { return 0 }
  leaves_since_notes(part, line - 1) + leaves_onto(part, line)
}

// The written rest around the start of a line, and the pauses in it.
spec fn tenths_with_pauses(part: Part, line: Int) -> Int {
  counting.tenths_at_break(part.lines, part.repeats, line)
    + counting.pauses_at_break(part.lines, part.repeats, part.movements, line)
}

// A turn after this line has the rest that's counted there, less what earlier turns in it need.
pub spec fn tenths_left_after(part: Part, line: Int) -> Int {
  rest = tenths_with_pauses(part, line + 1)
  max(rest - part.book.pace.turn.units * leaves_since_notes(part, line), 0)
}

spec fn is_right_for_break(part: Part, turn: Turn) -> Bool {
  turn.from_line + 1 == turn.to_line
    and turn.to_line < part.lines.size
    and turn.timing.available.units == tenths_left_after(part, turn.from_line)
    and turn.timing.needed.units == part.book.pace.turn.units * leaves_onto(part, turn.to_line)
}

// Times the turn that there would be if a spread ended with this line.
pub fn time_break_after(part: Part, timeline: Timeline, line: Size) -> Timing {
  require line + 1 < part.lines.size
  proved require is_timeline_of(part, timeline)

  claim result.available.units == tenths_left_after(part, line)
  claim result.needed == part.book.pace.turn

  var last_played = line
  while last_played > 0 and part.lines[last_played].is_silent() {
    invariant leaves_since_notes(part, line)
      == leaves_since_notes(part, last_played) + part.spread_of(line) - part.spread_of(last_played)

    last_played -= 1
  }

  earlier = part.spread_of(line) - part.spread_of(last_played)
  time_turn(timeline.rest_at_line(line + 1), part.book.pace, 1, earlier)
}

spec fn lists_none_twice(turns: [Turn]) -> Bool {
  every i in 0..turns.size {
    every j in 0..i {
      turns[i].repeat != turns[j].repeat or turns[i].to_line != turns[j].to_line
    }
  }
}

// A line break or a repeat is listed if, and only if, it leads out of sight. Each is listed once,
// in order, with its own lines and seconds.
pub spec fn are_turns_of(part: Part, turns: [Turn]) -> Bool {
  every line in 1..part.lines.size {
    lists_break(turns, line) == is_out_of_sight(part, line - 1, line)
  }
    and every index, repeat in part.repeats {
      lists_repeat(turns, index) == crosses_turn(part, repeat)
    }
    and lists_none_twice(turns)
    and every i in 1..turns.size { turns[i - 1].from_line <= turns[i].from_line }
    and every turn in turns {
      match turn.repeat {
        some(index) => is_right_for_repeat(part, turn, index)
        none => is_right_for_break(part, turn)
      }
    }
}

fn turns_at_breaks(part: Part, timeline: Timeline) -> List<Turn> {
  proved require is_timeline_of(part, timeline)

  claim every turn in result { turn.repeat is none and is_right_for_break(part, turn) }
  claim lists_none_twice(result)
  claim every line in 1..part.lines.size {
    lists_break(result, line) == is_out_of_sight(part, line - 1, line)
  }

  var turns = List<Turn>(), leaves_in_rest = 0
  for line in 1..part.lines.size {
    invariant every turn in turns { turn.repeat is none and turn.to_line < line }
    invariant leaves_in_rest == leaves_since_notes(part, line - 2) + leaves_onto(part, line - 1)

    if not part.lines[line - 1].is_silent() { leaves_in_rest = 0 }
    leaves = part.spread_of(line) - part.spread_of(line - 1)
    if leaves == 0 { continue }

    timing = time_turn(timeline.rest_at_line(line), part.book.pace, leaves, leaves_in_rest)
    turns.push(Turn { from_line: line - 1, to_line: line, repeat: none, timing })
    leaves_in_rest += leaves
  }

  turns
}

fn turns_at_repeats(part: Part, timeline: Timeline) -> List<Turn> {
  proved require is_timeline_of(part, timeline)

  claim every turn in result {
    turn.repeat is some(index) and is_right_for_repeat(part, turn, index)
  }

  claim lists_none_twice(result)
  claim every index, repeat in part.repeats {
    lists_repeat(result, index) == crosses_turn(part, repeat)
  }

  var turns = List<Turn>()
  for index in 0..part.repeats.size {
    invariant every turn in turns { turn.repeat is some(listed) and listed < index }

    turn = time_repeat(part, timeline, index)
    if part.spread_of(turn.from_line) != part.spread_of(turn.to_line) { turns.push(turn) }
  }

  turns
}

// Returns the turns in the order of the lines that they leave. A repeat is met before reading on.
pub fn find(part: Part) -> List<Turn> {
  claim are_turns_of(part, result)

  // No turn is called safe unless its rest is as long as the player needs. A repeat's rest also
  // has time for every leaf that's turned in it.
  claim every turn in result {
    turn.timing.is_tight() or match turn.repeat {
      some(index) => counting.tenths_at_repeat(part.lines, part.repeats, part.repeats[index])
        >= part.book.pace.repeat.units
          + part.book.pace.turn.units * leaves_at_repeat(part, part.repeats[index])
      none => tenths_with_pauses(part, turn.to_line) >= part.book.pace.turn.units
    }
  }

  timeline = Timeline.new(part.lines, part.repeats, part.movements)
  (turns_at_repeats(part, timeline) + turns_at_breaks(part, timeline)).sorted_by(
    turn => turn.from_line
  )
}

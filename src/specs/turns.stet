// What the turns of a part have to be, in the terms of counting.stet. None of this runs.
part of turns

pub spec fn is_timeline_of(part: Part, timeline: Timeline) -> Bool {
  timeline.lines == part.lines
    and timeline.repeats == part.repeats
    and timeline.movements == part.movements
}

// A line break or a repeat is listed if, and only if, it leads out of sight. Each is listed once,
// in order, with its own lines and seconds.
pub spec fn are_turns_of(part: Part, turns: [Turn]) -> Bool {
  every line in 1..part.lines.size {
    lists_break(turns, line) == is_out_of_sight(part, line - 1, line)
  }
    and every index, repeat in part.repeats {
      lists_repeat(turns, index) == crosses_turn(part, repeat)
    }
    and lists_none_twice(turns)
    and every i in 1..turns.size { turns[i - 1].from_line <= turns[i].from_line }
    and every turn in turns {
      match turn.repeat {
        some(index) => is_right_for_repeat(part, turn, index)
        none => is_right_for_break(part, turn)
      }
    }
}

spec fn is_out_of_sight(part: Part, from_line: Int, to_line: Int) -> Bool {
  part.positions[from_line].page.number / 2 != part.positions[to_line].page.number / 2
}

spec fn crosses_turn(part: Part, repeat: Repeat) -> Bool {
  is_out_of_sight(
    part,
    counting.line_with(part.lines, repeat.from),
    counting.line_with(part.lines, repeat.to),
  )
}

spec fn lists_break(turns: [Turn], line: Size) -> Bool {
  any turn in turns { turn.repeat is none and turn.to_line == line }
}

spec fn lists_repeat(turns: [Turn], index: Size) -> Bool {
  any turn in turns { turn.repeat == some(index) }
}

spec fn lists_none_twice(turns: [Turn]) -> Bool {
  every i in 0..turns.size {
    every j in 0..i {
      turns[i].repeat != turns[j].repeat or turns[i].to_line != turns[j].to_line
    }
  }
}

pub spec fn tight_count(turns: [Turn]) -> Int {
  turns.count(turn => turn.timing.available < turn.timing.needed)
}

spec fn is_right_for_break(part: Part, turn: Turn) -> Bool {
  turn.from_line + 1 == turn.to_line
    and turn.to_line < part.lines.size
    and turn.timing.available.units == tenths_left_after(part, turn.from_line)
    and turn.timing.needed.units == part.book.pace.turn.units * leaves_onto(part, turn.to_line)
}

// A turn after this line has the rest that's counted there, less what earlier turns in it need.
pub spec fn tenths_left_after(part: Part, line: Int) -> Int {
  rest = tenths_with_pauses(part, line + 1)
  max(rest - part.book.pace.turn.units * leaves_since_notes(part, line), 0)
}

// The written rest around the start of a line, and the pauses in it.
spec fn tenths_with_pauses(part: Part, line: Int) -> Int {
  counting.tenths_at_break(part.lines, part.repeats, line)
    + counting.pauses_at_break(part.lines, part.repeats, part.movements, line)
}

// How many leaves have been turned since the last note, by the end of this line.
spec fn leaves_since_notes(part: Part, line: Int) -> Int {
  claim result >= 0

  if line < 1 or line >= part.lines.size or counting.has_notes(part.lines[line]) { return 0 }
  leaves_since_notes(part, line - 1) + leaves_onto(part, line)
}

// How many leaves are turned to reach this line from the one before.
spec fn leaves_onto(part: Part, line: Int) -> Int {
  claim result >= 0

  if line < 1 or line >= part.positions.size { return 0 }
  part.positions[line].page.number / 2 - part.positions[line - 1].page.number / 2
}

// A repeat's turn joins the lines that its signs are on. It has the rest that's counted at them,
// less what the other turns in that rest need.
spec fn is_right_for_repeat(part: Part, turn: Turn, index: Int) -> Bool {
  part.repeats.get(index) is some(repeat)
    and turn.from_line == counting.line_with(part.lines, repeat.from)
    and turn.to_line == counting.line_with(part.lines, repeat.to)
    and turn.timing.available.units == max(
      counting.tenths_at_repeat(part.lines, part.repeats, repeat)
        - part.book.pace.turn.units * leaves_at_repeat(part, repeat),
      0,
    )
    and turn.timing.needed == part.book.pace.repeat
}

spec fn is_jump_of(part: Part, repeat: Repeat, jump: Jump) -> Bool {
  has_lines_of(part, repeat, jump)
    and jump.rest.units == counting.tenths_at_repeat(part.lines, part.repeats, repeat)
}

// The jump joins the lines that the repeat's signs are on, and the leaves in the repeat's rest are
// those between these lines and the jump's far ends.
spec fn has_lines_of(part: Part, repeat: Repeat, jump: Jump) -> Bool {
  jump.from_line == counting.line_with(part.lines, repeat.from)
    and jump.to_line == counting.line_with(part.lines, repeat.to)
    and max(jump.first_line, jump.last_line) < part.lines.size
    and max(jump.from_line, jump.to_line) < part.lines.size
    and leaves_at_repeat(part, repeat)
      == part.spread_of(jump.from_line)
        - part.spread_of(jump.first_line)
        + part.spread_of(jump.last_line)
        - part.spread_of(jump.to_line)
}

// How many leaves are turned in the rest that the lines list before a repeat's sign, and after its
// landing, whatever is typed into the repeat. A break right at the sign or the landing isn't turned
// then.
spec fn leaves_at_repeat(part: Part, repeat: Repeat) -> Int {
  departure = counting.after_measures(part.lines, repeat.from)
  landing = counting.after_measures(part.lines, repeat.to - 1)
  start = counting.rest_start(part.lines, part.repeats, departure)
  end = counting.rest_end(part.lines, part.repeats, landing)
  before = leaves_within(part, start, departure - 1, part.lines.size - 1)
  after = leaves_within(part, landing + 1, end, part.lines.size - 1)
  before + after
}

// How many leaves are turned at the breaks from one place to another, including any at those
// places, on the way to this line.
spec fn leaves_within(part: Part, first: Int, last: Int, line: Int) -> Int {
  claim result >= 0

  if line < 1 { return 0 }
  is_within = first <= counting.line_start(part.lines, line) <= last
  leaves_within(part, first, last, line - 1) + if is_within { leaves_onto(part, line) } else { 0 }
}

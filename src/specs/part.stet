// The terms in which claims describe a part, and a change to one. None of this runs.
part of part

pub spec fn reaches(positions: [Position], spread: Int) -> Bool {
  positions.last() is some(last) and spread <= last.page.spread()
}

// The start of this line is between the repeat's two signs.
spec fn separates(lines: [Line], line: Int, repeat: Repeat) -> Bool {
  passed = counting.measures_before(lines, line)
  (repeat.from <= passed) != (repeat.to <= passed)
}

pub spec fn are_within_movements(lines: [Line], movements: [Movement], repeats: [Repeat]) -> Bool {
  every repeat in repeats {
    every marked in movements { not separates(lines, marked.first_line, repeat) }
  }
}

pub spec fn Part.has_music_of(self, other: Part) -> Bool {
  @lines == other.lines and @movements == other.movements and @repeats == other.repeats
}

spec fn Part.lines_in(self, index: Int) -> [Line] {
  marked = @movements.get(index) else return []
  @lines[marked.first_line..(@movements.get(index + 1)?.first_line else @lines.size)]
}

// The movement at `index` is the one that was at `old_index`. It has the same title, first measure
// and pause, though a first movement has none, and its repeats have the same numbers.
spec fn Part.has_movement_of(self, before: Part, index: Int, old_index: Int) -> Bool {
  @movements.get(index) is some(now)
    and before.movements.get(old_index) is some(was)
    and now.title == was.title
    and now.first_measure == was.first_measure
    and (index == 0 or now.pause == was.pause)
    and @repeats.size == before.repeats.size
    and every i, repeat in before.repeats {
      if before.spans[old_index].holds(repeat) {
        @spans[index].holds(@repeats[i])
          and @repeats[i].is_shifted(repeat, @spans[index].first - before.spans[old_index].first)
      }
    }
}

// A line has changed in the movement at this index. Every other movement has the same lines, so
// its repeats fall on the same music. The changed one is only removed if it has no repeats.
pub spec fn Part.keeps_movements_of(self, before: Part, changed: Int) -> Bool {
  opaque

  removed = if before.lines_in(changed).size == 1 and @lines.size < before.lines.size {
    1
  } else {
    0
  }

  @movements.size == max(before.movements.size - removed, 1) and every i, span in before.spans {
    index = if i > changed { i - removed } else { i }
    if i == changed and removed == 1 {
      every repeat in before.repeats { not span.holds(repeat) }
    } else {
      @has_movement_of(before, index, i)
        and (i == changed or @lines_in(index) == before.lines_in(i))
    }
  }
}

// The line at this index has become two, and the others are as they were.
spec fn is_cut_at(before: [Line], after: [Line], index: Int) -> Bool {
  0 <= index < before.size
    and after.size == before.size + 1
    and after[..index] == before[..index]
    and after[index + 2..] == before[index + 1..]
    and before[index].splits_into(after[index], after[index + 1])
}

// Both halves of the line at this index are in its movement. Every measure has the number that it
// had, and every sign is on the same measure.
pub spec fn Part.is_cut_from(self, before: Part, index: Size) -> Bool {
  is_cut_at(before.lines, @lines, index)
    and @spans == before.spans
    and @repeats == before.repeats
    and @movements.size == before.movements.size
    and every i, was in before.movements {
      @movements[i].first_line == was.first_line + (if was.first_line > index { 1 } else { 0 })
        and @movements[i].title == was.title
        and @movements[i].first_measure == was.first_measure
        and @movements[i].pause == was.pause
    }
}

// Every strip is where it was, and every sign is on the same music.
pub spec fn Part.is_pasted_like(self, other: Part) -> Bool {
  @lines == other.lines and @repeats == other.repeats and @positions == other.positions
}

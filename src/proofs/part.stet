// Why a change to a line leaves the other movements alone, and why a cut moves no measure.
part of part

// These lines are the part's, with one added, edited or deleted in the movement at this index.
spec fn Part.differs_only_in(self, changed: Size, lines: [Line]) -> Bool {
  marked = @movements.get(changed) else return false
  end = movement.end_of(@movements, changed, @lines.size)
  added = lines.size - @lines.size
  -1 <= added <= 1
    and marked.first_line <= end + added
    and lines[..marked.first_line] == @lines[..marked.first_line]
    and lines[end + added..] == @lines[end..]
}

spec fn measures_added(before: [Line], after: [Line]) -> Int {
  counting.measures_before(after, after.size) - counting.measures_before(before, before.size)
}

// What `Part.with_lines` does.
spec fn is_line_change(before: Part, after: Part, changed: Size) -> Bool {
  before.differs_only_in(changed, after.lines)
    and movement.are_resized(
      after.movements, before.movements, changed, before.lines.size, after.lines.size,
    )
    and after.repeats.size == before.repeats.size
    and every i, repeat in before.repeats {
      (last, added) = (before.spans[changed].last, measures_added(before.lines, after.lines))
      after.repeats[i].is_shifted(repeat, if repeat.from > last { added } else { 0 })
        and not (last + added < max(repeat.from, repeat.to) <= last)
    }
}

proof fn measures_in_same_start(a: [Line], b: [Line], end: Int, line: Int) {
  require 0 <= line <= end <= min(a.size, b.size) and a[..end] == b[..end]

  claim counting.measures_before(b, line) == counting.measures_before(a, line)
}

proof fn measures_in_same_end(a: [Line], b: [Line], start: Int, line: Int) {
  require 0 <= start <= line <= a.size and start + b.size - a.size >= 0
  require a[start..] == b[start + b.size - a.size..]

  claim counting.measures_before(b, line + b.size - a.size)
    == counting.measures_before(a, line) + measures_added(a, b)
}

proof fn measures_in_order(lines: [Line], earlier: Int, later: Int) {
  require 0 <= earlier <= later <= lines.size

  claim counting.measures_before(lines, earlier) <= counting.measures_before(lines, later)
}

proof fn earlier_movement_is_kept(before: Part, after: Part, changed: Size, index: Size) {
  require is_line_change(before, after, changed) and index < changed

  claim after.has_movement_of(before, index, index)
  claim after.lines_in(index) == before.lines_in(index)

  start = before.movements[changed].first_line
  (first, end) = (before.movements[index].first_line, before.movements[index + 1].first_line)
  measures_in_same_start(before.lines, after.lines, start, first)
}

proof fn later_movement_is_kept(before: Part, after: Part, changed: Size, old_index: Size) {
  require is_line_change(before, after, changed) and changed < old_index < before.movements.size

  spec index = old_index + after.movements.size - before.movements.size
  claim after.has_movement_of(before, index, old_index)
  claim after.lines_in(index) == before.lines_in(old_index)

  start = before.movements[changed + 1].first_line
  first = before.movements[old_index].first_line
  end = movement.end_of(before.movements, old_index, before.lines.size)
  measures_in_same_end(before.lines, after.lines, start, first)
  measures_in_same_end(before.lines, after.lines, start, end)
  measures_in_order(before.lines, start, first)
}

proof fn changed_movement_is_kept(before: Part, after: Part, changed: Size) {
  require is_line_change(before, after, changed)

  claim if before.lines_in(changed).size == 1 and after.lines.size < before.lines.size {
    after.movements.size == max(before.movements.size - 1, 1)
      and every repeat in before.repeats { not before.spans[changed].holds(repeat) }
  } else {
    after.movements.size == before.movements.size
      and after.has_movement_of(before, changed, changed)
  }

  end = movement.end_of(before.movements, changed, before.lines.size)
  measures_in_same_end(before.lines, after.lines, end, end)
}

proof fn movements_are_kept(before: Part, after: Part, changed: Size) {
  require is_line_change(before, after, changed)

  claim after.keeps_movements_of(before, changed)

  changed_movement_is_kept(before, after, changed)
  prove every i in 0..changed {
    after.has_movement_of(before, i, i) and after.lines_in(i) == before.lines_in(i)
  } by {
    earlier_movement_is_kept(before, after, changed, i)
  }

  removed = before.movements.size - after.movements.size
  prove every i in changed + 1..before.movements.size {
    after.has_movement_of(before, i - removed, i)
      and after.lines_in(i - removed) == before.lines_in(i)
  } by {
    later_movement_is_kept(before, after, changed, i)
  }
}

proof fn measures_around_cut(before: [Line], after: [Line], index: Int, line: Int) {
  require is_cut_at(before, after, index) and 0 <= line <= before.size

  claim counting.measures_before(after, if line > index { line + 1 } else { line })
    == counting.measures_before(before, line)

  measures_in_same_start(before, after, index, min(line, index))
  if line > index {
    measures_in_same_end(before, after, index + 1, index + 1)
    measures_in_same_end(before, after, index + 1, line)
  }
}

proof fn cut_keeps_spans(before: Part, after: Part, index: Size) {
  require is_cut_at(before.lines, after.lines, index)
  require movement.are_resized(
    after.movements,
    before.movements,
    before.movement_of(index),
    before.lines.size,
    after.lines.size,
  )

  claim after.spans == before.spans

  prove every i in 0..before.spans.size { after.spans[i] == before.spans[i] } by {
    // As many measures as before lie ahead of the movement's start, and ahead of its end.
    measures_around_cut(before.lines, after.lines, index, before.movements[i].first_line)
    measures_around_cut(
      before.lines,
      after.lines,
      index,
      movement.end_of(before.movements, i, before.lines.size),
    )
  }
}

proof fn cut_keeps_barline(before: [Line], after: [Line], index: Int, count: Int) {
  require is_cut_at(before, after, index)

  claim counting.after_measures(after, count) == counting.after_measures(before, count)

  measures_around_cut(before, after, index, before.size - 1)
  if index < before.size - 1 {
    cut_keeps_barline(before[..before.size - 1], after[..after.size - 1], index, count)
  } else {
    passed = count - counting.measures_before(before, index)
    (whole, first, second) = (before[index], after[index], after[index + 1])
    (in_first, in_second) =
      (passed.clamp(0, first.measures), (passed - first.measures).clamp(0, second.measures))
    earlier = counting.after_measures(before[..index], count)
    prove after[..index + 1][..index] == before[..index]
    prove counting.after_measures(after[..index + 1], count)
      == earlier + 100 * in_first * whole.beats_per_measure
    prove counting.after_measures(after, count)
      == counting.after_measures(after[..index + 1], count)
        + 100 * in_second * whole.beats_per_measure
    prove passed.clamp(0, whole.measures) == in_first + in_second
    prove counting.after_measures(before, count)
      == earlier + 100 * (in_first + in_second) * whole.beats_per_measure
  }
}

// What a timeline's passages have to be, in the terms of counting.stet. None of this runs.
part of timeline

spec fn Passage.is_of_line(self, lines: [Line], index: Int) -> Bool {
  0 <= index < lines.size
    and @start.units == line_start(lines, index) + lines[index].opening_rest.units
    and @end.units
      == line_start(lines, index)
        + counting.steps_in(lines[index])
        - lines[index].closing_rest.units
}

// None of the first `count` lines' notes are left out, and nothing else is taken for notes.
spec fn are_notes_of(lines: [Line], count: Int, passages: [Passage]) -> Bool {
  count <= lines.size
    and every i in 0..count {
      not counting.has_notes(lines[i]) or any notes in passages { notes.is_of_line(lines, i) }
    }
    and every notes in passages {
      any i in 0..count { notes.is_of_line(lines, i) }
    }
}

spec fn is_in_order(passages: [Passage]) -> Bool {
  every i in 0..passages.size {
    passages[i].start < passages[i].end and every j in 0..i { passages[j].end <= passages[i].start }
  }
}

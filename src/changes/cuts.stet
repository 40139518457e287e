// Cutting a line in two at a barline.
part of part

// Cuts the line at this index in two, after this many of its measures. A rest that's given for a
// side of the cut takes the place of any that the line has there.
pub fn Part.with_line_cut(
  self,
  index: Size,
  measures: MeasureCount,
  rest_before: Rest? = none,
  rest_after: Rest? = none,
) -> Part {
  require index < @lines.size and measures < @lines[index].measures

  claim if succeeds {
    result.is_cut_from(self, index) and result.lines[index].measures == measures
  }

  // No barline, and so no sign, comes any earlier or later in the music.
  claim if succeeds {
    every count: Int {
      counting.after_measures(result.lines, count) == counting.after_measures(@lines, count)
    }
  } by {
    cut_keeps_barline(@lines, result.lines, index, count)
  }

  // The halves have the rests that are given. If none is, no rest is lost and none is made up.
  claim if succeeds {
    (first, second) = (result.lines[index], result.lines[index + 1])
    (rest_before is none or rest_before == first.closing_rest)
      and (rest_after is none or rest_after == second.opening_rest)
      and if rest_before is none and rest_after is none { @lines[index].sounds_like(first, second) }
  }

  // The line's own rests stay at its ends, as far as the halves reach.
  claim if succeeds {
    (whole, first, second) = (@lines[index], result.lines[index], result.lines[index + 1])
    first.opening_rest.units == min(whole.opening_rest.units, counting.steps_in(first))
      and second.closing_rest.units == min(whole.closing_rest.units, counting.steps_in(second))
  }

  var (first, second) = @lines[index].halves(measures)
  if rest_before is some(rest) { first.closing_rest = rest }
  if rest_after is some(rest) { second.opening_rest = rest }
  if not first.has_room_for_rests() { fail Refusal.overfills_first_half(first) }
  if not second.has_room_for_rests() { fail Refusal.overfills_second_half(second) }

  lines = @lines[..index] + [first, second] + @lines[index + 1..]
  movements = movement.resized(@movements, @movement_of(index), @lines.size, lines.size)
  var wanted = @pages()
  wanted.insert(index + 1, wanted[index])
  after = Part.arranged(@book, NumberedLines.new(lines, movements), @repeats, wanted)
  proof cut_keeps_spans(self, after, index)
  after
}

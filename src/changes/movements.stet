// Marking and joining movements.
part of part

// Begins a movement at its first line, in place of any that begins there.
pub fn Part.with_movement(self, marked: Movement) -> Part {
  require marked.first_line < @lines.size

  claim if succeeds { result.is_pasted_like(self) }
  claim if succeeds {
    every other: Movement {
      result.movements.has(other)
        == (other == marked or (@movements.has(other) and other.first_line != marked.first_line))
    }
  }

  passed = music.measure_count(@lines[..marked.first_line])
  for repeat in @repeats {
    if min(repeat.from, repeat.to) <= passed < max(repeat.from, repeat.to) {
      fail Refusal.separates_signs(numbering.repeat_name(@spans, repeat))
    }
  }

  var movements = copy @movements
  match @movement_at(marked.first_line) {
    some(index) => movements[index] = marked
    none => movements.insert(@movement_of(marked.first_line) + 1, marked)
  }

  Part.arranged(@book, NumberedLines.new(@lines, movements), @repeats, @pages())
}

// Joins the movement that begins at this line to the one before it.
pub fn Part.joined_at(self, line: Size) -> Part {
  claim if succeeds { result.is_pasted_like(self) }
  claim if succeeds {
    any i in 1..@movements.size {
      @movements[i].first_line == line and result.movements == @movements.without(i)
    }
  }

  index = @movement_at(line) else fail Refusal.nothing_to_join(line)
  if index == 0 { fail Refusal.nothing_to_join(line) }
  movements = @movements[..index] + @movements[index + 1..]
  Part.arranged(@book, NumberedLines.new(@lines, movements), @repeats, @pages())
}

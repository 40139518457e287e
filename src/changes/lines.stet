// Adding, editing and deleting a line.
part of part

// Takes lines that differ from the part's by one line, in the movement at the index `changed`.
fn Part.with_lines(self, take lines: List<Line>, wanted: [Page], changed: Size) -> Part {
  proved require @differs_only_in(changed, lines)

  claim if succeeds {
    result.lines == old lines and result.keeps_movements_of(self, changed)
  }

  last = @spans[changed].last
  added = music.measure_count(lines) - music.measure_count(@lines)
  for repeat in @repeats {
    furthest = max(repeat.from, repeat.to)
    if last + added < furthest <= last {
      fail refusal.past_the_end(@spans.size, changed, @spans[changed].number_of(furthest))
    }
  }

  repeats = @repeats.map(repeat => if repeat.from > last { repeat.shifted(added) } else { repeat })
  movements = movement.resized(@movements, changed, @lines.size, lines.size)
  after = Part.arranged(@book, NumberedLines.new(lines, movements), repeats, wanted)
  proof movements_are_kept(self, after, changed)
  after
}

// The new line joins the movement at the index `joined`, which has to reach that place. It goes on
// the page of the line before it, if there's room.
pub fn Part.with_line_inserted(self, index: Size, line: Line, joined: Size) -> Part {
  require joined < @movements.size
  require @movements[joined].first_line <= index <= movement.end_of(@movements, joined, @lines.size)

  claim if succeeds { result.lines == @lines[..index] + [line] + @lines[index..] }
  claim if succeeds { result.keeps_movements_of(self, joined) }

  var lines = copy @lines, wanted = @pages()
  lines.insert(index, line)
  wanted.insert(index, if index == 0 { wanted.first() else first_page } else { wanted[index - 1] })
  @with_lines(lines, wanted, joined)
}

pub fn Part.with_line_replaced(self, index: Size, line: Line) -> Part {
  require index < @lines.size

  claim if succeeds {
    result.lines == @lines[..index] + [line] + @lines[index + 1..]
  }

  claim if succeeds { result.keeps_movements_of(self, @movement_of(index)) }

  var lines = copy @lines
  lines[index] = line
  @with_lines(lines, @pages(), @movement_of(index))
}

pub fn Part.without_line(self, index: Size) -> Part {
  require index < @lines.size

  claim if succeeds { result.lines == @lines[..index] + @lines[index + 1..] }
  claim if succeeds { result.keeps_movements_of(self, @movement_of(index)) }

  var lines = copy @lines, wanted = @pages()
  lines.remove(index)
  wanted.remove(index)
  @with_lines(lines, wanted, @movement_of(index))
}

// Adding and deleting repeats.
part of part

pub fn Part.with_repeats(self, take repeats: List<Repeat>) -> Part {
  claim if succeeds {
    result.lines == @lines and is_permutation(result.repeats, old repeats)
  }

  claim if succeeds {
    result.positions == @positions and result.movements == @movements
  }

  repeats.sort_by(repeat => (repeat.from, repeat.to))
  Part.arranged(@book, NumberedLines.new(@lines, @movements), repeats, @pages())
}

pub fn Part.with_repeat(self, repeat: Repeat) -> Part {
  claim if succeeds { result.lines == @lines and result.movements == @movements }
  claim if succeeds {
    is_permutation(
      result.repeats,
      if @repeats.has(repeat) { @repeats } else { @repeats + [repeat] },
    )
  }

  var repeats = copy @repeats
  repeats.push_unique(repeat)
  @with_repeats(repeats)
}

pub fn Part.without_repeat(self, index: Size) -> Part {
  require index < @repeats.size

  claim if succeeds { result.lines == @lines and result.movements == @movements }
  claim if succeeds { is_permutation(result.repeats, @repeats.without(index)) }

  @with_repeats(@repeats[..index] + @repeats[index + 1..])
}

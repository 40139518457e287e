// A player's part: the music, the book, and where each strip is pasted. Each change returns a new
// part, or fails with a Refusal.
import ./book { Book, Pace, Page, Paper, first_page }
import ./layout { Position, is_as_wanted, is_laid_out, is_stacked }
import ./music { Line, Measure, Repeat }

pub type Part {
  pub readonly book: Book,
  pub readonly lines: List<Line>,
  pub readonly repeats: List<Repeat>,
  pub readonly positions: List<Position>,
}
  // Every line appears once, in order, within the margins and clear of the others.
  claim is_laid_out(@book, @lines, @positions)
  claim is_stacked(@book.paper, @lines, @positions)
  claim music.is_playable(@lines, @repeats)
  claim every spread in @book.spreads_with_foldout { reaches(@positions, spread) }

pub spec fn reaches(positions: [Position], spread: Int) -> Bool {
  positions.last() is some(last) and spread <= last.page.spread()
}

pub type Refusal =
  | too_tall(index: Size)
  | too_many_pages
  | rests_too_long(index: Size)
  | no_such_measure(Measure)
  | repeat_goes_nowhere(from: Measure)
  | no_page_before
  | no_room_on(Page)
  | no_blank_page

// Lines are numbered from 1 for the editor.
pub fn Refusal.message(self) -> Text {
  match self {
    :too_tall(index) => "Line {index + 1} would be too tall for the page."
    :too_many_pages => "A part can't go past page {book.max_page_number}."
    :rests_too_long(index) => "The rests of line {index + 1} are longer than the line."
    :no_such_measure(measure) => "A repeat needs measure {measure}, which is past the end."
    :repeat_goes_nowhere(from) => "Measure {from + 1} already follows measure {from}."
    :no_page_before => "There's no page before page 1."
    :no_room_on(page) => "There's no room on {page.name()}."
    :no_blank_page => "There's no blank page just before this one."
  }
}

pub fn Part.new() -> Part {
  Part { book: Book {}, lines: [], repeats: [], positions: [] }
}

fn check_music(lines: [Line], repeats: [Repeat]) {
  claim succeeds == music.is_playable(lines, repeats)

  if lines.find_where(line => not line.has_room_for_rests()) is some(index) {
    fail Refusal.rests_too_long(index)
  }

  measure_count = music.measure_count(lines)
  for repeat in repeats {
    furthest = max(repeat.from, repeat.to)
    if furthest > measure_count { fail Refusal.no_such_measure(furthest) }
    if repeat.to == repeat.from + 1 { fail Refusal.repeat_goes_nowhere(repeat.from) }
  }
}

// Puts each line on the page that's wanted for it, or else on the first one after that will do.
pub fn Part.arranged(
  take book: Book,
  take lines: List<Line>,
  take repeats: List<Repeat>,
  wanted: [Page],
) -> Part {
  require wanted.size == lines.size

  claim if succeeds { result.lines == old lines and result.repeats == old repeats }
  claim if succeeds {
    result.book.paper == old book.paper and result.book.pace == old book.pace
  }

  claim every fit: List<Position> {
    if music.is_playable(old lines, old repeats)
        and is_as_wanted(old book, old lines, wanted, fit) {
      succeeds and result.positions == fit
    }
  }

  claim if succeeds {
    every spread: Int {
      result.book.spreads_with_foldout.has(spread)
        == ((old book).spreads_with_foldout.has(spread) and reaches(result.positions, spread))
    }
  }

  check_music(lines, repeats)
  positions = layout.settle(book, lines, wanted) catch misfit {
    match misfit {
      :too_tall(index) => fail Refusal.too_tall(index)
      :too_many_pages => fail Refusal.too_many_pages
    }
  }

  // A foldout goes when the part no longer reaches its spread.
  book.spreads_with_foldout.retain(spread => {
    positions.last() is some(last) and spread <= last.page.spread()
  })

  Part { book, lines, repeats, positions }
}

pub spec fn Part.has_music_of(self, other: Part) -> Bool {
  @lines == other.lines and @repeats == other.repeats
}

// Returns the page of each line.
pub fn Part.pages(self) -> List<Page> { @positions.map(position => position.page) }

pub fn Part.spread_of(self, line: Size) -> Int {
  require line < @positions.size

  @positions[line].page.spread()
}

// Returns the index of the first line on this page and of the first line after it. They're equal
// if the page is blank.
pub fn Part.lines_on(self, page: Page) -> (Size, Size) {
  (
    @positions.partition_point(position => position.page.rank() < page.rank()),
    @positions.partition_point(position => position.page.rank() <= page.rank()),
  )
}

pub fn Part.is_blank(self, page: Page) -> Bool {
  (first, end) = @lines_on(page)
  first == end
}

// Returns every page up to the last line's, including the blank ones.
pub fn Part.pages_in_use(self) -> List<Page> {
  last = @positions.last() else return []
  var pages: List<Page> = [first_page]
  while pages.last() is some(page) and page.rank() < last.page.rank() {
    pages.push(@book.page_after(page) else panic("the last line's page is after it"))
  }

  pages
}

// The new line goes on the page of the line before it, if there's room.
pub fn Part.with_line_inserted(self, index: Size, line: Line) -> Part {
  require index <= @lines.size

  claim if succeeds { result.lines == @lines[..index] + [line] + @lines[index..] }
  claim if succeeds { result.repeats == @repeats }

  var lines = copy @lines, wanted = @pages()
  lines.insert(index, line)
  wanted.insert(index, if index == 0 { wanted.first() else first_page } else { wanted[index - 1] })
  Part.arranged(@book, lines, @repeats, wanted)
}

pub fn Part.with_line_replaced(self, index: Size, line: Line) -> Part {
  require index < @lines.size

  claim if succeeds {
    result.lines == @lines[..index] + [line] + @lines[index + 1..]
  }

  claim if succeeds { result.repeats == @repeats }

  var lines = copy @lines
  lines[index] = line
  Part.arranged(@book, lines, @repeats, @pages())
}

pub fn Part.without_line(self, index: Size) -> Part {
  require index < @lines.size

  claim if succeeds { result.lines == @lines[..index] + @lines[index + 1..] }
  claim if succeeds { result.repeats == @repeats }

  var lines = copy @lines, wanted = @pages()
  lines.remove(index)
  wanted.remove(index)
  Part.arranged(@book, lines, @repeats, wanted)
}

pub fn Part.with_repeats(self, take repeats: List<Repeat>) -> Part {
  claim if succeeds {
    result.lines == @lines and is_permutation(result.repeats, old repeats)
  }

  claim if succeeds { result.positions == @positions }

  repeats.sort_by(repeat => (repeat.from, repeat.to))
  Part.arranged(@book, @lines, repeats, @pages())
}

pub fn Part.with_repeat(self, repeat: Repeat) -> Part {
  claim if succeeds { result.lines == @lines }
  claim if succeeds {
    is_permutation(
      result.repeats,
      if @repeats.has(repeat) { @repeats } else { @repeats + [repeat] },
    )
  }

  var repeats = copy @repeats
  repeats.push_unique(repeat)
  @with_repeats(repeats)
}

pub fn Part.without_repeat(self, index: Size) -> Part {
  require index < @repeats.size

  claim if succeeds { result.lines == @lines }
  claim if succeeds { is_permutation(result.repeats, @repeats.without(index)) }

  @with_repeats(@repeats[..index] + @repeats[index + 1..])
}

pub fn Part.with_setup(self, paper: Paper, pace: Pace) -> Part {
  claim if succeeds { result.has_music_of(self) }

  @moved_to(Book { ..@book, paper, pace }, @pages())
}

// Returns the same music on other pages.
pub fn Part.moved_to(self, book: Book, wanted: [Page]) -> Part {
  require wanted.size == @lines.size

  claim if succeeds { result.has_music_of(self) }

  Part.arranged(book, @lines, @repeats, wanted)
}

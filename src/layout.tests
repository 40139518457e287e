import ./book { PageNumber, max_page_number }
import ./samples { line, small_paper }

const small_book = Book { paper: small_paper }

// Returns the page number and the top of each strip.
fn settled(lines: [Line], wanted: [PageNumber]) -> List<(Int, Int)> {
  positions = settle(small_book, lines, wanted.map(number => Page { number }))
  positions.map(position => (Int(position.page.number), position.top))
}

test "strips stack from the top margin, and spill onto the next page" {
  expect settled([line(); 4], [1, 1, 1, 1]) == [(1, 10), (1, 45), (1, 80), (2, 10)]
  expect settled([line(), line(), line(31)], [1, 1, 1]) == [(1, 10), (1, 45), (2, 10)]
}

test "a page may be left short or blank, but no line goes before an earlier one" {
  expect settled([line(); 3], [1, 3, 2]) == [(1, 10), (3, 10), (3, 45)]
}

test "strips spill onto a foldout only if the book has it" {
  lines = [line(100); 2]
  foldout = Page { number: 1, is_foldout: true }
  folded = Book { paper: small_paper, spreads_with_foldout: [0] }
  expect settle(folded, lines, [first_page; 2])[1].page == foldout
  expect settle(small_book, lines, [first_page, foldout])[1].page == Page { number: 2 }
}

test "what can't fit is refused" {
  expect settled([line(100), line(101)], [1, 1]) fails Misfit.too_tall(1)
  expect settled([line(100); 2], [max_page_number; 2]) fails Misfit.too_many_pages
}

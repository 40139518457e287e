const book = Book { spreads_with_foldout: [1] }

test "a foldout comes between its right page and the next left page" {
  var page = first_page, names = List<Text>()
  for _ in 0..5 {
    names.push(page.name())
    page = book.page_after(page) else panic("the book is longer than that")
  }

  expect names == ["page 1", "page 2", "page 3", "page 3's foldout", "page 4"]
}

test "going back undoes going on" (any_book: Book, page: Page) {
  if any_book.has_page(page) and any_book.page_after(page) is some(next) {
    expect any_book.page_before(next) == page
  }
}

test "the book has two ends" {
  expect book.page_before(first_page) is none
  expect book.page_after(Page { number: max_page_number }) is none
}

test "page 1 stands alone, and the other pages face each other" {
  expect book.spread_of(first_page) == [first_page]
  expect book.spread_of(Page { number: 5 }) == [Page { number: 4 }, Page { number: 5 }]
  expect book.spread_of(Page { number: 2 }).map(page => page.name())
    == ["page 2", "page 3", "page 3's foldout"]
}

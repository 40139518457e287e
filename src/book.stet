// The empty book: how much fits on a page, which pages are in view together, and how long a turn
// takes.
import ./music { Height }

pub type Spacing = Int where 0 <= it <= music.max_height  // in millimeters

// `margin` is kept clear at the top and at the bottom, and `gap` between two strips.
pub data Paper { height: Height = 297, margin: Spacing = 15, gap: Spacing = 8 }

// The height between the margins.
pub fn Paper.room(self) -> Int { @height - 2 * @margin }

pub type Seconds = Decimal(1)
pub type TurnTime = Seconds where 0.1 <= it <= 600

// How long the player needs a free hand for. A repeat takes longer, since its place has to be
// found.
pub data Pace { turn: TurnTime = 3, repeat: TurnTime = 4 }

pub const max_page_number = 9999
pub type PageNumber = Int where 1 <= it <= max_page_number

// Page 1 is a right page. A foldout hangs from a right page and shares its number, so odd numbers
// are always on the right.
pub data Page { number: PageNumber, is_foldout: Bool = false }

pub const first_page = Page { number: 1 }

// A spread is all the pages that are in view together. Page 1 is in spread 0, and pages 2 and 3 are
// in spread 1. Only a move to another spread is a turn.
pub fn Page.spread(self) -> Int { @number / 2 }

pub type Side = left | right | foldout

pub fn Page.side(self) -> Side {
  claim (result is :foldout) == @is_foldout
  claim (result is :right) == (not @is_foldout and @number % 2 == 1)

  if @is_foldout { :foldout } else if @number % 2 == 0 { :left } else { :right }
}

// Orders the pages as they're read.
pub fn Page.rank(self) -> Int {
  2 * @number + if @is_foldout { 1 } else { 0 }
}

// The rule about musical order compares ranks, so they have to follow the printed numbers.
claim every a: Page {
  every b: Page {
    (a.rank() < b.rank())
      == (a.number < b.number or (a.number == b.number and b.is_foldout and not a.is_foldout))
  }
}

pub fn Page.name(self) -> Text {
  if @is_foldout { "page {@number}'s foldout" } else { "page {@number}" }
}

pub data Book {
  paper: Paper = Paper {},
  pace: Pace = Pace {},
  spreads_with_foldout: List<Int> = [],
}

pub fn Book.has_page(self, page: Page) -> Bool {
  not page.is_foldout or (page.number % 2 == 1 and @spreads_with_foldout.has(page.spread()))
}

// Returns none after the last page that can be numbered.
pub fn Book.page_after(self, page: Page) -> Page? {
  claim if result is some(next) { @has_page(next) and next.rank() > page.rank() }

  foldout = Page { number: page.number, is_foldout: true }
  if not page.is_foldout and @has_page(foldout) { return foldout }
  Page { number: try PageNumber.of(page.number + 1) }
}

pub fn Book.page_before(self, page: Page) -> Page? {
  if page.is_foldout { return Page { number: page.number } }
  number = try PageNumber.of(page.number - 1)
  foldout = Page { number, is_foldout: true }
  if @has_page(foldout) { foldout } else { Page { number } }
}

// Returns the pages of the spread that this page is in, from left to right.
pub fn Book.spread_of(self, page: Page) -> List<Page> {
  var pages = List<Page>()
  for number in [2 * page.spread(), 2 * page.spread() + 1] {
    if PageNumber.of(number) is some(valid) {
      pages.extend([Page { number: valid }, Page { number: valid, is_foldout: true }])
    }
  }

  pages.filter(candidate => @has_page(candidate))
}

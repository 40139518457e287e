import ./book { Page, PageNumber }
import ./music { Line }
import ./samples { line, on_small_paper }

type Few = Int where 0 <= it <= 3

// Half of these lines are silent, and some follow a blank page or spread.
data Sketch { rests: Few, pages_on: Few }
type Sketches = List<Sketch> where 2 <= it.size <= 8

fn sketched(sketches: [Sketch]) -> Part {
  choices = [line(), line(30, 1, 2.5), line(30, 16), Line { ..line(30, 4), measures: 1 }]
  numbers = List.filled_by(
    sketches.size,
    at => PageNumber(1 + sketches[..at + 1].sum(sketch => sketch.pages_on)),
  )
  on_small_paper(sketches.map(sketch => choices[sketch.rests]), numbers)
}

test "a strip's seconds are those of the turn that's made by ending the spread there" (
  sketches: Sketches,
) {
  part = sketched(sketches)
  for index in 0..part.lines.size - 1 {
    var wanted = part.pages()
    wanted[index + 1] = Page { number: PageNumber(2 * part.spread_of(index) + 2) }
    made = Review.new(part.moved_to(part.book, wanted)).turn_onto(index + 1)
      else panic("the next line is on the next spread")
    expect Review.new(part).timing_after(index)?.available == made.timing.available
  }
}

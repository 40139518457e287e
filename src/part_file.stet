// The text of a part's file, with the position of each strip. It's JSON, so that it can be written
// by hand or read by another program. disk.stet reads and writes it.
import json { Json }
import ./book { Book, Pace, Page, PageNumber, Paper, Side }
import ./layout { Position, is_as_wanted }
import ./movement { FirstMeasure, Movement, Pause, Title }
import ./music { Line, Measure, Repeat, Rest }
import ./numbering { NumberedLines, Span }
import ./part { Part }
import ./refusal { Refusal }

type RightPage = PageNumber where it % 2 == 1, "a foldout hangs from an odd page"

// A file that's written by hand may leave the position out.
data Strip { line: Line, page: PageNumber = 1, side: Side? = none, top: Int? = none }

// The file numbers lines, movements and measures as the screen does.
type Ordinal = Size where it >= 1

// Movement 1 has no pause, and any other has the usual one if it's left out.
data SavedMovement {
  first_line: Ordinal,
  title: Title = "",
  first_measure: FirstMeasure = 1,
  pause: Pause? = none,
}

data SavedRepeat {
  movement: Ordinal = 1,
  from: Int,
  to: Int,
  rest_before: Rest? = none,
  rest_after: Rest? = none,
}

// A file that lists no movements has one, which is untitled and counts from 1.
data Saved {
  paper: Paper = Paper {},
  pace: Pace = Pace {},
  foldouts: List<RightPage> = [],
  movements: List<SavedMovement> = [],
  repeats: List<SavedRepeat> = [],
  strips: List<Strip> = [],
}

Saved is Json { is_saved = true }

// Each of the part's lines is saved with its own position, and nothing else about it is left out.
spec fn Saved.describes(self, part: Part) -> Bool {
  @paper == part.book.paper
    and @pace == part.book.pace
    and @movements.size == part.movements.size
    and every i, listed in @movements { listed.describes(part.movements[i]) }
    and @repeats.size == part.repeats.size
    and every i, listed in @repeats { listed.describes(part.spans, part.repeats[i]) }
    and @foldouts.map(number => number / 2) == part.book.spreads_with_foldout
    and @strips.size == part.lines.size
    and every i, strip in @strips {
      strip.line == part.lines[i] and strip.is_at(part.positions[i])
    }
}

spec fn SavedMovement.describes(self, marked: Movement) -> Bool {
  @first_line == marked.first_line + 1
    and @title == marked.title
    and @first_measure == marked.first_measure
    and if marked.first_line == 0 { @pause is none } else { @pause == marked.pause }
}

spec fn SavedRepeat.describes(self, spans: [Span], repeat: Repeat) -> Bool {
  spans.get(@movement - 1) is some(span)
    and span.holds(repeat)
    and @from - span.first_number == repeat.from - span.first
    and @to - span.first_number == repeat.to - span.first
    and @rest_before == repeat.rest_before
    and @rest_after == repeat.rest_after
}

spec fn Strip.is_at(self, position: Position) -> Bool {
  @page == position.page.number and @side == position.page.side() and @top == position.top
}

fn saved_movement(part: Part, index: Size) -> SavedMovement {
  require index < part.movements.size

  claim result.describes(part.movements[index])

  marked = part.movements[index]
  SavedMovement {
    first_line: marked.first_line + 1,
    title: marked.title,
    first_measure: marked.first_measure,
    pause: if marked.first_line == 0 { none } else { marked.pause },
  }
}

fn saved_repeat(part: Part, index: Size) -> SavedRepeat {
  require index < part.repeats.size

  claim result.describes(part.spans, part.repeats[index])

  repeat = part.repeats[index]
  within = numbering.movement_with(part.spans, repeat.from)
  SavedRepeat {
    movement: within + 1,
    from: part.spans[within].number_of(repeat.from),
    to: part.spans[within].number_of(repeat.to),
    rest_before: repeat.rest_before,
    rest_after: repeat.rest_after,
  }
}

fn to_saved(part: Part) -> Saved {
  claim result.describes(part)

  strips = List.filled_by(part.lines.size, index => {
    position = part.positions[index]
    Strip {
      line: part.lines[index],
      page: position.page.number,
      side: position.page.side(),
      top: position.top,
    }
  })

  foldouts = part.book.spreads_with_foldout.map(spread => RightPage(2 * spread + 1))
  movements = List.filled_by(part.movements.size, index => saved_movement(part, index))
  repeats = List.filled_by(part.repeats.size, index => saved_repeat(part, index))
  Saved { paper: part.book.paper, pace: part.book.pace, foldouts, movements, repeats, strips }
}

spec fn is_same_part(a: Part, b: Part) -> Bool {
  a.has_music_of(b)
    and a.positions == b.positions
    and a.book.paper == b.book.paper
    and a.book.pace == b.book.pace
    and every spread: Int {
      a.book.spreads_with_foldout.has(spread) == b.book.spreads_with_foldout.has(spread)
    }
}

fn read_movements(listed: [SavedMovement]) -> List<Movement> {
  claim every part: Part {
    if listed.size == part.movements.size
        and every i, saved in listed { saved.describes(part.movements[i]) } {
      succeeds and result == part.movements
    }
  }

  opening = listed.first() else return [Movement {}]
  if opening.first_line == 1 and opening.pause is not none { fail Refusal.pause_at_start }

  listed.map(saved => Movement {
    first_line: saved.first_line - 1,
    title: saved.title,
    first_measure: saved.first_measure,
    pause: saved.pause else if saved.first_line == 1 { 0 } else { movement.usual_pause },
  })
}

fn read_measure(spans: [Span], index: Size, number: Int) -> Measure {
  span = spans.get(index)
    else fail Invalid { reason: "A repeat needs movement {index + 1}, which is past the end." }
  if number < span.first_number { fail Refusal.not_in_movement(index, number) }
  if number > span.number_of(span.last) { fail refusal.past_the_end(spans.size, index, number) }
  span.measure_numbered(number)
}

fn read_repeat(spans: [Span], saved: SavedRepeat) -> Repeat {
  claim every repeat: Repeat {
    if saved.describes(spans, repeat) { succeeds and result == repeat }
  }

  Repeat {
    from: read_measure(spans, saved.movement - 1, saved.from),
    to: read_measure(spans, saved.movement - 1, saved.to),
    rest_before: saved.rest_before,
    rest_after: saved.rest_after,
  }
}

fn from_saved(saved: Saved) -> Part {
  claim every part: Part {
    if saved.describes(part) { succeeds and is_same_part(result, part) }
  }

  var spreads_with_foldout = saved.foldouts.map(number => Page { number }.spread()).sorted()
  spreads_with_foldout.dedup()
  book = Book { paper: saved.paper, pace: saved.pace, spreads_with_foldout }
  lines = saved.strips.map(strip => strip.line)
  wanted =
    saved.strips.map(strip => Page { number: strip.page, is_foldout: strip.side is some(:foldout) })

  prove every part: Part {
    if saved.describes(part) {
      lines == part.lines and is_as_wanted(book, lines, wanted, part.positions)
    }
  } by {
    prove lines == part.lines
    prove every i in 0..lines.size { part.positions[i].page == wanted[i] }
    prove every spread: Int {
      book.spreads_with_foldout.has(spread) == part.book.spreads_with_foldout.has(spread)
    }

    prove layout.is_laid_out(book, lines, part.positions)
  }

  numbered = NumberedLines.new(lines, read_movements(saved.movements))
  prove every part: Part {
    if saved.describes(part) { numbered.spans == part.spans }
  }

  repeats = saved.repeats.map(listed => read_repeat(numbered.spans, listed))
  Part.arranged(book, numbered, repeats, wanted)
}

spec fn is_file_of(bytes: [u8], part: Part) -> Bool {
  is_utf8(bytes)
    and any saved: Saved { json.means_as_saved(bytes, saved) and saved.describes(part) }
}

pub fn encode(part: Part) -> Text {
  claim is_file_of(result, part)

  json.pretty(json.encode(to_saved(part))) + "\n"
}

// `is_restacked` means that the positions in the file were missing, or weren't where stacking puts
// them.
pub data Decoded { part: Part, is_restacked: Bool = false }

pub data Invalid { reason: Text }

// The library blames an unknown field on a newer version, and logs its name as *. In a file that's
// written by hand, it's far more likely to be misspelled.
fn explain(e: json.Error) -> Text {
  if not "{e.reason}".starts_with("isn't known") { return "{e}" }

  holder = e.logged_path().trim_suffix("*")
  "{place_name(holder.trim_suffix("."))} has an unknown field, \"{e.path.trim_prefix(holder)}\""
}

// Strips and repeats are numbered from 1 for the editor, though a path counts them from 0.
fn place_name(path: Str) -> Text {
  if path.is_empty() { return "it" }
  (list, some(rest)) = path.cut('[') else return path
  index = rest.cut(']').0.to_int() else panic("a list's items are numbered")
  "{list.trim_suffix("s")} {index + 1} ({path})"
}

pub fn decode(bytes: [u8]) -> Decoded {
  // A file that this program wrote always opens, with every strip where it was.
  claim every written: Part {
    if is_file_of(bytes, written) {
      succeeds and is_same_part(result.part, written) and not result.is_restacked
    }
  }

  saved = json.decode_saved<Saved>(bytes) catch e { fail Invalid { reason: explain(e) } }
  part = from_saved(saved) catch Refusal(refusal) { fail Invalid { reason: refusal.message() } }
  Decoded { part, is_restacked: to_saved(part).strips != saved.strips }
}

// The phrases that the screen and the paste-up sheet share.
import ./book { Page }
import ./music
import ./numbering
import ./part { Part }
import ./turns { Turn }

// A foldout is shown as 3+.
pub fn short_name(page: Page) -> Text { "{page.number}{if page.is_foldout { "+" } else { "" }}" }

pub fn measures(part: Part, line: Size) -> Text {
  (first, last) = music.measure_numbers(part.lines, line)
  span = part.spans[part.movement_of(line)]
  if first == last { return "{span.number_of(first)}" }
  "{span.number_of(first)}-{span.number_of(last)}"
}

// Names the movement at this index. A part with one untitled movement has no heading.
pub fn heading(part: Part, index: Size) -> Text? {
  title = part.movements[index].title
  if not title.is_empty() { return "Movement {index + 1}: {title}" }
  if part.movements.size > 1 { "Movement {index + 1}" } else { none }
}

// Returns the heading of the movement that begins at this line, if there is one.
pub fn heading_at(part: Part, line: Size) -> Text? { heading(part, try part.movement_at(line)) }

pub fn turn_pages(part: Part, turn: Turn) -> Text {
  "{short_name(part.positions[turn.from_line].page)}→{short_name(part.positions[turn.to_line].page)}"
}

// Says which repeat a turn is for, or nothing if the player is just reading on.
pub fn turn_repeat(part: Part, turn: Turn) -> Text {
  numbering.repeat_name(part.spans, part.repeats[turn.repeat else return ""])
}

pub fn verdict(turns: [Turn]) -> Text {
  tight = turns.count(turn => turn.timing.is_tight())
  if turns.is_empty() { return "No page turns" }
  if tight == 0 { return "Every turn has time" }
  "{tight} of {turns.size.with_noun("turn", "turns")} too tight"
}

// The movements that a part's lines are divided into.
import unicode
import ./book { Seconds }

pub const max_title_length = 40
pub const max_first_measure = 9999

pub fn is_title(text: Str) -> Bool {
  unicode.grapheme_count(text) <= max_title_length
    and not text.char_list().any(character => character.is_unsafe_to_print())
}

pub type Title = Text where is_title(it), "must be up to 40 characters, with no control characters"
pub type FirstMeasure = Int where 0 <= it <= max_first_measure
pub type Pause = Seconds where 0 <= it <= 600

pub const usual_pause: Pause = 10

// A movement runs from the line at the index `first_line` until the next movement. `pause` is the
// silence before it. The defaults describe a part in which no movement has been marked.
pub data Movement {
  first_line: Size = 0,
  title: Title = "",
  first_measure: FirstMeasure = 1,
  pause: Pause = 0,
}

// The first line begins the first movement, which has no pause, and each other begins on a later
// line than the one before it. A part with no lines has nothing marked.
pub spec fn divide(movements: [Movement], line_count: Int) -> Bool {
  movements.size > 0
    and movements[0].first_line == 0
    and movements[0].pause == 0
    and (line_count > 0 or movements[0] == Movement {})
    and every i in 1..movements.size {
      movements[i].first_line < line_count
        and every j in 0..i { movements[j].first_line < movements[i].first_line }
    }
}

// Returns the index of the line after a movement's last.
pub fn end_of(movements: [Movement], index: Size, line_count: Size) -> Size {
  if index + 1 < movements.size { movements[index + 1].first_line } else { line_count }
}

pub spec fn are_resized(
  after: [Movement],
  before: [Movement],
  index: Size,
  old_count: Size,
  line_count: Size,
) -> Bool {
  if line_count == 0 { return after == [Movement {}] }
  changed = before.get(index) else return false
  added = line_count - old_count
  removed = if changed.first_line == end_of(before, index, old_count) + added { 1 } else { 0 }
  after.size == before.size - removed and every i, now in after {
    old_index = if i >= index { i + removed } else { i }
    was = before[old_index]
    now.first_line == was.first_line + (if old_index > index { added } else { 0 })
      and now.title == was.title
      and now.first_measure == was.first_measure
      and (i == 0 or now.pause == was.pause)
  }
}

// Returns the movements after the one at this index has gained or lost lines, so that the part has
// `line_count` of them and not `old_count`. If it has none left, it's removed.
pub fn resized(
  movements: [Movement],
  index: Size,
  old_count: Size,
  line_count: Size,
) -> List<Movement> {
  proved require divide(movements, old_count) and index < movements.size
  proved require movements[index].first_line
    <= end_of(movements, index, old_count) + line_count - old_count

  claim are_resized(result, movements, index, old_count, line_count)

  if line_count == 0 { return [Movement {}] }

  var moved = copy movements
  for edit later in moved[index + 1..] { later.first_line += line_count - old_count }
  if moved[index].first_line == end_of(moved, index, line_count) { moved.remove(index) }
  moved[0].pause = 0
  moved
}

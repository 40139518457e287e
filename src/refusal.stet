// Why a part can't be made or changed as it was asked to be, and how the editor is told.
import ./book
import ./music { Line, Rest }

// A refusal gives a measure the number that it has in its movement.
pub type Refusal =
  | too_tall(index: Size)
  | too_many_pages
  | rests_too_long(index: Size)
  | no_such_measure(number: Int)
  | not_in_movement(index: Size, number: Int)
  | repeat_goes_nowhere(from: Int)
  | separates_signs(repeat_name: Text)
  | misplaced_movement(index: Size)
  | pause_at_start
  | nothing_to_join(index: Size)
  | overfills_first_half(half: Line)
  | overfills_second_half(half: Line)

// The refusal of a repeat that needs a measure past the end of the movement at this index.
pub fn past_the_end(movement_count: Size, index: Size, number: Int) -> Refusal {
  if movement_count == 1 { :no_such_measure(number) } else { :not_in_movement(index, number) }
}

// Lines and movements are numbered from 1 for the editor.
pub fn Refusal.message(self) -> Text {
  match self {
    :too_tall(index) => "Line {index + 1} would be too tall for the page."
    :too_many_pages => "A part can't go past page {book.max_page_number}."
    :rests_too_long(index) => "The rests of line {index + 1} are longer than the line."
    :no_such_measure(number) => "A repeat needs measure {number}, which is past the end."
    :not_in_movement(index, number) =>
      "A repeat needs measure {number}, which is outside movement {index + 1}."
    :repeat_goes_nowhere(from) => "Measure {from + 1} already follows measure {from}."
    :separates_signs(name) => "That would separate the two signs of the repeat {name}."
    :misplaced_movement(0) => "Movement 1 has to begin at line 1."
    :misplaced_movement(index) =>
      "Movement {index + 1} has to begin at one of the lines after movement {index}'s first."
    :pause_at_start => "Movement 1 can't have a pause."
    :nothing_to_join(0) => "Line 1 always begins movement 1, so it can't be joined."
    :nothing_to_join(index) => "Line {index + 1} doesn't begin a movement."
    :overfills_first_half(half) => "The rest before the cut doesn't fit the first half, which is {length_beside(half, half.opening_rest)}."
    :overfills_second_half(half) => "The rest after the cut doesn't fit the second half, which is {length_beside(half, half.closing_rest)}."
  }
}

// Says how long a half is, and how much of that its other rest takes.
fn length_beside(half: Line, other_rest: Rest) -> Text {
  length = "{(half.measures * half.beats_per_measure).with_noun("beat", "beats")} long"
  if other_rest == 0 { return length }
  "{length} and already rests for {other_rest.text().without_trailing_zeros()}"
}

// One answer in a form, and the ways to read it.
import ./book { Seconds, TurnTime }
import ./movement { Pause, Title, max_title_length }
import ./music { Beats, Line, Rest }

// A field starts empty, so that it can be typed over at once. Left empty, it means `current`.
pub data Field { label: Text, hint: Text, current: Text, typed: Text = "", columns: Size = 10 }

pub data Mistake { message: Text }

pub fn Field.answer(self) -> Str {
  if @typed.is_blank() { @current } else { @typed.trim() }
}

fn Field.mistake(self, expected: Str) -> Mistake {
  Mistake { message: "{@label} has to be {expected}." }
}

pub fn Field.whole_number(self, low: Int, high: Int) -> Int {
  claim if succeeds { low <= result <= high }

  if @answer().to_int() is some(number) and low <= number <= high { return number }
  fail @mistake("a whole number from {low} to {high}")
}

pub fn Field.turn_time(self) -> TurnTime {
  if Seconds.read(@answer()) is some(seconds) and TurnTime.of(seconds) is some(time) { return time }
  fail @mistake("from 0.1 to 600 seconds, in tenths")
}

pub fn Field.pause(self) -> Pause {
  if Seconds.read(@answer()) is some(seconds) and Pause.of(seconds) is some(time) { return time }
  fail @mistake("from 0 to 600 seconds, in tenths")
}

// A title may be empty, so typing only a space clears it.
pub fn Field.title(self) -> Title {
  text = if @typed.is_empty() { @current } else { @typed.trim() }
  Title.of(text)
    else fail @mistake("up to {max_title_length} characters, with no control characters")
}

// Reads a rest on this line: beats as in 1.5, measures as in 2m or 2m+1.5, or all of the line.
pub fn Field.rest(self, line: Line) -> Rest {
  parse_rest(@answer(), line) else fail @mistake("like 1.5 (beats), 2m (measures), 2m+1 or all")
}

fn parse_rest(text: Str, line: Line) -> Rest? {
  if text == "all" { return Rest.of(line.length()) }
  (before, some(after)) = text.cut('m') else return Rest.of(try Beats.read(text))

  measures = try u32.of(try before.trim().to_u64())
  more = after.trim().trim_prefix("+").trim()
  beats = if after.is_blank() { Rest(0) } else { try Rest.of(try Beats.read(more)) }
  Rest.of(Beats(Int(measures) * line.beats_per_measure) + beats)
}

// Writes a rest as `Field.rest` reads it.
pub fn rest_text(rest: Rest, line: Line) -> Text {
  if rest == line.length() { "all" } else { rest.text().without_trailing_zeros() }
}

// Music for the tests of every module.
import ./book { Paper }
import ./music { Height, Line, Rest }

// Four measures of four beats, and each beat lasts a second.
pub fn line(height: Height = 30, opening_rest: Rest = 0, closing_rest: Rest = 0) -> Line {
  Line { height, measures: 4, tempo: 60, opening_rest, closing_rest }
}

// Three lines of 30 mm fill a page exactly.
pub const small_paper = Paper { height: 120, margin: 10, gap: 5 }

// Music for the tests of every module.
import ./music { Height, Line, Rest }

// Four measures of four beats, and each beat lasts a second.
pub fn line(height: Height = 30, opening_rest: Rest = 0, closing_rest: Rest = 0) -> Line {
  Line { height, measures: 4, tempo: 60, opening_rest, closing_rest }
}

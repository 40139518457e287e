// Why the passages are just what counting.stet takes to be played.
part of timeline

proof fn Timeline.passages_are_played(self, step: Int) {
  claim is_played(@lines, step)
    == any notes in @passages { notes.start.units <= step < notes.end.units }
}

// How good an arrangement is.
import ./book { Seconds }
import ./part { Part }
import ./turns { Timing, tight_count }

// Costs are compared field by field, so no saving in paper makes up for a worse turn.
pub data Cost {
  tight_turns: Int = 0,
  missing: Seconds = 0,  // all the time that the tight turns lack
  foldouts: Int = 0,
  blank_pages: Int = 0,
  leaves: Int = 0,  // how many are turned to reach the last line
}

pub Cost is Ordered

pub fn Cost.plus(self, other: Cost) -> Cost {
  Cost {
    tight_turns: @tight_turns + other.tight_turns,
    missing: @missing + other.missing,
    foldouts: @foldouts + other.foldouts,
    blank_pages: @blank_pages + other.blank_pages,
    leaves: @leaves + other.leaves,
  }
}

pub fn of_turn(timing: Timing) -> Cost {
  if not timing.is_tight() { return Cost {} }
  Cost { tight_turns: 1, missing: timing.needed - timing.available }
}

pub fn of_part(part: Part) -> Cost {
  claim result.tight_turns == tight_count(turns.find(part))

  last = part.positions.last() else return Cost {}
  var cost = Cost {
    foldouts: part.book.spreads_with_foldout.size,
    blank_pages: part.pages_in_use().count(page => part.is_blank(page)),
    leaves: last.page.spread(),
  }

  for turn in turns.find(part) { cost = cost.plus(of_turn(turn.timing)) }
  cost
}

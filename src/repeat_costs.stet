// What the repeats add to the cost of a route, as the planner extends it by one spread at a time.
//
// A repeat's seconds depend on the turns in its rest, which may lie at both of its ends. So a route
// keeps count of those turns while it passes the repeat, and is charged once it's past.
import ./book { Pace }
import ./cost { Cost }
import ./part { Part }
import ./timeline { Timeline }
import ./turns { Jump }

// How many repeats may be counted at one break. Any other is planned as if it had its whole rest.
const max_counted = 16

// The turns that a route has made in the rest of each repeat that's counted at its last break.
pub type Counts = List<Int>

// `counted` and `charged` have a list of repeats for each line: those whose turns are counted at
// the break before it, and those whose cost is known once it has a spread. A repeat that can't be
// tight is in neither.
pub type RepeatCosts {
  pace: Pace,
  jumps: List<Jump>,
  counted: List<List<Size>>,
  charged: List<List<Size>>,
}

pub fn RepeatCosts.new(part: Part, timeline: Timeline) -> RepeatCosts {
  proved require turns.is_timeline_of(part, timeline)

  // Keep this a loop. With `jump_of` in a closure, a first proof takes 20 minutes longer.
  var jumps = List<Jump>()
  for index in 0..part.repeats.size { jumps.push(turns.jump_of(part, timeline, index)) }

  pace = part.book.pace
  var counted = List.filled(part.lines.size + 1, List<Size>())
  var charged = List.filled(part.lines.size, List<Size>())
  for index, jump in jumps {
    breaks_in_rest = jump.from_line - jump.first_line + jump.last_line - jump.to_line
    worst = jump.timing(pace, breaks_in_rest)
    if not worst.is_tight() { continue }

    (first, last) = (min(jump.first_line, jump.to_line), max(jump.from_line, jump.last_line))
    edit passed = counted[first + 1..last + 1]
    if worst != jump.timing(pace, 0) and passed.all(others => others.size < max_counted) {
      for edit others in passed { others.push(index) }
      charged[last].push(index)
    } else {
      charged[max(jump.from_line, jump.to_line)].push(index)
    }
  }

  RepeatCosts { pace, jumps, counted, charged }
}

// Returns the turns in a repeat's rest, up to the one before the spread of the lines `start..end`.
// Returns none if the route has both signs on one spread, so that the repeat needs no turn.
fn RepeatCosts.turns_in_rest(self, index: Size, counts: Counts, start: Size, end: Size) -> Int? {
  jump = @jumps[index]
  (earlier, later) = (min(jump.from_line, jump.to_line), max(jump.from_line, jump.to_line))
  if start <= earlier and later < end { return none }

  // A break past both signs is in the rest, so it was only left out if they shared a spread.
  count = if @counted[start].find(index) is some(at) { counts[at] } else { 0 }
  if later < start and count == 0 { none } else { count }
}

// Returns the cost of the repeats that are charged at the last line of the spread `start..end`.
pub fn RepeatCosts.charge(self, counts: Counts, start: Size, end: Size) -> Cost {
  var total = Cost {}
  for index in @charged[end - 1] {
    count = @turns_in_rest(index, counts, start, end) else continue
    total = total.plus(cost.of_turn(@jumps[index].timing(@pace, count)))
  }

  total
}

// Returns a route's counts once it has turned from the spread `start..end`.
pub fn RepeatCosts.after_turn(self, counts: Counts, start: Size, end: Size) -> Counts {
  @counted[end].map(index => {
    jump = @jumps[index]
    var count = @turns_in_rest(index, counts, start, end) else return 0
    if jump.first_line < end <= jump.from_line { count += 1 }
    if jump.to_line < end <= jump.last_line { count += 1 }
    count
  })
}

// Returns what the repeats that are counted at this line would cost, with no more turns in them.
pub fn RepeatCosts.owed(self, counts: Counts, line: Size) -> Cost {
  var total = Cost {}
  for at, index in @counted[line] {
    total = total.plus(cost.of_turn(@jumps[index].timing(@pace, counts[at])))
  }

  total
}

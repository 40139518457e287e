// Searches for the arrangement that costs least.
//
// Only the breaks between spreads matter to the player. So this finds the cheapest route from the
// first line to the last, where each step is one spread, and then shares each spread's lines among
// its pages. A spread uses no more pages than its lines need, and any other page in it is blank.
import ./book { Book, Page, PageNumber, Paper, Seconds }
import ./cost { Cost }
import ./music { Line }
import ./part { Part }
import ./refusal { Refusal }
import ./repeat_costs { Counts, RepeatCosts }
import ./timeline { Timeline }
import ./turns

// How many routes are continued from one line, where they differ in what they leave for repeats.
const max_routes = 32

// What the search may use, from the cheapest to print to the dearest.
pub table Remedy | title: Str      | allows_blank_pages: Bool | allows_foldouts: Bool {
  breaks         | "Better breaks" | false                    | false
  blank_pages    | "Blank pages"   | true                     | false
  foldouts       | "Foldouts"      | true                     | true
}

// Fills one page after another. `room` is the height that may be used on each.
data Stack { room: Int, gap: Int, pages: Int = 1, used: Int? = none }

fn Stack.add(edit self, line: Line) {
  @used = if @used is some(used) { used + @gap + line.height } else { line.height }
  if @used is some(used) and used > @room { (@pages, @used) = (@pages + 1, line.height) }
}

// A way to arrange all the lines before some line, which will begin a spread.
data Route {
  cost: Cost = Cost {},
  // Settles ties, in favor of pages that are about equally full.
  unevenness: Int = 0,
  // The leaves turned since the last note, which leave less time for the next turn.
  leaves_in_rest: Int = 0,
  // The turns that leave less time for repeats which aren't in `cost` yet.
  counts: Counts = [],
  // Where the last spread began, and which of the routes to there this one continues.
  previous: (Size, Size)? = none,
  // The next spread has two bound pages, unless it's page 1.
  bound_pages: Int = 2,
}

fn Route.is_as_good_as(self, other: Route) -> Bool {
  (@cost, @unevenness) <= (other.cost, other.unevenness)
    and @leaves_in_rest <= other.leaves_in_rest
    and every i in 0..@counts.size { @counts[i] <= other.counts[i] }
}

// `routes` has a list for each line, and one for the end of the part.
type Search {
  part: read Part,
  remedy: Remedy,
  // The rest at the start of each line, which the search asks for many times.
  rests: List<Seconds>,
  repeats: RepeatCosts,
  routes: List<List<Route>>,
}

fn Search.new(part: Part, remedy: Remedy) -> Search {
  timeline = Timeline.new(part.lines, part.repeats, part.movements)
  var routes = List.filled(part.lines.size + 1, List<Route>())
  routes[0].push(Route { bound_pages: 1 })
  if remedy.allows_blank_pages {
    routes[0].push(Route { cost: Cost { blank_pages: 1, leaves: 1 } })
  }

  Search {
    part,
    remedy,
    rests: List.filled_by(part.lines.size, line => timeline.rest_at_line(line)),
    repeats: RepeatCosts.new(part, timeline),
    routes,
  }
}

// The cost of a turn onto this line.
fn Search.cost_of_turn(self, line: Size, leaves_in_rest: Int) -> Cost {
  timing = turns.time_turn(@rests[line], @part.book.pace, 1, leaves_in_rest)
  cost.of_turn(timing).plus(Cost { leaves: 1 })
}

// Continues one route with each spread that could begin at `start`.
fn Search.extend(edit self, start: Size, route_index: Size) {
  route = @routes[start][route_index]
  paper = @part.book.paper
  var stack = Stack { room: paper.room(), gap: paper.gap }
  var filled = 0, leaves_in_rest = route.leaves_in_rest, so_far = route.cost
  for end in start + 1..=@part.lines.size {
    line = @part.lines[end - 1]
    stack.add(line)
    filled += line.height + paper.gap
    if not line.is_silent() { leaves_in_rest = 0 }
    so_far = so_far.plus(@repeats.charge(route.counts, start, end))

    foldouts = max(stack.pages - route.bound_pages, 0)
    if foldouts > (if @remedy.allows_foldouts { 1 } else { 0 }) { return }
    var step = Cost { foldouts }
    if end < @part.lines.size {
      step.blank_pages = max(route.bound_pages - stack.pages, 0)
      if step.blank_pages > 0 and not @remedy.allows_blank_pages { continue }
      step = step.plus(@cost_of_turn(end, leaves_in_rest))
    }

    empty = stack.pages * (paper.room() + paper.gap) - filled
    @keep(end, Route {
      cost: so_far.plus(step),
      unevenness: route.unevenness + empty * empty / stack.pages,
      leaves_in_rest: leaves_in_rest + 1,
      counts: @repeats.after_turn(route.counts, start, end),
      previous: (start, route_index),
    })
  }
}

// Keeps a route to this line, unless another is as good whatever follows.
fn Search.keep(edit self, line: Size, take route: Route) {
  edit routes = @routes[line]
  if routes.any(other => other.is_as_good_as(route)) { return }
  routes.retain(other => not route.is_as_good_as(other))
  routes.push(route)

  // Repeats that overlap can double the routes, so the one that looks dearest has to go.
  if routes.size > max_routes and not routes[0].counts.is_empty() {
    dearest = routes.find_max_by(
      kept => (kept.cost.plus(@repeats.owed(kept.counts, line)), kept.unevenness)
    ) else panic("there are several")
    routes.remove(dearest)
  }
}

// Returns the lines `start..end` of each spread on the cheapest route. Page 1 may have none.
fn cheapest_spreads(part: Part, remedy: Remedy) -> List<(Size, Size)> {
  var search = Search.new(part, remedy)
  for start in 0..part.lines.size {
    for route_index in 0..search.routes[start].size { search.extend(start, route_index) }
  }

  var spreads = List<(Size, Size)>(), end = part.lines.size
  var route = search.routes[end].min_by(last => (last.cost, last.unevenness))
    else panic("filling each page in turn is always a route")
  while route.previous is some((start, route_index)) {
    spreads.push((start, end))
    (route, end) = (search.routes[start][route_index], start)
  }

  if route.bound_pages == 2 { spreads.push((0, 0)) }
  spreads.reversed()
}

// Returns each line's page, counted from 1, when pages are filled to this height.
fn stack_up(lines: [Line], room: Int, gap: Int) -> List<Int> {
  var stack = Stack { room, gap }, pages = List<Int>()
  for line in lines {
    stack.add(line)
    pages.push(stack.pages)
  }

  pages
}

// Like `stack_up`, on as few pages as possible, but with the fullest page as empty as it can be.
fn share_evenly(lines: [Line], paper: Paper) -> List<Int> {
  fewest = stack_up(lines, paper.room(), paper.gap)
  tallest = lines.map(line => line.height).max() else return []
  for room in tallest..paper.room() {
    pages = stack_up(lines, room, paper.gap)
    if pages.last() == fewest.last() { return pages }
  }

  fewest
}

pub fn plan(part: Part, remedy: Remedy) -> Part {
  claim if succeeds { result.has_music_of(part) }

  var book = Book { ..part.book, spreads_with_foldout: [] }, wanted = List<Page>()
  for spread, (start, end) in cheapest_spreads(part, remedy) {
    right = PageNumber.of(2 * spread + 1) else fail Refusal.too_many_pages
    pages = Book { spreads_with_foldout: [spread] }.spread_of(Page { number: right })
    wanted.extend(share_evenly(part.lines[start..end], book.paper).map(nth => pages[nth - 1]))
    if wanted.last() is some(last) and last.is_foldout { book.spreads_with_foldout.push(spread) }
  }

  part.moved_to(book, wanted)
}

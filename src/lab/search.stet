// Searches for the largest group of samples that can join the oldest one.
//
// Taking them in turn isn't enough, since one awkward sample can shut out many. So this tries each
// setting that could be best, and at each one, the ways to keep its incompatible alloys apart. It
// only proposes: the planner tests each sample again as it builds the load.
import ./alloy { Alloys, are_incompatible }
import ./setting { Window }

// A sample that could share a load with the oldest. `at` is its position in the queue, and `window`
// has the settings that suit them both.
pub data Candidate { at: Size, window: Window, alloy: Text }

// `chosen` has positions in the queue, in order. If the search is complete, no group is better.
pub data Proposal { chosen: List<Size>, is_complete: Bool }

// Choosing among alloys is NP-hard, and other writes wait for a claim, so the search has a budget.
// A step is one look at a candidate, and this many take a fraction of a second.
pub const usual_steps = 30_000_000

// Returns a group of at most `room` candidates, which is `known` unless there's a better one. The
// candidates have to be in the queue's order.
pub fn best_group(
  candidates: [Candidate],
  alloys: Alloys,
  room: Size,
  known: [Size],
  max_steps: Int,
) -> Proposal {
  var numbers = Map<Text, Size>(), entrants = List<(Entrant, Window)>()
  for candidate in candidates {
    unused = numbers.size
    alloy = numbers.get_or_insert(candidate.alloy, unused)
    entrants.push((Entrant { at: candidate.at, alloy }, candidate.window))
  }

  names = numbers.keys()
  clashes = names.map(a => names.map(b => are_incompatible(alloys, a, b)))
  var search = Search { room, clashes, best: known, steps_left: max_steps }
  search.try_settings(entrants) catch OutOfSteps(_) {
    return Proposal { chosen: search.best, is_complete: false }
  }

  Proposal { chosen: search.best, is_complete: true }
}

// A candidate whose alloy is an index into `Search.clashes`.
data Entrant { at: Size, alloy: Size }

type Search { room: Size, clashes: List<List<Bool>>, best: List<Size>, steps_left: Int }
type OutOfSteps {}

fn Search.spend(edit self, steps: Size) {
  if steps > @steps_left { fail OutOfSteps {} }
  @steps_left -= steps
}

fn Search.try_settings(edit self, entrants: [(Entrant, Window)]) {
  for celsius in crowded_points(entrants.map(((_, window)) => celsius_span(window))) {
    at_heat = entrants.filter(((_, window)) => celsius_span(window).has(celsius))
    @spend(entrants.size + at_heat.size * steps_to_sort_one)

    for minutes in crowded_points(at_heat.map(((_, window)) => minutes_span(window))) {
      @spend(at_heat.size)
      @try_alloys(at_heat.filter_map(((entrant, window)) => {
        if minutes_span(window).has(minutes) { entrant } else { none }
      }))
    }
  }
}

// One setting suits all of these, so only their alloys and the room can keep any out.
fn Search.try_alloys(edit self, take entrants: List<Entrant>) {
  loop {
    // No group of them is better than the oldest ones that there's room for.
    oldest = entrants.first_items(@room)
    if not @is_improved_by(oldest) { return }

    alloy = @clashing_alloy(oldest) else {
      @best = oldest.map(entrant => entrant.at)
      return
    }

    // Either this alloy stays and all that clash with it go, or else it goes.
    @spend(2 * entrants.size)

    // allow(may-not-terminate): each level has at least one alloy fewer, and spends steps.
    @try_alloys(entrants.filter(other => other.alloy == alloy or not @clashes[alloy][other.alloy]))
    entrants.retain(other => other.alloy != alloy)
  }
}

// A larger group is better. Between equals, it's the one that's older where they first differ.
fn Search.is_improved_by(self, group: [Entrant]) -> Bool {
  if group.size != @best.size { return group.size > @best.size }
  for i, entrant in group {
    if entrant.at != @best[i] { return entrant.at < @best[i] }
  }

  false
}

// Returns an alloy in the group that's incompatible with another in it.
fn Search.clashing_alloy(edit self, group: [Entrant]) -> Size? {
  var seen = List<Size>()
  for entrant in group {
    @spend(seen.size + 1)
    if seen.has(entrant.alloy) { continue }
    if seen.first_where(alloy => @clashes[entrant.alloy][alloy]) is some(alloy) { return alloy }
    seen.push(entrant.alloy)
  }

  none
}

data Span { low: Int, high: Int }

fn Span.has(self, point: Int) -> Bool { @low <= point <= @high }

fn celsius_span(window: Window) -> Span {
  Span { low: window.min_celsius.units, high: window.max_celsius.units }
}

fn minutes_span(window: Window) -> Span {
  Span { low: window.min_minutes, high: window.max_minutes }
}

// Roughly what `crowded_points` costs for each span.
const steps_to_sort_one = 16

// Returns the points where a span is the first to end since another began. The spans that cover any
// other point all cover one of these too, so no other is worth trying.
fn crowded_points(spans: [Span]) -> List<Int> {
  lows = spans.map(span => span.low).sorted()
  var points = List<Int>(), begun = 0
  for high in spans.map(span => span.high).sorted() {
    if begun < lows.size and lows[begun] <= high {
      points.push(high)
      begun = lows.partition_point(low => low <= high)
    }
  }

  points
}

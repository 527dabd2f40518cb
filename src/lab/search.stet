// Searches for the largest group of samples that can join the oldest one.
//
// Taking them in turn isn't enough, since one awkward sample can shut out many. So this halves the
// settings until one suits all who are left, and there tries the ways to keep incompatible alloys
// apart. It skips whatever can't beat its best group. It only proposes: the planner tests each
// sample again as it builds the load.
import ./alloy { Alloys, are_incompatible }
import ./setting { Window }
import ./treatment { Degrees }

// A sample that could share a load with the oldest. `at` is its position in the queue, and `window`
// has the settings that suit them both.
pub data Candidate { at: Size, window: Window, alloy: Text }

// `chosen` has positions in the queue, in order. If the search is complete, no group is better.
pub data Proposal { chosen: List<Size>, is_complete: Bool }

// Choosing among alloys is NP-hard, and other writes wait for a claim, so each pass has a budget.
// A step is one look at a candidate, and this many take a fraction of a second.
pub const usual_steps = 30_000_000

// Roughly what these jobs cost for each item.
const steps_to_sort_one = 16
const steps_to_cut_one = 8

// Returns a group of at most `room` candidates, which is `known` unless there's a better one. The
// candidates have to be in the queue's order.
pub fn best_group(
  candidates: [Candidate],
  alloys: Alloys,
  room: Size,
  known: [Size],
  max_steps: Int,
) -> Proposal {
  var numbers = Map<Text, Size>(), entrants = List<(Entrant, Window)>()
  for candidate in candidates {
    unused = numbers.size
    alloy = numbers.get_or_insert(candidate.alloy, unused)
    entrants.push((Entrant { at: candidate.at, alloy }, candidate.window))
  }

  names = numbers.keys()
  clashes = names.map(a => names.map(b => are_incompatible(alloys, a, b)))
  var search = Search { room, clashes, best: known }

  // The quick pass keeps one setting's tangle of alloys from hiding a good group at another.
  _ = search.make_pass(entrants, :quick, max_steps)
  is_complete = search.make_pass(entrants, :thorough, max_steps)
  Proposal { chosen: search.best, is_complete }
}

// A candidate whose alloy is an index into `Search.clashes`.
data Entrant { at: Size, alloy: Size }

type Search { room: Size, clashes: List<List<Bool>>, best: List<Size>, steps_left: Int = 0 }
type OutOfSteps {}

// A quick pass tries one choice of alloys, and a thorough one tries them all.
type Pass = quick | thorough

// Returns false if it ran out of steps.
fn Search.make_pass(edit self, entrants: [(Entrant, Window)], pass: Pass, max_steps: Int) -> Bool {
  @steps_left = max_steps
  @try_settings(entrants, pass) catch OutOfSteps(_) { return false }
  true
}

fn Search.spend(edit self, steps: Size) {
  if steps > @steps_left { fail OutOfSteps {} }
  @steps_left -= steps
}

fn Search.try_settings(edit self, entrants: [(Entrant, Window)], pass: Pass) {
  while @better_group(entrants.map(((entrant, _)) => entrant), pass) is some(group) {
    @spend(steps_to_cut_one * entrants.size)
    cut = cleanest_cut(entrants) else {
      @best = group
      continue
    }

    below = entrants.filter(((_, window)) => cut.has_below(window))
    var above = entrants.filter(((_, window)) => cut.has_above(window))
    for edit entrant in above { cut.trim_below(edit entrant.1) }
    for side in if below.size >= above.size { [below, above] } else { [above, below] } {
      // allow(may-not-terminate): each side has fewer entrants or fewer settings, and spends steps.
      @try_settings(side, pass)
    }

    return
  }
}

// Returns a group that would beat the best so far, if only alloys and room could keep anyone out.
fn Search.better_group(edit self, take entrants: List<Entrant>, pass: Pass) -> List<Size>? {
  if pass is :quick { @keep_commonest_alloys(edit entrants) }
  loop {
    // No group of them is better than the oldest ones, taking as many as might fit.
    oldest = entrants.first_items(@most_that_fit(entrants))
    if not @is_improved_by(oldest) { return none }
    alloy = @clashing_alloy(oldest) else return oldest.map(entrant => entrant.at)

    // Either this alloy stays and all that clash with it go, or else it goes.
    @spend(2 * entrants.size)
    with_alloy = entrants.filter(other => other.alloy == alloy or not @clashes[alloy][other.alloy])

    // allow(may-not-terminate): each level has at least one alloy fewer, and spends steps.
    if @better_group(with_alloy, pass) is some(group) { return group }
    entrants.retain(other => other.alloy != alloy)
  }
}

// Drops each alloy that clashes with a commoner one that's kept.
fn Search.keep_commonest_alloys(edit self, edit entrants: List<Entrant>) {
  var kept = List<Size>(), is_kept = List.filled(@clashes.size, false)
  for (alloy, _) in @count_alloys(entrants) {
    @spend(kept.size)
    if kept.any(other => @clashes[alloy][other]) { continue }
    kept.push(alloy)
    is_kept[alloy] = true
  }

  entrants.retain(entrant => is_kept[entrant.alloy])
}

// Returns a size that no group of these can exceed. It sorts their alloys into sets of rivals,
// which all clash with each other, so a group has at best the commonest alloy of each set.
fn Search.most_that_fit(edit self, entrants: [Entrant]) -> Size {
  var sets = List<List<Size>>(), most = 0
  for seen, (alloy, count) in @count_alloys(entrants) {
    @spend(seen)
    if sets.find_where(rivals => rivals.all(rival => @clashes[alloy][rival])) is some(at) {
      sets[at].push(alloy)
    } else {
      sets.push([alloy])
      most += count
    }
  }

  min(most, @room)
}

// Returns each alloy among them with its number of entrants, commonest first.
fn Search.count_alloys(edit self, entrants: [Entrant]) -> List<(Size, Size)> {
  var counts: List<Size> = List.filled(@clashes.size, 0), present = List<Size>()
  for entrant in entrants {
    if counts[entrant.alloy] == 0 { present.push(entrant.alloy) }
    counts[entrant.alloy] += 1
  }

  @spend(entrants.size + steps_to_sort_one * present.size)
  present.map(alloy => (alloy, counts[alloy])).sorted_by(((_, count)) => -count)
}

// A larger group is better. Between equals, it's the one that's older where they first differ.
fn Search.is_improved_by(self, group: [Entrant]) -> Bool {
  if group.size != @best.size { return group.size > @best.size }
  for i, entrant in group {
    if entrant.at != @best[i] { return entrant.at < @best[i] }
  }

  false
}

// Returns an alloy in the group that's incompatible with another in it.
fn Search.clashing_alloy(edit self, group: [Entrant]) -> Size? {
  var seen = List<Size>()
  for entrant in group {
    @spend(seen.size + 1)
    if seen.has(entrant.alloy) { continue }
    if seen.first_where(alloy => @clashes[entrant.alloy][alloy]) is some(alloy) { return alloy }
    seen.push(entrant.alloy)
  }

  none
}

type Axis = celsius | minutes
data Span { low: Int, high: Int }

fn Axis.span(self, window: Window) -> Span {
  match self {
    :celsius => Span { low: window.min_celsius.units, high: window.hottest().units }
    :minutes => Span { low: window.min_minutes, high: window.longest() }
  }
}

// Divides the settings into those up to `point` and those past it. A window may be on both sides.
data Cut { axis: Axis, point: Int }

fn Cut.has_below(self, window: Window) -> Bool { @axis.span(window).low <= @point }
fn Cut.has_above(self, window: Window) -> Bool { @axis.span(window).high > @point }

// Drops the settings that are below the cut. With ramps, that also shrinks the window along the
// other axis. There's no need to trim above one, since less heat or time never lengthens a run.
fn Cut.trim_below(self, edit window: Window) {
  match @axis {
    :celsius => window.min_celsius = max(window.min_celsius, Degrees.units(@point + 1))
    :minutes => window.min_minutes = max(window.min_minutes, @point + 1)
  }
}

// Returns none if one setting is in all the windows.
fn cleanest_cut(entrants: [(Entrant, Window)]) -> Cut? {
  spans = Axis.all.map(axis => entrants.map(((_, window)) => axis.span(window)))
  var cuts = Axis.all.filter_map(axis => middle_cut(spans[Int(axis)], axis))

  // With ramps, windows can overlap along each axis and still share no setting: one needs heat,
  // another needs time, and a third can't take both.
  if cuts.is_empty() and not share_a_setting(entrants) {
    cuts = Axis.all.filter_map(axis => cut_between_starts(spans[Int(axis)], axis))
  }

  cuts.min_by(cut => spans[Int(cut.axis)].count(span => span.low <= cut.point < span.high))
}

fn share_a_setting(entrants: [(Entrant, Window)]) -> Bool {
  var common = entrants.first()?.1 else return true
  for (_, window) in entrants { common = common.overlap(window) else return false }
  true
}

// Cuts halfway between the first window to end and the last to begin, if those don't overlap.
fn middle_cut(spans: [Span], axis: Axis) -> Cut? {
  first_end = try spans.map(span => span.high).min()
  last_start = try spans.map(span => span.low).max()
  if last_start <= first_end { return none }
  Cut { axis, point: first_end + (last_start - first_end) / 2 }
}

// Cuts halfway between the first window to begin and the last, if they don't begin together.
fn cut_between_starts(spans: [Span], axis: Axis) -> Cut? {
  middle_cut(spans.map(span => Span { ..span, high: span.low }), axis)
}

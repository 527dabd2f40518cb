// Chooses the samples and the setting for a furnace's next load.
import ./alloy { Alloys, are_incompatible }
import ./furnace { Furnace }
import ./sample { Sample }
import ./search { Candidate }
import ./setting { Setting, Window, window_for }

// `chosen` has positions in the queue, and begins with the oldest. `is_fullest` is false if the
// search gave up, so that a larger load might exist.
pub data Plan { setting: Setting, chosen: List<Size>, is_fullest: Bool }

// `queue` has the waiting samples, oldest first. Returns none if the furnace can run none of them.
pub fn plan_load(
  furnace: Furnace,
  queue: [Sample],
  alloys: Alloys,
  max_steps: Int = search.usual_steps,
) -> Plan? {
  claim if result is some(plan) {
    every at in plan.chosen { at < queue.size and plan.setting.suits(furnace, queue[at]) }
  }

  claim if result is some(plan) { can_share(queue, alloys, plan.chosen) }
  claim if result is some(plan) { 1 <= plan.chosen.size <= furnace.capacity }

  // If any setting would suit a sample, there's a load, and no younger request leads it.
  claim every at in 0..queue.size {
    every setting: Setting {
      if setting.suits(furnace, queue[at]) { result is some(plan) and plan.chosen[0] <= at }
    }
  }

  // Even if the search gave up, no sample is left out that could have been added.
  claim if result is some(plan) {
    every at in 0..queue.size { not could_join(furnace, queue, alloys, plan.chosen, at) }
  }

  oldest = try queue.find_where(sample => window_for(furnace, sample) is not none)
  everyone: List<Size> = List.filled_by(queue.size, at => at)
  in_turn = fill(furnace, queue, alloys, oldest, everyone)
  if in_turn.is_fullest { return in_turn }

  candidates = candidates_to_join(furnace, queue, alloys, oldest)
  best = search.best_group(candidates, alloys, furnace.capacity - 1, in_turn.chosen[1..], max_steps)

  // If the search gave up, its group may still have room for someone else.
  searched = fill(furnace, queue, alloys, oldest, best.chosen + everyone)
  Plan { ..searched, is_fullest: searched.is_fullest or best.is_complete }
}

fn candidates_to_join(
  furnace: Furnace,
  queue: [Sample],
  alloys: Alloys,
  oldest: Size,
) -> List<Candidate> {
  limits = window_for(furnace, queue[oldest]) else panic("the furnace can run the oldest sample")
  var candidates = List<Candidate>()
  for at in oldest + 1..queue.size {
    own = window_for(furnace, queue[at]) else continue
    window = limits.overlap(own) else continue
    if not are_incompatible(alloys, queue[oldest].alloy, queue[at].alloy) {
      candidates.push(Candidate { at, window, alloy: queue[at].alloy })
    }
  }

  candidates
}

// Starts a load with `first`, and then adds each of `offered` that still fits.
fn fill(furnace: Furnace, queue: [Sample], alloys: Alloys, first: Size, offered: [Size]) -> Plan {
  claim every at in result.chosen { at < queue.size and result.setting.suits(furnace, queue[at]) }
  claim can_share(queue, alloys, result.chosen)
  claim 1 <= result.chosen.size <= furnace.capacity and result.chosen[0] == first
  claim every at in offered { not could_join(furnace, queue, alloys, result.chosen, at) }

  var window = window_for(furnace, queue[first]) else panic("the furnace can run the first sample")
  var chosen: List<Size> = [first]
  for done, next in offered {
    invariant every at in offered[..done] { not could_join(furnace, queue, alloys, chosen, at) }
    invariant every setting: Setting {
      if suits_each(setting, furnace, queue, chosen) { window.has(setting) }
    }

    invariant every at in chosen { at < queue.size and all_suit(window, furnace, queue[at]) }

    if chosen.size == furnace.capacity { break }
    own = window_for(furnace, queue[next]) else continue
    narrowed = window.overlap(own) else continue
    clashes =
      chosen.any(at => at == next or are_incompatible(alloys, queue[at].alloy, queue[next].alloy))
    if clashes { continue }
    chosen.push(next)
    window = narrowed
  }

  Plan { setting: window.safest(), chosen, is_fullest: chosen.size == furnace.capacity }
}

spec fn all_suit(window: Window, furnace: Furnace, sample: Sample) -> Bool {
  every setting: Setting {
    if window.has(setting) { setting.suits(furnace, sample) }
  }
}

spec fn suits_each(setting: Setting, furnace: Furnace, queue: [Sample], chosen: [Size]) -> Bool {
  every at in chosen { at < queue.size and setting.suits(furnace, queue[at]) }
}

// Whether the load would still be allowed with `other` added, at any setting at all.
pub spec fn could_join(
  furnace: Furnace,
  queue: [Sample],
  alloys: Alloys,
  chosen: [Size],
  other: Int,
) -> Bool {
  0 <= other < queue.size
    and chosen.size < furnace.capacity
    and (every at in chosen {
      at != other
        and at < queue.size
        and not are_incompatible(alloys, queue[at].alloy, queue[other].alloy)
    })
    and any setting: Setting {
      setting.suits(furnace, queue[other]) and suits_each(setting, furnace, queue, chosen)
    }
}

// No sample is chosen twice, and no two have incompatible alloys.
spec fn can_share(queue: [Sample], alloys: Alloys, chosen: [Size]) -> Bool {
  (every at in chosen { at < queue.size }) and every i in 0..chosen.size {
    every j in 0..i {
      chosen[j] != chosen[i]
        and not are_incompatible(alloys, queue[chosen[j]].alloy, queue[chosen[i]].alloy)
    }
  }
}

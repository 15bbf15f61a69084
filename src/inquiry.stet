// Finds the one person without whom it would have been fine. Guesswork picks the suspects, but only
// reruns of the whole crossing can convict one.
import parallel
import ./crossing {
  Crossing, after, calm_sway, cross, duration, goes_wild, judged_by_its_ticks, stays_calm,
}
import ./crowd { gather, is_lined_up, reweighed, without }
import ./walker { Walker }

// Between these ticks nearly everyone is on the bridge, so that a crowd that tips is seen to.
const earliest_tipping = 500
const latest_tipping = 660

const ringleaders = 12  // The suspects come from about this many who are the first into step.
const suspects_per_crowd = 3
const crowds_per_batch = 32

// The bridge is wild with him and calm without him, and still wild without any one other person.
spec fn is_to_blame(crowd: [Walker], culprit: Size) -> Bool {
  culprit < crowd.size
    and cross(crowd).was_wild()
    and cross(without(crowd, culprit)).was_calm()
    and every other in 0..crowd.size { other == culprit or cross(without(crowd, other)).was_wild() }
}

// The same, of what happens tick by tick in each of those crossings.
spec fn blame_is_earned(crowd: [Walker], culprit: Size) -> Bool {
  culprit < crowd.size
    and goes_wild(crowd)
    and stays_calm(without(crowd, culprit))
    and every other in 0..crowd.size { other == culprit or goes_wild(without(crowd, other)) }
}

// He's in step by the time that a dozen people first are.
spec fn is_among_first_into_step(crowd: [Walker], culprit: Size) -> Bool {
  any tick in 1..=duration {
    after(crowd, tick - 1).most_in_step < 12
      and after(crowd, tick).walkers.get(culprit) is some(him)
      and him.is_in_step()
  }
}

pub type Verdict {
  pub readonly crowd_number: Int,
  pub readonly crowd: List<Walker>,
  pub readonly culprit: Size,
}
  claim is_lined_up(@crowd)
  claim is_to_blame(@crowd, @culprit)
  claim blame_is_earned(@crowd, @culprit)
  claim is_among_first_into_step(@crowd, @culprit)

// Goes through a seed's crowds until one has a single culprit, which takes a few hundred of them.
// The earliest wins, so the answer doesn't depend on how many cores share the work.
pub fn investigate(seed: Int) -> Verdict uses nothing {
  var first = 0
  loop {
    verdicts = parallel.filled_by(crowds_per_batch, at => try_crowd(seed, first + at))
    for verdict in take verdicts {
      if verdict is some(found) { return found }
    }

    first += crowds_per_batch
  }
}

// Returns none if this crowd's suspects are all acquitted.
pub fn try_crowd(seed: Int, crowd_number: Int) -> Verdict? {
  crowd = try near_tipping_point(gather(seed, crowd_number))
  suspects = suspects_in(crowd)
  for culprit in suspects {
    if not cross(without(crowd, culprit)).was_calm() { continue }

    // If the blame is shared, it's usually with another suspect, which spares hundreds of reruns.
    if suspects.any(other => is_shared(crowd, culprit, other)) { return none }
    return if convict(crowd, culprit) { Verdict { crowd_number, crowd, culprit } } else { none }
  }

  none
}

// Few crowds tip by less than one person's worth, so this tries the same people a little heavier
// and lighter. It returns the heaviest that it finds to be calm without their prime suspect.
fn near_tipping_point(crowd: [Walker]) -> List<Walker>? {
  claim if is_lined_up(crowd) and result is some(tipping) { is_lined_up(tipping) }

  others = without(crowd, try suspects_in(crowd).first())
  var light = 0.85, heavy = 1.1
  for _ in 0..7 {
    middle = (light + heavy) / 2.0
    if cross(reweighed(others, middle)).was_calm() { light = middle } else { heavy = middle }
  }

  reweighed(crowd, light)
}

// Whether leaving out another person would also have stopped the wild swinging.
fn is_shared(crowd: [Walker], suspect: Size, other: Size) -> Bool {
  other != suspect and not cross(without(crowd, other)).was_wild()
}

// Reruns the crossing with everyone, and without each person in turn.
fn convict(crowd: [Walker], suspect: Size) -> Bool {
  require suspect < crowd.size
  claim result == is_to_blame(crowd, suspect)
  claim if result { blame_is_earned(crowd, suspect) }

  proof judged_by_its_ticks(crowd)
  proof judged_by_its_ticks(without(crowd, suspect))
  prove every other in 0..crowd.size {
    if cross(without(crowd, other)).was_wild() { goes_wild(without(crowd, other)) }
  } by {
    judged_by_its_ticks(without(crowd, other))
  }

  if not cross(crowd).was_wild() or not cross(without(crowd, suspect)).was_calm() { return false }
  shared = parallel.filled_by(crowd.size, other => is_shared(crowd, suspect, other))
  not shared.has(true)
}

// Of the first people to fall into step, those whose feet did the most work on the deck shortly
// before it tipped. So the neighbors of whoever is convicted will be seen to follow his lead.
fn suspects_in(crowd: [Walker]) -> List<Size> {
  claim every suspect in result { is_among_first_into_step(crowd, suspect) }

  var crossing = Crossing(crowd), work = List.filled(crowd.size, 0.0), ticks = 0
  while crossing.most_in_step < ringleaders {
    invariant 0 <= ticks <= latest_tipping and identical(crossing, after(crowd, ticks))
    invariant ticks == 0 or after(crowd, ticks - 1).most_in_step < ringleaders

    if ticks == latest_tipping { return [] }
    if crossing.worst_sway <= calm_sway {
      for at, walker in crossing.walkers {
        // Old work is forgotten at about the rate at which the deck's damping undoes it.
        work[at] = 0.994 * work[at] + walker.push(crossing.deck) * crossing.deck.velocity
      }
    }

    crossing.step()
    ticks += 1
  }

  if ticks < earliest_tipping { return [] }

  var suspects = List<Size>()
  for at, walker in crossing.walkers {
    if walker.is_in_step() { suspects.push(at) }
  }

  suspects.sort_by(at => -work[at])
  suspects.truncate(suspects_per_crowd)
  suspects
}

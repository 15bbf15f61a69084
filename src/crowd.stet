// Makes crowds from a seed, and takes people out of them.
import math { tau }
import random
import ./walker { Walker, lanes }

// This many people are at the bridge's tipping point: about half of such crowds set it swinging.
const rows = 30
const row_spacing = 0.95

pub spec fn is_lined_up(crowd: [Walker]) -> Bool { crowd.size == 300 and all_are_ready(crowd) }

// Everyone is on the near bank and has no rhythm yet. A ticket is its holder's place in the list,
// which the card relies on when it hands the culprit his belonging.
spec fn all_are_ready(crowd: [Walker]) -> Bool {
  every at, walker in crowd {
    walker.ticket == at
      and walker.position <= 0.0
      and walker.unison == 0.0
      and 1.0 <= walker.speed <= 2.0
  }
}

// One of a seed's endless series of crowds, lined up on the near bank. Each person has a weight, a
// cadence and a foot to start on that owe nothing to anyone else's.
pub fn gather(seed: Int, number: Int) -> List<Walker> {
  claim is_lined_up(result)

  var rng = random.stream(seed, number), crowd = List<Walker>()

  // A lane keeps one speed, so that nobody walks through the person ahead.
  var speeds = List<F64>()
  for _ in 0..lanes {
    invariant every speed in speeds { 1.0 <= speed <= 2.0 }

    speeds.push(1.36 + 0.08 * rng.float())
  }

  for row in 0..rows {
    invariant crowd.size == row * lanes and all_are_ready(crowd)

    for lane in 0..lanes {
      invariant crowd.size == row * lanes + lane and all_are_ready(crowd)

      prove F64(row) >= 0.0
      kilograms = 50.0 + 70.0 * rng.float().powi(2)
      crowd.push(Walker {
        ticket: crowd.size,
        lane,
        speed: speeds[lane],
        cadence: tau * (0.9 + 0.05 * rng.normal()),
        footfall: 0.4 * kilograms,
        position: -row_spacing * (F64(row) + 0.4 * rng.float()),
        phase: tau * rng.float(),
      })
    }
  }

  crowd
}

// The same crowd with everyone's weight multiplied by `factor`.
pub fn reweighed(crowd: [Walker], factor: F64) -> List<Walker> {
  claim if is_lined_up(crowd) { is_lined_up(result) }

  crowd.map(walker => Walker { ..walker, footfall: walker.footfall * factor })
}

// The same crowd with a gap where one person stood.
pub fn without(crowd: [Walker], absent: Size) -> List<Walker> {
  require absent < crowd.size
  claim result.size == crowd.size - 1
  claim every at in 0..absent { identical(result[at], crowd[at]) }
  claim every at in absent..result.size { identical(result[at], crowd[at + 1]) }

  var rest = copy crowd
  _ = rest.remove(absent)
  rest
}

import math { tau }
import ./crowd

test "with no weight in the footsteps, the deck never moves and nobody changes step" {
  start = crowd.gather(1, 0).map(walker => Walker { ..walker, footfall: 0.0 })
  end = cross(start)
  expect end.worst_sway == 0.0 and end.was_calm()
  for at, walker in end.walkers {
    expect walker.phase.is_near(start[at].phase + 54.0 * walker.cadence, 0.000001)
  }
}

test "a thin crowd is calm, a double one is wild, and an empty bridge is still" {
  expect cross(crowd.gather(1, 0)[..40]).was_calm()
  expect cross(crowd.gather(1, 0) + crowd.gather(2, 0)).was_wild()
  expect cross([]).worst_sway == 0.0
}

test "crowds are near the tipping point: some tip it and some don't" {
  set_time_limit(120s)
  ends = List.filled_by(16, number => cross(crowd.gather(5, number)))
  expect ends.count(end => end.was_wild()) >= 4
  expect ends.count(end => end.was_calm()) >= 4
}

test "a crossing isn't calm while anyone is still on their way" {
  start = crowd.gather(1, 0)[..3].map(walker => Walker { ..walker, speed: 0.1 })
  expect not cross(start).was_calm()
}

data PlainEnd {
  offset: F64,
  places: List<F64>,
  phases: List<F64>,
  unisons: List<F64>,
  worst_sway: F64,
  most_in_step: Int,
}

// The model's equations written out plainly, with angles and numbers of their own.
fn plain_crossing(start: [Walker], steps: Int) -> PlainEnd {
  (dt, omega) = (0.04, 0.9 * tau)
  var x = 0.0, v = 0.0
  var places = start.map(walker => walker.position), phases = start.map(walker => walker.phase)
  var unisons = List.filled(start.size, 0.0), worst_sway = 0.0, most_in_step = 0
  for _ in 0..steps {
    amplitude = x.hypot(v / omega)
    deck_phase = (v / omega).atan2(-x)
    var force = 0.0
    for i, walker in start {
      shape = max(0.0, 1.0 - (places[i] / 20.0 - 1.0).powi(2))
      excess = max(0.0, shape * amplitude - 0.008)
      force += shape * walker.footfall * (1.0 + min(0.5, excess / 0.104)) * phases[i].sin()
      timing = if excess > 0.0 { (deck_phase - phases[i]).cos() } else { 0.0 }
      unisons[i] += dt * (timing - unisons[i]) / 1.2
      phases[i] += dt * (walker.cadence + min(1.2, excess * 400.0) * (deck_phase - phases[i]).sin())
      delay = if places[i] < 40.0 { ((amplitude - 0.015) / 0.065).clamp(0.0, 1.0) } else { 0.0 }
      places[i] += dt * walker.speed * (1.0 - 0.92 * delay)
    }

    x += v * dt / 2.0
    v += dt * (force / 22_000.0 - 0.06 * omega * v - omega * omega * x)
    x += v * dt / 2.0
    worst_sway = max(worst_sway, x.hypot(v / omega))
    most_in_step = max(most_in_step, unisons.count(unison => unison > 0.7))
  }

  PlainEnd { offset: x, places, phases, unisons, worst_sway, most_in_step }
}

test "a whole crossing matches the plain equations" {
  set_time_limit(120s)
  start = crowd.gather(5, each(0..4))
  end = cross(start)
  plain = plain_crossing(start, 1350)
  expect end.deck.offset.is_near(plain.offset, 0.000001)
  expect end.worst_sway.is_near(plain.worst_sway, 0.000001)
  expect end.most_in_step == plain.most_in_step
  for at, walker in end.walkers {
    expect walker.position.is_near(plain.places[at], 0.000001)
    expect walker.phase.is_near(plain.phases[at], 0.000001)
    expect walker.unison.is_near(plain.unisons[at], 0.000001)
    expect walker.is_in_step() == (plain.unisons[at] > 0.7)
  }
}

// What holds across the ticks of a crossing.
part of crossing

pub proof fn judged_by_its_ticks(crowd: [Walker]) {
  claim cross(crowd).was_calm() == stays_calm(crowd)
  claim if cross(crowd).was_wild() { goes_wild(crowd) }

  records_are_true(crowd, duration)
}

proof fn records_are_true(crowd: [Walker], ticks: Size) {
  claim (after(crowd, ticks).worst_sway <= 0.01)
    == every tick in 1..=ticks { after(crowd, tick).deck.sway() <= 0.01 }
  claim if after(crowd, ticks).worst_sway >= 0.1 {
    any tick in 1..=ticks { after(crowd, tick).deck.sway() >= 0.1 }
  }

  claim every tick in 1..=ticks {
    headcount_in_step(after(crowd, tick)) <= after(crowd, ticks).most_in_step
  }

  claim ticks == 0 or any tick in 1..=ticks {
    headcount_in_step(after(crowd, tick)) == after(crowd, ticks).most_in_step
  }

  if ticks > 0 { records_are_true(crowd, ticks - 1) }
}

// In a crossing that ends wild, the records only grow and nobody walks backward.
pub proof fn keeps_going(crowd: [Walker], at: Size, tick: Size) {
  require at < crowd.size and tick < duration
  require cross(crowd).was_wild() and 1.0 <= crowd[at].speed <= 2.0
  claim after(crowd, tick).worst_sway <= after(crowd, tick + 1).worst_sway
  claim after(crowd, tick).most_in_step <= after(crowd, tick + 1).most_in_step
  claim after(crowd, tick).walkers.size == crowd.size
    and after(crowd, tick + 1).walkers.size == crowd.size
  claim if after(crowd, tick).walkers[at].position > 5.0 {
    after(crowd, tick + 1).walkers[at].position > 5.0
  }

  keeps_speed(crowd, at, tick)
  never_nan(crowd, tick + 1, duration)
  never_nan(crowd, tick, duration)
}

proof fn keeps_speed(crowd: [Walker], at: Size, ticks: Size) {
  require at < crowd.size
  claim after(crowd, ticks).walkers.size == crowd.size
  claim identical(after(crowd, ticks).walkers[at].speed, crowd[at].speed)

  if ticks > 0 { keeps_speed(crowd, at, ticks - 1) }
}

proof fn never_nan(crowd: [Walker], tick: Size, end: Size) {
  require tick <= end and not after(crowd, end).worst_sway.is_nan()
  claim not after(crowd, tick).worst_sway.is_nan() and not after(crowd, tick).deck.sway().is_nan()

  if tick < end { never_nan(crowd, tick, end - 1) }
}

// Nobody joins or leaves a recorded crossing, only its sway brings them into step, and a calm one
// is calm from its start.
pub proof fn holds_throughout(crowd: [Walker], history: [Crossing]) {
  require every walker in crowd { walker.unison == 0.0 }
  require history.size == duration + 1
  require every tick in 0..=duration { identical(history[tick], after(crowd, tick)) }
  claim every moment in history { moment.walkers.size == crowd.size }
  claim only_sway_brings_into_step(history)
  claim if stays_calm(crowd) {
    every moment in history { moment.deck.sway() <= 0.01 }
  }

  starts_still(crowd)

  prove every tick in 1..=duration { steps_follow_sway(history[tick - 1], history[tick]) } by {
    one_tick(crowd, tick)
  }
}

proof fn starts_still(crowd: [Walker]) { claim after(crowd, 0).deck.sway() == 0.0 }

proof fn one_tick(crowd: [Walker], tick: Size) {
  require tick > 0
  claim steps_follow_sway(after(crowd, tick - 1), after(crowd, tick))
}

import math { tau }

// Someone who marks time at one place, with a stride a little slower than the deck's swing.
fn standing_at(position: F64, phase: F64) -> Walker {
  Walker { ticket: 0, lane: 0, speed: 0.0, cadence: 0.85 * tau, footfall: 30.0, position, phase }
}

// A deck that a machine swings by this much.
fn swung(sway: F64, step: Int) -> Deck {
  angle = natural_rate * seconds_per_tick * F64(step)
  Deck { offset: -sway * angle.cos(), velocity: sway * natural_rate * angle.sin() }
}

// The walker after 20 seconds on such a deck.
fn after_swinging(start: Walker, sway: F64) -> Walker {
  var walker = start
  for step in 0..500 { walker = walker.stepped(swung(sway, step)) }
  walker
}

test "a sway that's felt brings any two strides together" (first: u8, second: u8) {
  one = after_swinging(standing_at(20.0, F64(first)), 0.05)
  other = after_swinging(standing_at(12.0, F64(second)), 0.05)
  expect one.is_in_step() and other.is_in_step()
  expect (one.phase - other.phase).cos() > 0.99
}

test "people keep their own rhythm on land, and under a sway too slight to feel" (phase: u8) {
  (position, sway) = each((20.0, 0.0), (20.0, 0.0079), (1.0, 0.05), (-2.0, 0.3), (41.0, 0.3))
  start = standing_at(position, F64(phase))
  walker = after_swinging(start, sway)
  expect walker.phase.is_near(start.phase + 20.0 * start.cadence, 0.000001)
  expect not walker.is_in_step()
}

test "feeling the sway isn't enough: someone who can't keep time with it isn't in step" {
  hurried = Walker { ..standing_at(20.0, 0.0), cadence: each(0.5, 1.3) * tau }
  expect not after_swinging(hurried, 0.05).is_in_step()
}

test "it takes a second or two to fall into step, and under a second to fall out of it" {
  var walker = standing_at(20.0, 0.0), steps = 0
  while not walker.is_in_step() {
    walker = walker.stepped(swung(0.05, steps))
    steps += 1
  }

  expect 25 < steps < 50
  for _ in 0..25 { walker = walker.stepped(Deck {}) }
  expect not walker.is_in_step()
}

test "feet push the deck to each side in turn, and only from on it" {
  expect standing_at(20.0, tau / 4.0).push(Deck {}) == 30.0
  expect standing_at(10.0, -tau / 4.0).push(Deck {}) == -22.5
  expect standing_at(20.0, tau / 4.0).push(Deck { offset: 0.2 }) == 45.0
  expect standing_at(each(-1.0, 41.0), tau / 4.0).push(Deck { offset: 0.2 }) == 0.0
}

test "a wild sway holds up everyone who hasn't arrived" {
  wild = Deck { offset: 0.2 }
  crossing = Walker { ..standing_at(20.0, 0.0), speed: 1.0 }
  expect crossing.stepped(Deck {}).position == 20.04
  expect 20.0 < crossing.stepped(wild).position < 20.004
  expect Walker { ..crossing, position: 41.0 }.stepped(wild).position == 41.04
}

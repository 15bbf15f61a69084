// The bridge's deck, which swings sideways like a mass on a damped spring. It has one way of
// bending: most in the middle, and not at all at the banks. Units are metres, seconds and newtons.
import math { tau }

pub const span = 40.0
pub const seconds_per_tick = 0.04   // A tick is one step of the simulation.
pub const natural_rate = 0.9 * tau  // In radians a second, and close to that of a stride.

const mass = 22_000.0
const damping_ratio = 0.03

// The sideways motion of the middle of the span.
pub data Deck { offset: F64 = 0.0, velocity: F64 = 0.0 }

// How much of the middle's motion reaches this far from the near bank. A push there moves the deck
// by the same share.
pub fn share_at(position: F64) -> F64 {
  along = position / span
  if 0.0 < along < 1.0 { 4.0 * along * (1.0 - along) } else { 0.0 }
}

// How far the middle is swinging to each side.
pub fn Deck.sway(self) -> F64 {
  (@offset * @offset + (@velocity / natural_rate).powi(2)).sqrt()
}

// The deck a tick later. Moving half a tick on each side of the push adds no energy of its own.
pub fn Deck.pushed(self, force: F64) -> Deck {
  // A deck at rest doesn't start by itself.
  claim if @offset == 0.0 and @velocity == 0.0 and force == 0.0 {
    result.offset == 0.0 and result.velocity == 0.0
  }

  halfway = @offset + @velocity * seconds_per_tick / 2.0
  spring = natural_rate * natural_rate * halfway
  friction = 2.0 * damping_ratio * natural_rate * @velocity
  velocity = @velocity + (force / mass - spring - friction) * seconds_per_tick
  Deck { offset: halfway + velocity * seconds_per_tick / 2.0, velocity }
}

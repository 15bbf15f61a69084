// One person on foot. A walker is told about the deck and never about another walker, so the sway
// is the only thing that can bring two people into step.
import ./deck { Deck, natural_rate, share_at, span, seconds_per_tick }

pub const lanes = 10
pub type Lane = Int where 0 <= it < lanes

pub const noticeable_sway = 0.008  // Nobody reacts to less than this underfoot.
const compelling_sway = 0.011  // From here up, people do all that they can to match the deck.
const frightening_sway = 0.06  // From here up, their feet are as wide apart as they go.
const strongest_adjustment = 1.2  // The most that a stride is hurried or held, in radians a second.
const settling_time = 1.2  // About how long a rhythm has to last before it counts.

pub data Walker {
  ticket: Size,  // Tells people apart, and decides only how they look.
  lane: Lane,
  speed: F64,
  cadence: F64,       // The rate of the stride that they'd choose, in radians a second.
  footfall: F64,      // The sideways push of an ordinary step.
  position: F64,      // The distance from the near bank, negative before the bridge.
  phase: F64,         // Where they are in their stride. A left and a right step make one turn.
  unison: F64 = 0.0,  // How well they've lately kept time with a sway that they felt. 1 is perfect.
}

pub fn Walker.is_in_step(self) -> Bool { @unison > 0.7 }

pub fn Walker.has_arrived(self) -> Bool { @position >= span }

pub fn Walker.sway_underfoot(self, deck: Deck) -> F64 {
  // There's nothing to feel on a deck at rest, or on either bank.
  claim if deck.offset == 0.0 and deck.velocity == 0.0 { result == 0.0 }
  claim if @position <= 0.0 or @position >= 40.0 { not result > 0.0 }

  deck.sway() * share_at(@position)
}

// How far apart they set their feet, from 0 for a normal walk to 1 for a waddle.
pub fn Walker.waddle(self, deck: Deck) -> F64 {
  ramp(@sway_underfoot(deck), noticeable_sway, frightening_sway)
}

// The sideways force of their feet on the deck. A waddle pushes harder.
pub fn Walker.push(self, deck: Deck) -> F64 {
  claim if @position <= 0.0 or @position >= 40.0 { result == 0.0 }

  share = share_at(@position)
  if share == 0.0 { return 0.0 }
  share * @footfall * (1.0 + 0.5 * @waddle(deck)) * @phase.sin()
}

// The walker a tick later. To keep their balance, people who feel the deck move shift their steps
// toward the moments when it moves their way, which are the moments that push it hardest.
pub fn Walker.stepped(self, deck: Deck) -> Walker {
  // Someone who feels no sway keeps their own cadence, and no sway changes who they are.
  claim if @sway_underfoot(deck) <= 0.008 {
    identical(result.phase, @phase + @cadence * seconds_per_tick)
  }

  // Nobody falls into step, or gets any nearer to it, without feeling more than 8 mm of sway.
  claim if result.is_in_step() and not @is_in_step() { @sway_underfoot(deck) > 0.008 }
  claim if result.unison > max(@unison, 0.0) { @sway_underfoot(deck) > 0.008 }

  // No sway sends anyone backward.
  claim if 0.0 <= @speed <= 2.0 and not deck.sway().is_nan() {
    @position.is_nan() or result.position >= @position
  }

  claim identical(result, Walker {
    ..self,
    position: result.position,
    phase: result.phase,
    unison: result.unison,
  })

  var rate = @cadence, agreement = 0.0
  felt = @sway_underfoot(deck)
  if felt > noticeable_sway {
    // The deck's phase is the one at which a footstep would be in time with its velocity.
    deck_sin = deck.velocity / natural_rate / deck.sway()
    deck_cos = -deck.offset / deck.sway()
    (own_sin, own_cos) = (@phase.sin(), @phase.cos())
    lag = deck_sin * own_cos - deck_cos * own_sin
    rate += strongest_adjustment * ramp(felt, noticeable_sway, compelling_sway) * lag
    agreement = deck_sin * own_sin + deck_cos * own_cos
  }

  pace = if @has_arrived() { 1.0 } else { traffic_pace(deck) }
  prove if 0.0 <= @speed <= 2.0 and not deck.sway().is_nan() {
    0.0 <= @speed * pace * seconds_per_tick <= 1.0
  }

  Walker {
    ..self,
    position: @position + @speed * pace * seconds_per_tick,
    phase: @phase + rate * seconds_per_tick,
    unison: @unison + (agreement - @unison) * seconds_per_tick / settling_time,
  }
}

// The share of their usual speed at which people cross, and the queue behind them follows. It's the
// same for all of them, so that nobody walks into the person ahead.
fn traffic_pace(deck: Deck) -> F64 {
  claim deck.sway().is_nan() or 0.0 < result <= 1.0

  1.0 - 0.92 * ramp(deck.sway(), 0.015, 0.08)
}

// Rises from 0 at `low` to 1 at `high`, and is level outside them.
fn ramp(value: F64, low: F64, high: F64) -> F64 { ((value - low) / (high - low)).clamp(0.0, 1.0) }

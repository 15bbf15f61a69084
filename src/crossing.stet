// A crowd and the deck together. Every rerun, and both panels of the card, go through `step`.
part proofs/crossing

import ./deck { Deck }
import ./walker { Walker }

pub const duration = 1350  // In ticks, which is long enough for the last row to stroll across.
pub const calm_sway = 0.01
pub const wild_sway = 0.1
pub const wild_headcount = 200

pub type Crossing {
  pub readonly walkers: List<Walker>,
  pub readonly deck: Deck = Deck {},
  pub readonly worst_sway: F64 = 0.0,
  pub readonly most_in_step: Size = 0,
}

// Every crossing begins with the deck at rest.
pub fn Crossing.new(crowd: [Walker]) -> Crossing {
  claim identical(result.walkers, crowd)
  claim result.deck.offset == 0.0 and result.deck.velocity == 0.0
  claim result.worst_sway == 0.0 and result.most_in_step == 0

  Crossing { walkers: copy crowd }
}

pub fn Crossing.step(edit self) {
  // The deck answers only to the footsteps, and each walker only to the deck.
  claim identical(@deck, (old @deck).pushed((old @walkers).sum(walker => walker.push(old @deck))))
  claim @walkers.size == (old @walkers).size
  claim every at in 0..@walkers.size {
    identical(@walkers[at], (old @walkers)[at].stepped(old @deck))
  }

  // The records take in this tick, and nothing else.
  claim identical(@worst_sway, max(old @worst_sway, @deck.sway()))
  claim @most_in_step == max(old @most_in_step, @walkers.count(walker => walker.is_in_step()))

  deck = @deck
  @deck = deck.pushed(footsteps(@walkers, deck))
  for edit walker in @walkers { walker = walker.stepped(deck) }

  @worst_sway = max(@worst_sway, @deck.sway())
  @most_in_step = max(@most_in_step, @in_step())
}

fn footsteps(walkers: [Walker], deck: Deck) -> F64 { walkers.sum(walker => walker.push(deck)) }

pub fn Crossing.in_step(self) -> Size { @walkers.count(walker => walker.is_in_step()) }

pub fn Crossing.arrived(self) -> Size { @walkers.count(walker => walker.has_arrived()) }

// Whether the deck has never swung much, nobody has fallen into step and everyone is across.
pub fn Crossing.was_calm(self) -> Bool {
  claim result
    == (@worst_sway <= 0.01
      and @most_in_step == 0
      and every walker in @walkers { walker.position >= 40.0 })

  @worst_sway <= calm_sway and @most_in_step == 0 and @arrived() == @walkers.size
}

// Whether the deck has swung ten times as far as a calm one may, and hundreds have been in step.
pub fn Crossing.was_wild(self) -> Bool {
  claim result == (@worst_sway >= 0.1 and @most_in_step >= 200)

  @worst_sway >= wild_sway and @most_in_step >= wild_headcount
}

// How things stand after this many ticks.
pub fn after(crowd: [Walker], ticks: Size) -> Crossing {
  var crossing = Crossing(crowd)
  for _ in 0..ticks { crossing.step() }
  crossing
}

// How things stand at the end of this crowd's crossing.
pub fn cross(crowd: [Walker]) -> Crossing { after(crowd, duration) }

// Nobody is in step at first, and whoever falls into step has just felt more than 8 mm of sway.
pub spec fn only_sway_brings_into_step(history: [Crossing]) -> Bool {
  history.size > 0
    and headcount_in_step(history[0]) == 0
    and every tick in 1..history.size { steps_follow_sway(history[tick - 1], history[tick]) }
}

spec fn steps_follow_sway(earlier: Crossing, now: Crossing) -> Bool {
  earlier.walkers.size == now.walkers.size and every at, walker in earlier.walkers {
    if now.walkers[at].is_in_step() {
      walker.is_in_step() or walker.sway_underfoot(earlier.deck) > 0.008
    }
  }
}

// What calm and wild mean, in terms of the ticks that were walked and not of the running records.
pub spec fn stays_calm(crowd: [Walker]) -> Bool {
  (every tick in 1..=duration { after(crowd, tick).deck.sway() <= 0.01 })
    and (every tick in 1..=duration { headcount_in_step(after(crowd, tick)) == 0 })
    and every walker in after(crowd, duration).walkers { walker.position >= 40.0 }
}

pub spec fn goes_wild(crowd: [Walker]) -> Bool {
  (any tick in 1..=duration { after(crowd, tick).deck.sway() >= 0.1 })
    and any tick in 1..=duration { headcount_in_step(after(crowd, tick)) >= 200 }
}

spec fn headcount_in_step(crossing: Crossing) -> Int {
  crossing.walkers.count(walker => walker.is_in_step())
}

// The whole crossing, from before its first tick until after its last.
pub fn record(crowd: [Walker]) -> List<Crossing> {
  claim result.size == duration + 1
  claim every ticks in 0..=duration { identical(result[ticks], after(crowd, ticks)) }

  var crossing = Crossing(crowd), history: List<Crossing> = [crossing]
  for done in 0..duration {
    invariant history.size == done + 1 and identical(crossing, after(crowd, done))
    invariant every ticks in 0..=done { identical(history[ticks], after(crowd, ticks)) }

    crossing.step()
    history.push(crossing)
  }

  history
}

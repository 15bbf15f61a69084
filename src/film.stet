// The two crossings, and which moment of them each frame shows.
import ./belongings { Belonging }
import ./crossing {
  Crossing, after, duration, holds_throughout, keeps_going, only_sway_brings_into_step, record,
}
import ./crowd { without }
import ./inquiry { Verdict }

pub const frames_per_second = 20
const opening_frames = 40  // The crowd holds still while the viewer finds the red circle.
const ending_seconds = 6

// The introduction lasts until he's this many metres onto the bridge, so that there's time to read
// its caption even if he starts in the front row.
const boarded_metres = 5.0

// By this tick, over half of the lower crowd has arrived, so the upper one looks stranded. It's
// also late enough to give the swinging a few seconds of its own, in a crowd that's slow to tip.
const stranded_tick = 1000

pub type Tick = Int where 0 <= it <= duration

pub type Film {
  pub readonly verdict: Verdict,
  pub readonly banned: Belonging,
  pub readonly upper: List<Crossing>,
  pub readonly lower: List<Crossing>,
}
  claim @upper.size == duration + 1 and @lower.size == duration + 1
  claim every tick in 0..=duration {
    @upper[tick].walkers.size == 300 and @lower[tick].walkers.size == 299
  }
  // The panels begin with the same people, apart from the culprit.
  claim identical(@upper[0].walkers, @verdict.crowd)
  claim identical(@lower[0].walkers, without(@verdict.crowd, @verdict.culprit))
  // Each shows, tick by tick, the crossing that was judged.
  claim every tick in 0..=duration {
    identical(@upper[tick], after(@verdict.crowd, tick))
      and identical(@lower[tick], after(without(@verdict.crowd, @verdict.culprit), tick))
  }
  claim only_sway_brings_into_step(@upper) and only_sway_brings_into_step(@lower)
  // They end as the verdict says.
  claim @upper[duration].was_wild() and @lower[duration].was_calm()
  // That can be seen in their ticks.
  claim any moment in @upper { moment.deck.sway() >= 0.1 }
  claim any moment in @upper { moment.in_step() >= 200 }
  claim every moment in @lower { moment.deck.sway() <= 0.01 and moment.in_step() == 0 }

pub fn Film.new(take verdict: Verdict, banned: Belonging) -> Film uses nothing {
  claim result.banned == banned and identical(result.verdict, verdict)

  upper = record(verdict.crowd)
  lower = record(without(verdict.crowd, verdict.culprit))
  proof holds_throughout(verdict.crowd, upper)
  proof holds_throughout(without(verdict.crowd, verdict.culprit), lower)
  Film { verdict, banned, upper, lower }
}

// The parts of the story. They follow from what has happened in the upper panel.
pub type Act = introduction | boarding | spreading | swinging | stranded

pub fn Film.act_at(self, tick: Tick) -> Act {
  claim never panics

  // The story doesn't get ahead of the crossing, or fall behind it.
  claim (result is :introduction | :boarding) == (@upper[tick].most_in_step == 0)
  claim (result is :swinging | :stranded) == @upper[tick].was_wild()

  upper = @upper[tick]
  if upper.was_wild() {
    return if tick < stranded_tick { :swinging } else { :stranded }
  }

  if upper.most_in_step > 0 { return :spreading }
  if upper.walkers[@verdict.culprit].position > boarded_metres { :boarding } else { :introduction }
}

// The slow motion ends here.
pub fn Film.first_wild_tick(self) -> Tick {
  @upper.find_where(moment => moment.was_wild()) else panic("the upper crossing ends wild")
}

// The story never goes back to an earlier part.
pub proof fn acts_are_in_order(film: Film, tick: Tick) {
  require tick < duration
  claim Int(film.act_at(tick)) <= Int(film.act_at(tick + 1))

  keeps_going(film.verdict.crowd, film.verdict.culprit, tick)
}

// What one frame shows.
pub data Shot {
  tick: Tick,
  ending: F64? = none,  // The seconds since the crossing ended and the ban began.
}

spec fn runs_forward(shots: [Shot]) -> Bool {
  every at in 1..shots.size { 0 <= shots[at].tick - shots[at - 1].tick <= 2 }
}

// Every frame in order. The film slows to half its speed while his rhythm spreads.
pub fn Film.shots(self) -> List<Shot> uses nothing {
  // It opens before anyone has moved, never runs backward, and ends six seconds into the ban.
  claim result.first() == Shot { tick: 0 }
  claim runs_forward(result)
  claim result.last() == Shot { tick: duration, ending: 6.0 }

  var shots = List.filled(opening_frames, Shot { tick: 0 })
  for tick in 1..=duration {
    invariant shots[shots.size - 1].tick == tick - 1
      or tick % 2 == 0 and shots[shots.size - 1].tick == tick - 2

    if tick % 2 == 0 or @act_at(tick) is :spreading { shots.push(Shot { tick }) }
  }

  for frame in 1..=ending_seconds * frames_per_second {
    shots.push(Shot { tick: duration, ending: F64(frame) / F64(frames_per_second) })
  }

  shots
}

pub type Interval = Int where it >= 1

// One shot in every `interval`, counting back from the last, so that the ending is never lost.
pub fn thin_out(shots: [Shot], interval: Interval) -> List<Shot> {
  claim identical(result.last(), shots.last())

  var kept = List<Shot>()
  for at, shot in shots {
    if (shots.size - 1 - at) % interval == 0 { kept.push(shot) }
  }

  kept
}

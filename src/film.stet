// The two crossings, and which moment of them each frame shows.
import ./belongings { Belonging }
import ./crossing { Crossing, after, duration, only_sway_brings_into_step, record }
import ./crowd { without }
import ./inquiry { Verdict }

pub const frames_per_second = 20
const opening_frames = 40  // The crowd holds still while the viewer finds the red circle.
const ending_seconds = 6

pub type Tick = Int where 0 <= it <= duration

pub type Film {
  pub readonly verdict: Verdict,
  pub readonly banned: Belonging,
  pub readonly upper: List<Crossing>,
  pub readonly lower: List<Crossing>,
}
  claim @upper.size == duration + 1 and @lower.size == duration + 1
  // The panels begin with the same people, apart from the culprit.
  claim identical(@upper[0].walkers, @verdict.crowd)
  claim identical(@lower[0].walkers, without(@verdict.crowd, @verdict.culprit))
  // Each shows, tick by tick, the crossing that was judged.
  claim every tick in 0..=duration {
    identical(@upper[tick], after(@verdict.crowd, tick))
      and identical(@lower[tick], after(without(@verdict.crowd, @verdict.culprit), tick))
  }
  claim only_sway_brings_into_step(@upper) and only_sway_brings_into_step(@lower)
  // They end as the verdict says.
  claim @upper[duration].was_wild() and @lower[duration].was_calm()
  // That can be seen in their ticks.
  claim any moment in @upper { moment.deck.sway() >= 0.1 }
  claim any moment in @upper { moment.in_step() >= 200 }
  claim every moment in @lower { moment.deck.sway() <= 0.01 and moment.in_step() == 0 }

pub fn Film.new(take verdict: Verdict, banned: Belonging) -> Film {
  upper = record(verdict.crowd)
  lower = record(without(verdict.crowd, verdict.culprit))
  Film { verdict, banned, upper, lower }
}

// The parts of the story. They follow from what has happened in the upper panel.
pub type Act = introduction | boarding | spreading | swinging | stranded

pub fn Film.act_at(self, tick: Tick) -> Act {
  upper = @upper[tick]
  if upper.was_wild() {
    return if tick < 1000 { :swinging } else { :stranded }
  }

  if upper.most_in_step > 0 { return :spreading }
  if upper.walkers[@verdict.culprit].position > 5.0 { :boarding } else { :introduction }
}

// What one frame shows.
pub data Shot {
  tick: Tick,
  ending: F64? = none,  // The seconds since the crossing ended and the ban began.
}

// Every frame in order. The film slows to half its speed while his rhythm spreads.
pub fn Film.shots(self) -> List<Shot> {
  var shots = List.filled(opening_frames, Shot { tick: 0 })
  for tick in 1..=duration {
    if tick % 2 == 0 or @act_at(tick) is :spreading { shots.push(Shot { tick }) }
  }

  for frame in 1..=ending_seconds * frames_per_second {
    shots.push(Shot { tick: duration, ending: F64(frame) / F64(frames_per_second) })
  }

  shots
}

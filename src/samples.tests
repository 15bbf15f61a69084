import ./belongings { Belonging }
import ./crowd
import ./film { Film }
import ./inquiry { Sample }
import ./walker { Walker }

pub fn sample_film(banned: Belonging, sample: Sample = :usual) -> Film {
  Film(sample.verdict(), banned)
}

// Someone in the middle of the bridge.
pub fn at_midspan(ticket: Size, phase: F64, unison: F64) -> Walker {
  Walker { ..crowd.gather(1, 0)[0], ticket, phase, unison, position: 20.0 }
}

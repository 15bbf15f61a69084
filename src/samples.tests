import ./belongings { Belonging }
import ./film { Film }
import ./inquiry { Sample }

pub fn sample_film(banned: Belonging, sample: Sample = :usual) -> Film {
  Film(sample.verdict(), banned)
}

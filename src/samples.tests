import ./belongings { Belonging }
import ./film { Film }
import ./inquiry

// The film of seed 8, without the search for its crowd.
pub fn sample_film(banned: Belonging) -> Film {
  Film(inquiry.try_crowd(8, 10) else panic("this crowd has a culprit"), banned)
}

import ./inquiry { Sample }
import ./samples { sample_film }

test "the lower view keeps the whole crowd in sight as it arrives" {
  set_time_limit(120s)
  film = sample_film(:fern, each(Sample.all))
  for tick in 600..=duration {
    lower = film.lower[tick]
    middle = Panel.lower.camera(tick)
    expect lower.walkers.all(walker => (feet_of(walker, lower.deck).x - middle.x).abs() < 450.0)
  }
}

test "the red circle is around him, and in view, at every tick" {
  set_time_limit(120s)
  film = sample_film(:fern, each(Sample.all))
  for tick, upper in film.upper {
    him = upper.walkers.first_where(walker => walker.ticket == film.verdict.culprit)
      else panic("he's in the upper crowd")
    feet = feet_of(him, upper.deck)
    center = Panel.upper.subject(film, tick)
    for part in [feet, feet.minus(xy(0.0, 30.0))] {
      expect part.minus(center).length() < ring_radius - 5.0
    }

    expect plate(24.0, 138.0, 938.0, 464.0).distance(Panel.upper.ring_center(film, tick))
      < -ring_radius
  }
}

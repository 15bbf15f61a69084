import ./samples { sample_film }

test "the lower view keeps the whole crowd in sight as it arrives" {
  set_time_limit(120s)
  film = sample_film(:fern)
  for tick in 600..=duration {
    lower = film.lower[tick]
    middle = Panel.lower.camera(tick)
    expect lower.walkers.all(walker => (feet_of(walker, lower.deck).x - middle.x).abs() < 450.0)
  }
}

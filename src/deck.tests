test "the middle moves most, and the banks not at all" {
  expect share_at(20.0) == 1.0 and share_at(10.0) == 0.75
  expect share_at(each(-3.0, 0.0, 40.0, 55.0)) == 0.0
}

// The sway after a minute of being shaken by 100 N at this many cycles a second.
fn shaken_at(frequency: F64) -> F64 {
  var deck = Deck {}
  for step in 0..1500 {
    deck = deck.pushed(100.0 * (tau * frequency * seconds_per_tick * F64(step)).sin())
  }

  deck.sway()
}

test "it resonates as the textbook's damped spring does" {
  textbook = 100.0 / (2.0 * damping_ratio * mass * natural_rate * natural_rate)
  expect shaken_at(0.9).is_near(textbook, textbook * 0.02)
  expect shaken_at(each(0.5, 1.4)) < textbook / 8.0
}

test "left alone, a swing only dies away" (offset_mm: i8, speed_mm: i8) {
  var deck = Deck { offset: F64(offset_mm) / 1000.0, velocity: F64(speed_mm) / 1000.0 }
  for _ in 0..30 {
    before = deck.sway()
    for _ in 0..25 { deck = deck.pushed(0.0) }
    expect deck.sway() <= before * 0.9
  }
}

import ./crowd
import ./palette { orange }

test "people ride the deck at midspan, and stand firm on the banks" {
  walker = Walker { ..crowd.gather(1, 0)[0], position: 20.0 }
  swung = Deck { offset: 0.25 }
  expect feet_of(walker, Deck {}).y - feet_of(walker, swung).y == 38.0

  ashore = Walker { ..walker, position: each(-4.0, 44.0) }
  expect feet_of(ashore, Deck {}) == feet_of(ashore, swung)
}

fn orange_pixels(crossing: Crossing) -> Int {
  var picture = Canvas(900, 330), count = 0
  picture.placed(xy(70.0, 165.0), 1.0, 0.0, (edit pen) => draw_scene(edit pen, crossing, 0, :fern))
  for row in 0..330 {
    for column in 0..900 {
      if picture.color_at(column, row) == orange { count += 1 }
    }
  }

  count
}

test "the shoes of a crowd in step show through it, and nothing else is orange" {
  on_bridge =
    crowd.gather(1, 0).map(walker => Walker { ..walker, position: walker.position + 34.0 })
  expect orange_pixels(Crossing(on_bridge)) == 0
  expect orange_pixels(Crossing(on_bridge.map(walker => Walker { ..walker, unison: 1.0 }))) > 2000
}

import ./samples { at_midspan }

// The pixels of a passenger at midspan that have this color.
fn find_pixels(color: Color, walker: Walker, deck: Deck, carrying: Belonging?) -> List<Point> {
  var picture = Canvas(100, 80), found = List<Point>()
  picture.placed(
    xy(50.0, 75.0),
    2.0,
    0.0,
    (edit pen) => draw_figure(edit pen, walker, deck, carrying),
  )
  for row in 0..80 {
    for column in 0..100 {
      if picture.color_at(column, row) == color { found.push(xy(F64(column), F64(row))) }
    }
  }

  found
}

test "shoes are orange on those in step, and nothing else is" (ticket: u8, carrying: Belonging?) {
  deck = Deck { offset: each(0.0, 0.2) }
  expect find_pixels(orange, at_midspan(ticket, F64(ticket), 0.2), deck, carrying).is_empty()

  shoes = find_pixels(orange, at_midspan(ticket, F64(ticket), 0.9), deck, carrying)
  expect shoes.size > 30 and shoes.all(pixel => pixel.y > 55.0)
}

test "feet go wide on a swinging deck" {
  walker = at_midspan(0, 90.0.to_radians(), 0.9)
  calm = geometry.bounds(find_pixels(orange, walker, Deck {}, none), 0.0)
  wild = geometry.bounds(find_pixels(orange, walker, Deck { offset: 0.2 }, none), 0.0)
  expect wild.high.x - wild.low.x > 1.8 * (calm.high.x - calm.low.x)
}

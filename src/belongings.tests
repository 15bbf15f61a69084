test "a few of the others carry something, and nobody else the banned thing" (banned: Belonging) {
  carried = List.filled_by(300, ticket => carried_by(ticket, 18, banned)).filter_map(item => item)
  expect 15 <= carried.size <= 30
  expect carried.count(item => item == banned) == 1
  expect Belonging.all.all(item => carried.has(item))
}

test "each pictogram fits inside a round sign" (item: Belonging) {
  var canvas = Canvas(80, 80), painted = 0
  canvas.placed(xy(40.0, 40.0), 4.0, 0.0, (edit pen) => item.draw(edit pen))
  for row in 0..80 {
    for column in 0..80 {
      if canvas.color_at(column, row) == white { continue }
      painted += 1
      expect xy(F64(column) - 39.5, F64(row) - 39.5).length() <= 33.0
    }
  }

  expect painted > 400
}

test "each belonging is drawn as itself" {
  (item, spot, ink) = each(
    (Belonging.fern, xy(0.0, 5.0), rgb(0x9a5b40)),
    (Belonging.balloon, xy(0.0, -3.0), rgb(0x9c5fc4)),
    (Belonging.baguette, xy(0.0, 0.0), rgb(0xc79a54)),
    (Belonging.umbrella, xy(4.0, -2.0), rgb(0x2f6fc0)),
    (Belonging.teapot, xy(2.5, 1.0), rgb(0x4a6fc0)),
    (Belonging.goldfish, xy(0.5, 1.0), rgb(0xf2c21b)),
  )
  var canvas = Canvas(3, 3)
  canvas.placed(xy(1.5, 1.5).minus(spot.times(4.0)), 4.0, 0.0, (edit pen) => item.draw(edit pen))
  expect canvas.color_at(1, 1) == ink
}

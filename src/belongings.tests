test "a few of the others carry something, and nobody else the banned thing" (banned: Belonging) {
  carried = List.filled_by(300, ticket => carried_by(ticket, 18, banned)).filter_map(item => item)
  expect 15 <= carried.size <= 30
  expect carried.count(item => item == banned) == 1
  expect Belonging.all.all(item => carried.has(item))
}

test "each pictogram fits inside a round sign" (item: Belonging) {
  var canvas = Canvas(80, 80), painted = 0
  canvas.placed(xy(40.0, 40.0), 4.0, 0.0, (edit pen) => item.draw(edit pen))
  for row in 0..80 {
    for column in 0..80 {
      if canvas.color_at(column, row) == white { continue }
      painted += 1
      expect xy(F64(column) - 39.5, F64(row) - 39.5).length() <= 33.0
    }
  }

  expect painted > 400
}

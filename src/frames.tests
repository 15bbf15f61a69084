test "thinning out keeps evenly spaced frames, and always the last" {
  shots = List.filled_by(7, tick => Shot { tick })
  expect thin_out(shots, 1) == shots
  expect thin_out(shots, 4) == [shots[2], shots[6]]
  expect thin_out(shots, Int.max_value()) == [shots[6]]
  expect thin_out([], 3).is_empty()
}

test is_left_over {
  "frame-0003.ppm", 3     => true
  "frame-0002.ppm", 3     => false
  "frame-3.ppm", 3        => false
  "frame-0003.ppm.bak", 3 => false
  "0003", 3               => false
  "holiday.ppm", 3        => false
}

test "a seed and a number always give the same crowd, and the next number another" (
  seed: Int,
  number: u16,
) {
  expect gather(seed, number) == gather(seed, number)
  expect gather(seed, number) != gather(seed, Int(number) + 1)
}

test "300 people start on the bank, with room between them and out of step" (seed: Int) {
  crowd = gather(seed, 0)
  expect crowd.size == 300
  expect crowd.all(walker => walker.position <= 0.0 and not walker.is_in_step())
  for at in lanes..crowd.size {
    expect crowd[at].lane == crowd[at - lanes].lane
    expect crowd[at].position < crowd[at - lanes].position - 0.5
  }

  expect crowd.sum(walker => walker.phase.sin()).abs() < 75.0
}

test "the others keep their places when someone is left out" {
  crowd = gather(1, 0)[..4].map(walker => walker)
  expect without(crowd, 1) == [crowd[0], crowd[2], crowd[3]]
  expect without(crowd[..1], 0).is_empty()
}

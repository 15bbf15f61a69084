import ./deck { span }

test "the search returns the first crowd that has a culprit" {
  set_time_limit(120s)
  verdict = investigate(8)
  expect (verdict.crowd_number, verdict.culprit) == (10, 131)
  expect try_crowd(8, 0) is none and try_crowd(8, 9) is none
}

test "each sample's verdict is the one that the reruns reach" {
  set_time_limit(300s)
  sample = each(Sample.all)
  expect try_crowd(sample.seed, sample.crowd_number) == sample.verdict()
}

test "nobody else can be convicted in his place" {
  set_time_limit(120s)
  verdict = Sample.usual.verdict()
  for other in [0, verdict.culprit - 1, verdict.culprit + 1, 299] {
    expect not convict(verdict.crowd, other)
  }
}

test "nobody is blamed for a calm crossing, or for one that was doomed anyway" {
  expect not convict(gather(1, 0)[..40], 7)
  expect not convict(reweighed(gather(1, 0), 3.0), 7)
  expect suspects_in([]).is_empty()
}

test "nobody is blamed when leaving out someone else would have done as well" {
  set_time_limit(120s)
  verdict = Sample.usual.verdict()

  // In a lighter crowd he is still the last straw, but so are others.
  lighter = reweighed(verdict.crowd, 0.97)
  expect cross(lighter).was_wild() and cross(without(lighter, verdict.culprit)).was_calm()
  expect not convict(lighter, verdict.culprit)
}

test "the first to fall into step are his neighbors, and they share his rhythm" {
  set_time_limit(120s)
  sample = each(Sample.all)
  verdict = sample.verdict()
  var crossing = Crossing(verdict.crowd)
  while crossing.in_step() < 30 { crossing.step() }

  him = crossing.walkers[verdict.culprit]
  followers = crossing.walkers.filter(walker => walker.is_in_step())
  others = crossing.walkers.filter(walker => not walker.is_in_step())
  expect him.is_in_step()
  expect followers.all(walker => (walker.phase - him.phase).cos() > 0.5)
  expect mean_distance(followers, him) < 0.6 * mean_distance(others, him)

  // In a few crowds, one or two of them are just over a quarter of the bridge away.
  outliers = followers.count(walker => (walker.position - him.position).abs() >= span / 4.0)
  expect outliers == match sample {
    :furthest_forward => 1
    :widest_following => 2
    else => 0
  }

  expect followers.all(walker => (walker.position - him.position).abs() < 11.0)
}

fn mean_distance(walkers: [Walker], him: Walker) -> F64 {
  walkers.sum(walker => (walker.position - him.position).abs()) / F64(walkers.size)
}

import ./inquiry { Sample }
import ./samples { sample_film }

test "the film tells the story in order, and ends wild above and calm below" {
  set_time_limit(120s)
  film = sample_film(:fern, each(Sample.all))
  shots = film.shots()
  expect shots[0].tick == 0 and shots[shots.size - 1].tick == duration
  for at in 1..shots.size { expect 0 <= shots[at].tick - shots[at - 1].tick <= 2 }

  // Each caption stays up for at least three seconds.
  acts = shots.map(shot => film.act_at(shot.tick))
  expect acts.map(act => Int(act)).is_sorted()
  for act in Act.all {
    expect acts.count(shown => shown == act) >= 3 * frames_per_second
  }

  expect film.upper[duration] == crossing.cross(film.verdict.crowd)
  expect film.upper[duration].in_step() >= 200 and film.upper[duration].deck.sway() >= 0.1
  expect film.lower[duration].arrived() == 299
  expect film.lower.all(lower => lower.deck.sway() <= 0.01 and lower.in_step() == 0)
}

test "thinning out keeps evenly spaced frames, and always the last" {
  shots = List.filled_by(7, tick => Shot { tick })
  expect thin_out(shots, 1) == shots
  expect thin_out(shots, 4) == [shots[2], shots[6]]
  expect thin_out(shots, Int.max_value()) == [shots[6]]
  expect thin_out([], 3).is_empty()
}

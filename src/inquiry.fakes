// Crowds that the search is known to convict. After the first, each was the oddest in some way
// among those of seeds 0 to 89.
pub table Sample    | seed: Int | crowd_number: Int | culprit: Size {
  usual             | 8         | 10                | 131
  furthest_forward  | 79        | 15                | 30
  furthest_back     | 30        | 237               | 161
  earliest_to_tip   | 81        | 46                | 84
  latest_to_tip     | 14        | 188               | 124
  widest_following  | 60        | 276               | 98
  loosest_following | 74        | 87                | 73
}

// Skips the 301 crossings of a conviction, which inquiry.tests makes once for each sample.
pub fn Sample.verdict(self) -> Verdict {
  crowd = near_tipping_point(gather(@seed, @crowd_number)) else panic("a sample has suspects")
  Verdict { crowd_number: @crowd_number, crowd, culprit: @culprit }
}

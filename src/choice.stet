// Decides whether one score is clearly the best.

// Eight points are one bit of evidence, so this lead is odds of about 30 million to one.
pub const min_lead = 200

spec fn is_clear_winner(scores: [Int], index: Int) -> Bool {
  scores[index] >= 200 and every other in 0..scores.size {
    other == index
      or (scores[index] - scores[other] >= 200 and 5 * scores[other] <= 4 * scores[index])
  }
}

// The fixed lead keeps a short file from being decided by luck. The proportional one keeps a slight
// bias from adding up over a long file.
fn outscores(score: Int, rival: Int) -> Bool {
  i128(score) - rival >= min_lead and 5 * i128(rival) <= 4 * i128(score)
}

// Returns the position of the score that's clearly above all the others, and above the 0 that
// stands for no evidence.
pub fn clear_winner(scores: [Int]) -> Int? {
  claim every index in 0..scores.size { (result == index) == is_clear_winner(scores, index) }

  // A packing is never chosen on no evidence, or over one that did as well.
  claim if result is some(chosen) {
    0 <= chosen < scores.size
      and scores[chosen] > 0
      and every other in 0..scores.size { other == chosen or scores[other] < scores[chosen] }
  }

  best = try scores.find_max_by(score => score)
  if not outscores(scores[best], 0) { return none }
  for other, score in scores {
    if other != best and not outscores(scores[best], score) { return none }
  }

  best
}

test "a winner needs both leads" {
  expect clear_winner([-900, 200, 0]) == 1
  expect clear_winner([-900, 199, -900]) is none
  expect clear_winner([500, 301]) is none
  expect clear_winner([10_000, 8000]) == 0
  expect clear_winner([10_000, 8001]) is none
}

test "ties, extremes and an empty list" {
  expect clear_winner([]) is none
  expect clear_winner([5000, 0, 5000]) is none
  expect clear_winner([Int.min_value(), Int.max_value()]) == 1
}

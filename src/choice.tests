fn winner_of(scores: [Int]) -> Int? {
  clear_winner(scores.map(points => Entry { packing: :five, points }))
}

test "a winner needs both leads" {
  expect winner_of([-900, 200, 0]) == 1
  expect winner_of([-900, 199, -900]) is none
  expect winner_of([400, 201]) is none
  expect winner_of([10_000, 7500]) == 0
  expect winner_of([10_000, 7501]) is none
}

test "a close rival loses only if it has far more strays" {
  best = Entry { packing: :five, points: 10_000, strays: 5 }
  expect clear_winner([best, Entry { packing: :five_left, points: 9800, strays: 18 }]) == 0
  expect clear_winner([best, Entry { packing: :five_left, points: 9800, strays: 17 }]) is none
  expect clear_winner([best, Entry { packing: :five_left, points: 9801, strays: 999 }]) is none
}

test "a denser packing has to be far ahead, however many strays its rival has" {
  (dense, loose) = each((Packing.nine, Packing.five), (Packing.five_left, Packing.six))
  best = Entry { packing: dense, points: 10_000 }
  expect clear_winner([best, Entry { packing: loose, points: 7500, strays: 999 }]) == 0
  expect clear_winner([best, Entry { packing: loose, points: 7501, strays: 999 }]) is none
}

test "a denser packing's text has to be as good as its rival's, word for word" {
  best = Entry { packing: :nine, points: 4000, text: 4000 }
  expect clear_winner([best, Entry { packing: :six, points: -9999, text: 3000 }]) == 0
  expect clear_winner([best, Entry { packing: :six, points: -9999, text: 3001 }]) is none
}

test "ties, extremes and an empty list" {
  expect winner_of([]) is none
  expect winner_of([5000, 0, 5000]) is none
  expect winner_of([Int.min_value(), Int.max_value()]) == 1
}

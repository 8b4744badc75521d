// Scores that give one packing 1,000 points, and each of the others these.
pub fn favoring(best: Packing, others: Int = 0) -> Scores {
  Packing.all.map(packing => Score {
    packing,
    text: if packing == best { 1000 } else { others },
    has_text: true,
  })
}

// `text` is how many of the points are for text.
fn scored(packing: Packing, total: Int, text: Int = 0, strays: Size = 0) -> Score {
  Score { packing, text, numbers: total - text, strays }
}

fn leader_of(totals: [Int]) -> Int? { find_leader(totals.map(total => scored(:five, total))) }

test "a leader needs both leads" {
  expect leader_of([-900, 200, 0]) == 1
  expect leader_of([-900, 199, -900]) is none
  expect leader_of([400, 201]) is none
  expect leader_of([10_000, 7500]) == 0
  expect leader_of([10_000, 7501]) is none
}

test "a close rival loses only if it has far more strays" {
  best = scored(:five, 10_000, strays: 5)
  expect find_leader([best, scored(:five_left, 9800, strays: 18)]) == 0
  expect find_leader([best, scored(:five_left, 9800, strays: 17)]) is none
  expect find_leader([best, scored(:five_left, 9801, strays: 999)]) is none
}

test "a denser packing has to be far ahead, however many strays its rival has" {
  (dense, loose) = each((Packing.nine, Packing.five), (Packing.five_left, Packing.six))
  best = scored(dense, 10_000)
  expect find_leader([best, scored(loose, 7500, strays: 999)]) == 0
  expect find_leader([best, scored(loose, 7501, strays: 999)]) is none
}

test "a denser packing's text has to be as good as its rival's, word for word" {
  best = scored(:nine, 4000, text: 4000)
  expect find_leader([best, scored(:six, -9999, text: 3000)]) == 0
  expect find_leader([best, scored(:six, -9999, text: 3001)]) is none
}

test "ties, extremes and an empty list" {
  expect leader_of([]) is none
  expect leader_of([5000, 0, 5000]) is none
  expect leader_of([Int.min_value(), Int.max_value()]) == 1
}

test "a ranking names its leader's packing, unless some packing found no text" {
  (best, blank) = (each(Packing.all), each(Packing.all))
  var scores = favoring(best)
  expect rank(scores).leader == best

  scores[Int(blank)].has_text = false
  expect rank(scores).leader is none
}

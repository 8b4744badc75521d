// The second step in choosing a packing: finds the one whose score is clearly the best, if any is.
import ./evidence { Score, Scores }
import ./meaning { word_pair_size }
import ./packing { Packing }

// Eight points are one bit of evidence, so this lead is odds of about 30 million to one.
const min_lead = 200

// What the scores alone say. Don't read a file in the `leader`'s packing, since detection.stet may
// still find a reason to ask the user.
pub type Ranking { pub readonly scores: Scores, pub readonly leader: Packing? }
  // There's no leader if any packing finds no text.
  claim every score in @scores { score.has_text or @leader is none }

  // Otherwise, a packing leads just if its own score clearly beats the rest.
  claim every at, score in @scores {
    if clearly_leads(@scores, at) and (every each in @scores { each.has_text }) {
      @leader == score.packing
    }
  }
  claim if @leader is some(packing) {
    any at, score in @scores { score.packing == packing and clearly_leads(@scores, at) }
  }

  // No packing is passed over for one that did no better.
  claim every rival in @scores {
    @leader is none or @leader == rival.packing or any best in @scores {
      @leader == best.packing and points(best) > max(points(rival), 0)
    }
  }

  // Nor does one win a close contest just by having fewer unused bits to get wrong.
  claim every rival in @scores {
    @leader is none or any best in @scores {
      @leader == best.packing
        and (not is_denser(best, rival) or 100 * points(rival) <= 75 * points(best))
    }
  }

  // Or beat, with that advantage, a packing whose words make better text.
  claim every rival in @scores {
    @leader is none or any best in @scores {
      @leader == best.packing and not (is_denser(best, rival) and reads_better(rival, best))
    }
  }

// Compares points for each word, since a denser packing finds more words in the same file.
spec fn reads_better(score: Score, rival: Score) -> Bool {
  score.text * word_pair_size(score.packing) > rival.text * word_pair_size(rival.packing)
}

spec fn is_denser(score: Score, rival: Score) -> Bool {
  word_pair_size(score.packing) < word_pair_size(rival.packing)
}

spec fn points(score: Score) -> Int { score.text + score.unused_bits + score.numbers }

spec fn clearly_leads(scores: [Score], index: Int) -> Bool {
  best = scores.get(index) else return false
  points(best) >= 200 and every other, rival in scores {
    other == index
      or (points(best) - points(rival) >= 200
        and not (is_denser(best, rival) and reads_better(rival, best))
        and (100 * points(rival) <= 75 * points(best)
          or (not is_denser(best, rival) and rival.strays >= 2 * best.strays + 8)))
  }
}

pub fn rank(take scores: Scores) -> Ranking {
  claim result.scores == scores

  // Numbers alone can favor a wrong packing, which drops some of their bits and so shrinks them.
  if not has_text(scores) { return Ranking { scores, leader: none } }

  leader = find_leader(scores).map(at => scores[at].packing)
  Ranking { scores, leader }
}

// A wrong packing can make text out of numbers, so every packing has to find some.
pub fn has_text(scores: [Score]) -> Bool { scores.all(score => score.has_text) }

// Returns the position of the score that clearly beats all the others, and random bytes too.
fn find_leader(scores: [Score]) -> Int? {
  claim every index in 0..scores.size { (result == index) == clearly_leads(scores, index) }

  // A packing never leads on no evidence, or over one that did as well.
  claim if result is some(at) {
    0 <= at < scores.size
      and points(scores[at]) > 0
      and every other, rival in scores { other == at or points(rival) < points(scores[at]) }
  }

  best = try scores.find_max_by(score => score.total())
  if scores[best].total() < min_lead { return none }
  for other, rival in scores {
    if other != best and not outscores(scores[best], rival) { return none }
  }

  best
}

// The fixed lead keeps a short file from being decided by luck, but a slight bias can add up to it
// over a long one. So the rival also has to be far behind, or else plainly contradicted. The latter
// separates the five-byte packings, which read most of a word alike.
fn outscores(score: Score, rival: Score) -> Bool {
  has_lead = i128(score.total()) - rival.total() >= min_lead
  is_far_behind = 4 * i128(rival.total()) <= 3 * i128(score.total())

  // A denser packing has fewer unused bits to get wrong, so its lack of strays shows nothing. A
  // lost byte or a tape's parity can sink the right packing, and then only its text speaks for it.
  if score.packing.word_pair_bytes < rival.packing.word_pair_bytes {
    return has_lead and is_far_behind and text_quality(score) >= text_quality(rival)
  }

  is_contradicted = rival.strays >= 2 * score.strays + 8
  has_lead and (is_far_behind or is_contradicted)
}

// This is in proportion to the points for each word, of which a denser packing finds more.
fn text_quality(score: Score) -> i128 { i128(score.text) * score.packing.word_pair_bytes }

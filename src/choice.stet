// Decides whether one packing's score is clearly the best.
import ./packing { Packing }

pub data Entry {
  packing: Packing,
  points: Int,
  text: Int = 0,     // how many of the points are for text
  strays: Size = 0,  // the places where bits that should be unused are set
}

// This is in proportion to the points for each word, of which a denser packing finds more.
fn Entry.text_quality(self) -> i128 { i128(@text) * @packing.pair_bytes }

// Eight points are one bit of evidence, so this lead is odds of about 30 million to one.
const min_lead = 200

pub spec fn is_clear_winner(entries: [Entry], index: Int) -> Bool {
  best = entries[index]
  best.points >= 200 and every other, rival in entries {
    other == index
      or (best.points - rival.points >= 200
        and (best.packing.pair_bytes >= rival.packing.pair_bytes
          or best.text * best.packing.pair_bytes >= rival.text * rival.packing.pair_bytes)
        and (100 * rival.points <= 75 * best.points
          or (best.packing.pair_bytes >= rival.packing.pair_bytes
            and rival.strays >= 2 * best.strays + 8)))
  }
}

// The fixed lead keeps a short file from being decided by luck, but a slight bias can add up to it
// over a long one. So the rival also has to be far behind, or else plainly contradicted. The latter
// separates the five-byte packings, which read most of a word alike.
fn outscores(entry: Entry, rival: Entry) -> Bool {
  has_lead = i128(entry.points) - rival.points >= min_lead
  is_far_behind = 4 * i128(rival.points) <= 3 * i128(entry.points)

  // A denser packing has fewer unused bits to get wrong, so its lack of strays shows nothing. A
  // lost byte or a tape's parity can sink the right packing, and then only its text speaks for it.
  if entry.packing.pair_bytes < rival.packing.pair_bytes {
    return has_lead and is_far_behind and entry.text_quality() >= rival.text_quality()
  }

  is_contradicted = rival.strays >= 2 * entry.strays + 8
  has_lead and (is_far_behind or is_contradicted)
}

// Returns the position of the entry that clearly outscores all the others, and random bytes too.
pub fn clear_winner(entries: [Entry]) -> Int? {
  claim every index in 0..entries.size { (result == index) == is_clear_winner(entries, index) }

  // A packing is never chosen on no evidence, or over one that did as well.
  claim if result is some(chosen) {
    0 <= chosen < entries.size
      and entries[chosen].points > 0
      and every other, rival in entries { other == chosen or rival.points < entries[chosen].points }
  }

  best = try entries.find_max_by(entry => entry.points)
  if entries[best].points < min_lead { return none }
  for other, rival in entries {
    if other != best and not outscores(entries[best], rival) { return none }
  }

  best
}

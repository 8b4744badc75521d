// Tries every packing on a file, and says how each did.
import cores
import ./evidence { Score, Scorer, Scores }
import ./format { Format }
import ./input { Input, Window }
import ./job
import ./packing { Packing }
import ./plan { Plan }
import ./ranking { Ranking, has_text, rank }
import ./survey

// A reason to ask the user though the scores have a winner, and the packings of which it's true.
pub type Objection = sound_under(List<Packing>) | no_clear_restart(List<Packing>)

// The decision about a whole file.
pub type Detection {
  pub readonly ranking: Ranking,
  pub readonly objection: Objection?,
  pub readonly winner: Packing?,
}
  claim @winner == if @objection is none { @ranking.leader } else { none }

// A forecast reads this many samples of this size, spread evenly over a much larger file.
pub data Sampling { count: Size = 256, bytes: Size = 1 << 14 }

// Returns how many times larger than its samples a file is, or none if it isn't much larger.
fn Sampling.scale(self, file_size: Size) -> Size? {
  scale = file_size / (@count * @bytes)
  if scale < 8 { none } else { scale }
}

pub fn detect(
  input: Input,
  format: Format,
  plan: Plan,
  piece_bytes: Size = job.piece_bytes,
) -> Detection {
  claim if succeeds { evidence.has_every_packing(result.ranking.scores) }

  size = max(piece_bytes, format.pair_bytes(:six))
  decide(input, format, plan, score_pieces(input, format, plan, size, size))
}

// Takes the whole file's scores.
pub fn decide(input: Input, format: Format, plan: Plan, take scores: Scores) -> Detection {
  claim if succeeds { result.ranking.scores == scores }

  // A packing is chosen only once the file has been found unsound under each of the others.
  claim if succeeds and result.winner is some(chosen) {
    every rival in plan.all {
      rival.parts.packing == chosen or any survey.is_sound(_, _, surveyed, _) returned false {
        identical(surveyed, rival.parts)
      }
    }
  }

  // Nor is one chosen with a restart that was found for it, if the search gave up under another.
  claim if succeeds and result.winner is some(chosen) and plan.under(chosen).has_found_restart {
    every rival in plan.all { rival.parts.packing == chosen or rival.unclear.is_empty() }
  }

  // Nothing else keeps the scores' winner from being chosen.
  claim if succeeds and result.ranking.leader is some(leader) and result.winner != leader {
    (any survey.is_sound(_, _, surveyed, _) returned true { surveyed.packing != leader })
      or (plan.under(leader).has_found_restart and any rival in plan.all {
        rival.parts.packing != leader and not rival.unclear.is_empty()
      })
  }

  ranking = rank(scores)
  best = ranking.leader else return Detection { ranking, objection: none, winner: none }
  objection = sound_rival(input, format, plan, best) else unclear_rival(plan, best)
  Detection { ranking, objection, winner: if objection is none { best } else { none } }
}

// The scores favor letters and small numbers, which a wrong packing can make out of other data.
fn sound_rival(input: Input, format: Format, plan: Plan, best: Packing) -> Objection? {
  var sound = List<Packing>()
  for rival in plan.all {
    parts = rival.parts
    if parts.packing != best and survey.is_sound(input, format, parts) { sound.push(parts.packing) }
  }

  if sound.is_empty() { return none }

  // This usually reads the whole file, so it's left until it's needed.
  if survey.is_sound(input, format, plan.under(best).parts) { sound.push(best) }
  :sound_under(sound.sorted_by(packing => Int(packing)))
}

// Where the search gave up, a packing was scored on records that are out of step. That's no fair
// contest with one whose records the search put in step.
fn unclear_rival(plan: Plan, best: Packing) -> Objection? {
  if not plan.under(best).has_found_restart { return none }

  unclear = Packing.all.filter(packing => not plan.under(packing).unclear.is_empty())
  if unclear.any(packing => packing != best) { :no_clear_restart(unclear) } else { none }
}

// Estimates the whole file's scores. Returns none if that wouldn't be much quicker.
pub fn forecast(input: Input, format: Format, plan: Plan, sampling: Sampling) -> Ranking? {
  scale = try sampling.scale(input.size())
  if format.pair_bytes(:six) > sampling.bytes { return none }

  scores = score_pieces(input, format, plan, sampling.bytes, scale * sampling.bytes)
  rank(scores.map(score => score.times(scale)))
}

// Scores a piece of `size` bytes at every multiple of `spacing`.
fn score_pieces(input: Input, format: Format, plan: Plan, size: Size, spacing: Size) -> Scores {
  claim if succeeds { evidence.has_every_packing(result) }

  scorer = Scorer(format, plan)
  shares = min(cores.count(), input.size().ceil_div(spacing))
  parts = cores.map(List.filled_by(shares, share => share * spacing), first => {
    var scores = evidence.no_scores(), window = Window(), tile = scorer.new_tile()
    for start in first..input.size() by shares * spacing {
      scorer.load(input, start, start + size, edit window)
      evidence.add_scores(edit scores, scorer.score(window, start, start + size, edit tile))
    }

    scores
  })

  var totals = evidence.no_scores()
  for scores in parts { evidence.add_scores(edit totals, scores) }
  totals
}

// Lists the scores, best first, and then the decision.
pub fn Detection.summary(self) -> Text {
  objection = @objection else return summary_of(@ranking)
  reason = match objection {
    :sound_under(packings) => "sound under {labels(packings)}"
    :no_clear_restart(packings) => "no clear restart under {labels(packings)}"
  }

  "{rows(@ranking.scores)}packing: undecided ({reason})\n"
}

fn labels(packings: [Packing]) -> Text { packings.map(packing => packing.label).join(", ") }

pub fn summary_of(ranking: Ranking) -> Text {
  rows(ranking.scores) + match ranking.leader {
    some(packing) => "packing: {packing.label} (it clearly outscores the others)\n"
    none if not has_text(ranking.scores) => "packing: undecided (the file has no text)\n"
    none => "packing: undecided (none clearly outscores the others)\n"
  }
}

fn rows(scores: [Score]) -> Text {
  var text = row("packing", ["score", "text", "unused bits", "numbers", "strays"])
  for score in scores.sorted_by(score => -score.total()) {
    points = [score.total(), score.text, score.unused_bits, score.numbers, score.strays]
    text.add(row(score.packing.label, points.map(value => value.with_commas())))
  }

  text
}

fn row(label: Str, cells: [Text]) -> Text {
  "{label.pad_end(10)}{cells.map(cell => " {cell.pad_start(13)}").join("")}\n"
}

test "the summary ranks the packings" {
  ranking = rank([
    Score { packing: :nine, text: -5, strays: 2, has_text: true },
    Score { packing: :six, text: 1000, unused_bits: 200, numbers: 30, has_text: true },
  ])
  expect summary_of(ranking) == """
    packing            score          text   unused bits       numbers        strays
    six                1,230         1,000           200            30             0
    nine                  -5            -5             0             0             2
    packing: six (it clearly outscores the others)

    """
}

test "test/misled.sh puts its decoys where the samples are taken" {
  sampling = Sampling {}
  expect sampling.bytes == 16_384
  expect sampling.scale(256 * 245_760).map(scale => scale * sampling.bytes) == 245_760
}

test "test/damaged.sh's files are large enough for the one pass" {
  expect Sampling {}.scale(1 << 25) is not none
}

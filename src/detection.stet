// Tries every packing on a file, and says how each did.
import ./evidence { Score, Scores }
import ./format { Format }
import ./input { Input }
import ./job
import ./packing { Packing }
import ./plan { Plan }
import ./ranking { Ranking, has_text, rank }
import ./scoring
import ./survey

// A reason to ask the user though the scores have a winner, and the packings of which it's true.
pub type Objection = sound_under(List<Packing>) | no_clear_restart(List<Packing>)

// The decision about a whole file.
pub type Detection {
  pub readonly ranking: Ranking,
  pub readonly objection: Objection?,
  pub readonly winner: Packing?,
}
  claim @winner == if @objection is none { @ranking.leader } else { none }

pub fn detect(
  input: Input,
  format: Format,
  plan: Plan,
  piece_bytes: Size = job.piece_bytes,
) -> Detection {
  claim if succeeds { evidence.has_every_packing(result.ranking.scores) }

  decide(input, format, plan, scoring.score_file(input, format, plan, piece_bytes))
}

// Takes the whole file's scores.
pub fn decide(input: Input, format: Format, plan: Plan, take scores: Scores) -> Detection {
  claim if succeeds { result.ranking.scores == scores }

  // A packing is chosen only once the file has been found unsound under each of the others.
  claim if succeeds and result.winner is some(chosen) {
    every rival in plan.all {
      rival.parts.packing == chosen or any survey.is_sound(_, _, surveyed, _) returned false {
        identical(surveyed, rival.parts)
      }
    }
  }

  // Nor is one chosen with a restart that was found for it, if the search gave up under another.
  claim if succeeds and result.winner is some(chosen) and plan.under(chosen).has_found_restart {
    every rival in plan.all { rival.parts.packing == chosen or rival.unclear.is_empty() }
  }

  // Nothing else keeps the scores' winner from being chosen.
  claim if succeeds and result.ranking.leader is some(leader) and result.winner != leader {
    (any survey.is_sound(_, _, surveyed, _) returned true { surveyed.packing != leader })
      or (plan.under(leader).has_found_restart and any rival in plan.all {
        rival.parts.packing != leader and not rival.unclear.is_empty()
      })
  }

  ranking = rank(scores)
  best = ranking.leader else return Detection { ranking, objection: none, winner: none }
  objection = sound_rival(input, format, plan, best) else unclear_rival(plan, best)
  Detection { ranking, objection, winner: if objection is none { best } else { none } }
}

// The scores favor letters and small numbers, which a wrong packing can make out of other data.
fn sound_rival(input: Input, format: Format, plan: Plan, best: Packing) -> Objection? {
  var sound = List<Packing>()
  for rival in plan.all {
    parts = rival.parts
    if parts.packing != best and survey.is_sound(input, format, parts) { sound.push(parts.packing) }
  }

  if sound.is_empty() { return none }

  // This usually reads the whole file, so it's left until it's needed.
  if survey.is_sound(input, format, plan.under(best).parts) { sound.push(best) }
  :sound_under(sound.sorted_by(packing => Int(packing)))
}

// Where the search gave up, a packing was scored on records that are out of step. That's no fair
// contest with one whose records the search put in step.
fn unclear_rival(plan: Plan, best: Packing) -> Objection? {
  if not plan.under(best).has_found_restart { return none }

  unclear = Packing.all.filter(packing => not plan.under(packing).unclear.is_empty())
  if unclear.any(packing => packing != best) { :no_clear_restart(unclear) } else { none }
}

// Lists the scores, best first, and then the decision.
pub fn Detection.summary(self) -> Text {
  objection = @objection else return summary_of(@ranking)
  reason = match objection {
    :sound_under(packings) => "sound under {labels(packings)}"
    :no_clear_restart(packings) => "no clear restart under {labels(packings)}"
  }

  "{rows(@ranking.scores)}packing: undecided ({reason})\n"
}

fn labels(packings: [Packing]) -> Text { packings.map(packing => packing.label).join(", ") }

pub fn summary_of(ranking: Ranking) -> Text {
  rows(ranking.scores) + match ranking.leader {
    some(packing) => "packing: {packing.label} (it clearly outscores the others)\n"
    none if not has_text(ranking.scores) => "packing: undecided (the file has no text)\n"
    none => "packing: undecided (none clearly outscores the others)\n"
  }
}

fn rows(scores: [Score]) -> Text {
  var text = row("packing", ["score", "text", "unused bits", "numbers", "strays"])
  for score in scores.sorted_by(score => -score.total()) {
    points = [score.total(), score.text, score.unused_bits, score.numbers, score.strays]
    text.add(row(score.packing.label, points.map(value => value.with_commas())))
  }

  text
}

fn row(label: Str, cells: [Text]) -> Text {
  "{label.pad_end(10)}{cells.map(cell => " {cell.pad_start(13)}").join("")}\n"
}

test "the summary ranks the packings" {
  ranking = rank([
    Score { packing: :nine, text: -5, strays: 2, has_text: true },
    Score { packing: :six, text: 1000, unused_bits: 200, numbers: 30, has_text: true },
  ])
  expect summary_of(ranking) == """
    packing            score          text   unused bits       numbers        strays
    six                1,230         1,000           200            30             0
    nine                  -5            -5             0             0             2
    packing: six (it clearly outscores the others)

    """
}

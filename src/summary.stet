// The start of the report, which says how the packing was arrived at. It's all that `detect`
// prints.
import ./detection { Decision, Detection, Reason }
import ./evidence { Score }
import ./packing { Packing }

pub fn of_given(packing: Packing) -> Text { packing_line(packing.label, "it was given") }

pub fn of_detection(found: Detection) -> Text { of_scores(found.ranking.scores, found.decision) }

// Lists the scores, best first, and then the decision.
pub fn of_scores(scores: [Score], decision: Decision) -> Text {
  score_table(scores) + match decision {
    :chosen(packing) => packing_line(packing.label, "it clearly outscores the others")
    :undecided(reason) => packing_line("undecided", explain(reason))
  }
}

fn packing_line(answer: Str, why: Str) -> Text { "packing: {answer} ({why})\n" }

fn explain(reason: Reason) -> Text {
  match reason {
    :no_text => "the file has no text"
    :no_leader => "none clearly outscores the others"
    :sound_under(packings) => "sound under {labels(packings)}"
    :no_clear_restart(packings) => "no clear restart under {labels(packings)}"
  }
}

fn labels(packings: [Packing]) -> Text { packings.map(packing => packing.label).join(", ") }

fn score_table(scores: [Score]) -> Text {
  var text = row("packing", ["score", "text", "unused bits", "numbers", "strays"])
  for score in scores.sorted_by(score => -score.total()) {
    points = [score.total(), score.text, score.unused_bits, score.numbers, score.strays]
    text.add(row(score.packing.label, points.map(value => value.with_commas())))
  }

  text
}

fn row(label: Str, cells: [Text]) -> Text {
  "{label.pad_end(10)}{cells.map(cell => " {cell.pad_start(13)}").join("")}\n"
}

test "the summary lists the best score first" {
  scores = [
    Score { packing: :nine, text: -5, strays: 2, has_text: true },
    Score { packing: :six, text: 1000, unused_bits: 200, numbers: 30, has_text: true },
  ]
  expect of_scores(scores, :chosen(:six)) == """
    packing            score          text   unused bits       numbers        strays
    six                1,230         1,000           200            30             0
    nine                  -5            -5             0             0             2
    packing: six (it clearly outscores the others)

    """
}

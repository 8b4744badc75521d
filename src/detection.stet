// Tries every packing on a file, and says how each did.
import ./block { Format }
import ./choice
import ./evidence { Score }
import ./packing { Packing }
import ./source { Source }

pub data Detection { scores: List<Score>, winner: Packing? }

pub fn detect(bytes: [u8], format: Format) -> Detection {
  judge(Packing.all.map(packing => evidence.score(Source(packing, bytes), format)))
}

fn judge(take scores: List<Score>) -> Detection {
  entries = scores.map(score => choice.Entry { points: score.total(), strays: score.strays })
  winner = choice.clear_winner(entries).map(at => scores[at].packing)
  Detection { scores, winner }
}

// Lists the scores, best first, and then the decision.
pub fn Detection.summary(self) -> Text {
  var text = row("packing", ["score", "text", "unused bits", "numbers", "strays"])
  for score in @scores.sorted_by(score => -score.total()) {
    points = [score.total(), score.text, score.unused_bits, score.numbers, score.strays]
    text.add(row(score.packing.label, points.map(value => value.with_commas())))
  }

  text + match @winner {
    some(packing) => "packing: {packing.label} (it clearly outscores the others)\n"
    none => "packing: undecided (none clearly outscores the others)\n"
  }
}

fn row(label: Str, cells: [Text]) -> Text {
  "{label.pad_end(10)}{cells.map(cell => " {cell.pad_start(13)}").join("")}\n"
}

test "the summary ranks the packings" {
  detection = judge([
    Score { packing: :nine, text: -5, strays: 2 },
    Score { packing: :six, text: 1000, unused_bits: 200, numbers: 30 },
  ])
  expect detection.summary() == """
    packing            score          text   unused bits       numbers        strays
    six                1,230         1,000           200            30             0
    nine                  -5            -5             0             0             2
    packing: six (it clearly outscores the others)

    """
}

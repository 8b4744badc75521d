// Tries every packing on a file, and says how each did.
import cores
import ./choice
import ./evidence { Score, Scorer, Scores }
import ./format { Format }
import ./input { Input, Window }
import ./job
import ./packing { Packing }
import ./tile { Tile }

pub data Detection { scores: Scores, winner: Packing? }

pub fn detect(input: Input, format: Format, piece_bytes: Size = job.piece_bytes) -> Detection {
  scorer = Scorer(format)
  shares = min(cores.count(), input.size().ceil_div(piece_bytes))
  parts = cores.map(List.filled_by(shares, share => share * piece_bytes), first => {
    var scores = evidence.no_scores(), window = Window(), tile = Tile(format.layout.record_words())
    for start in first..input.size() by shares * piece_bytes {
      scorer.load(input, start, start + piece_bytes, edit window)
      evidence.add_scores(edit scores, scorer.score(window, start, start + piece_bytes, edit tile))
    }

    scores
  })

  var totals = evidence.no_scores()
  for scores in parts { evidence.add_scores(edit totals, scores) }
  judge(totals)
}

fn judge(take scores: List<Score>) -> Detection {
  entries = scores.map(score => choice.Entry { points: score.total(), strays: score.strays })
  winner = choice.clear_winner(entries).map(at => scores[at].packing)
  Detection { scores, winner }
}

// Lists the scores, best first, and then the decision.
pub fn Detection.summary(self) -> Text {
  var text = row("packing", ["score", "text", "unused bits", "numbers", "strays"])
  for score in @scores.sorted_by(score => -score.total()) {
    points = [score.total(), score.text, score.unused_bits, score.numbers, score.strays]
    text.add(row(score.packing.label, points.map(value => value.with_commas())))
  }

  text + match @winner {
    some(packing) => "packing: {packing.label} (it clearly outscores the others)\n"
    none => "packing: undecided (none clearly outscores the others)\n"
  }
}

fn row(label: Str, cells: [Text]) -> Text {
  "{label.pad_end(10)}{cells.map(cell => " {cell.pad_start(13)}").join("")}\n"
}

test "the summary ranks the packings" {
  detection = judge([
    Score { packing: :nine, text: -5, strays: 2 },
    Score { packing: :six, text: 1000, unused_bits: 200, numbers: 30 },
  ])
  expect detection.summary() == """
    packing            score          text   unused bits       numbers        strays
    six                1,230         1,000           200            30             0
    nine                  -5            -5             0             0             2
    packing: six (it clearly outscores the others)

    """
}

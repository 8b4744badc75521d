// The first step in choosing a packing: scores a whole file, or samples of it, under each of them.
import cores
import ./evidence { Scorer, Scores }
import ./format { Format }
import ./input { Input, Window }
import ./plan { Plan }

pub fn score_file(input: Input, format: Format, plan: Plan, piece_bytes: Size) -> Scores {
  claim if succeeds { evidence.has_every_packing(result) }

  size = max(piece_bytes, format.record_pair_bytes(:six))
  score_pieces(input, format, plan, size, size)
}

// A forecast reads this many samples of this size, spread evenly over a much larger file.
pub data Sampling { count: Size = 256, bytes: Size = 1 << 14 }

// Returns how many times larger than its samples a file is, or none if it isn't much larger.
fn Sampling.scale(self, file_size: Size) -> Size? {
  scale = file_size / (@count * @bytes)
  if scale < 8 { none } else { scale }
}

// Estimates the whole file's scores. Returns none if that wouldn't be much quicker.
pub fn forecast(input: Input, format: Format, plan: Plan, sampling: Sampling) -> Scores? {
  scale = try sampling.scale(input.size())
  if format.record_pair_bytes(:six) > sampling.bytes { return none }

  scores = score_pieces(input, format, plan, sampling.bytes, scale * sampling.bytes)
  scores.map(score => score.times(scale))
}

// Scores a piece of `size` bytes at every multiple of `spacing`.
fn score_pieces(input: Input, format: Format, plan: Plan, size: Size, spacing: Size) -> Scores {
  claim if succeeds { evidence.has_every_packing(result) }

  scorer = Scorer(format, plan)
  shares = min(cores.count(), input.size().ceil_div(spacing))
  subtotals = cores.map(List.filled_by(shares, share => share * spacing), first => {
    var scores = evidence.no_scores(), window = Window(), tile = scorer.new_tile()
    for start in first..input.size() by shares * spacing {
      scorer.load(input, start, start + size, edit window)
      evidence.add_scores(edit scores, scorer.score(window, start, start + size, edit tile))
    }

    scores
  })

  var totals = evidence.no_scores()
  for scores in subtotals { evidence.add_scores(edit totals, scores) }
  totals
}

test "test/misled.sh puts its decoys where the samples are taken" {
  sampling = Sampling {}
  expect sampling.bytes == 16_384
  expect sampling.scale(256 * 245_760).map(scale => scale * sampling.bytes) == 245_760
}

test "test/damaged.sh's files are large enough for the one pass" {
  expect Sampling {}.scale(1 << 25) is not none
}

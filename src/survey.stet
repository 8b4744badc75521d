// Says whether a whole file is sound under a packing. A wrong packing usually has a doubt in its
// first few records, so this stops at the first that any core finds.
import cores
import ./format { Format }
import ./input { Input, Window }
import ./job
import ./parts { PartPieces, Parts }
import ./soundness { Checker }

type Doubtful {}

// It's sound if its parts have a whole record, and none of those has any doubt but a restart's own.
pub fn is_sound(
  input: Input,
  format: Format,
  parts: Parts,
  piece_bytes: Size = job.piece_bytes,
) -> Bool {
  checker = Checker(parts.packing, format)
  if parts.list.all(part => whole_records(checker, part.size) == 0) { return false }

  pieces = PartPieces(parts, piece_bytes.round_up(checker.pair_bytes()))
  shares = min(cores.count(), pieces.count())
  cores.each(shares, first => {
    var window = Window()
    for index in first..pieces.count() by shares {
      piece = pieces.piece(index)
      window.load(input, piece.start(), piece.end())
      if has_doubt(checker, window.between(piece.start(), piece.end())) { fail Doubtful {} }
    }
  }) catch Doubtful(_) {
    return false
  }

  true
}

fn whole_records(checker: Checker, size: Size) -> Size {
  checker.packing.whole_words(size) / checker.format.layout.record_words()
}

fn has_doubt(checker: Checker, bytes: [u8]) -> Bool {
  for record in 0..whole_records(checker, bytes.size) {
    if not checker.is_sound(bytes, record) { return true }
  }

  false
}

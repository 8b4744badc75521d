// Says whether a whole file is sound under a packing. A wrong packing usually has a doubt in its
// first few records, so this stops at the first that any core finds.
import cores
import ./format { Format }
import ./input { Input, Window }
import ./job
import ./parts { PartPieces, Parts }
import ./screen { Screen }
import ./soundness { Checker }
import ./tile { Tile }

type Doubtful {}

// It's sound if its parts have a whole record, and none of those has any doubt but a restart's own.
pub fn is_sound(
  input: Input,
  format: Format,
  parts: Parts,
  piece_bytes: Size = job.piece_bytes,
) -> Bool {
  (checker, screen) = (Checker(parts.packing, format), Screen(format))
  if parts.list.all(part => whole_records(checker, part.size) == 0) { return false }

  pieces = PartPieces(parts, piece_bytes.round_up(checker.pair_bytes()))
  shares = min(cores.count(), pieces.count())
  cores.each(shares, share => {
    var window = Window(), tile = Tile(format.layout.record_words())

    // The cores start far apart, since a long run of blank records is sound under every packing.
    for index in share * pieces.count() / shares..(share + 1) * pieces.count() / shares {
      piece = pieces.piece(index)
      window.load(input, piece.start(), piece.end())
      bytes = window.between(piece.start(), piece.end())
      if has_doubt(checker, screen, bytes, edit tile) { fail Doubtful {} }
    }
  }) catch Doubtful(_) {
    return false
  }

  true
}

fn whole_records(checker: Checker, size: Size) -> Size {
  checker.packing.whole_words(size) / checker.format.layout.record_words()
}

fn has_doubt(checker: Checker, screen: Screen, bytes: [u8], edit tile: Tile) -> Bool {
  (packing, count) = (checker.packing, whole_records(checker, bytes.size))
  for first in 0..count by tile.capacity() {
    tile.fill(packing, bytes[packing.start_of(first * tile.record_words)..])
    suspects = screen.suspects(tile)
    for at in 0..min(count - first, tile.capacity()) {
      if suspects[at / 8][at % 8] != 0 and not checker.is_sound(bytes, first + at) { return true }
    }
  }

  false
}

// The top layer of the check of soundness, which judges a whole file under one packing. A wrong
// packing usually has an unsound record near the start, so this stops at the first that any core
// finds. soundness_record.stet defines the terms.
import cores
import ./format { Format }
import ./input { Input, Window }
import ./job
import ./parts { PartPieces, Parts }
import ./soundness_record { Checker }
import ./soundness_tile { Screen }
import ./tile { Tile }

type Unsound {}

// A file is sound if its parts have at least one whole record, and all such records are sound.
pub fn is_file_sound(
  input: Input,
  format: Format,
  parts: Parts,
  piece_bytes: Size = job.piece_bytes,
) -> Bool {
  (checker, screen) = (Checker(parts.packing, format), Screen(format))
  if parts.list.all(part => whole_records(checker, part.size) == 0) { return false }

  pieces = PartPieces(parts, piece_bytes.round_up(checker.record_pair_bytes()))
  shares = min(cores.count(), pieces.count())
  cores.each(shares, share => {
    var window = Window(), tile = Tile(format.layout.record_words())

    // The cores start far apart, since a long run of blank records is sound under every packing.
    for index in share * pieces.count() / shares..(share + 1) * pieces.count() / shares {
      piece = pieces.piece(index)
      window.load(input, piece.start(), piece.end())
      bytes = window.between(piece.start(), piece.end())
      if has_unsound_record(checker, screen, bytes, edit tile) { fail Unsound {} }
    }
  }) catch Unsound(_) {
    return false
  }

  true
}

fn whole_records(checker: Checker, size: Size) -> Size {
  checker.packing.whole_words(size) / checker.format.layout.record_words()
}

fn has_unsound_record(checker: Checker, screen: Screen, bytes: [u8], edit tile: Tile) -> Bool {
  (packing, count) = (checker.packing, whole_records(checker, bytes.size))
  for first in 0..count by tile.capacity() {
    tile.fill(packing, bytes[packing.start_of(first * tile.record_words)..])
    suspects = screen.suspects(tile)
    for at in 0..min(count - first, tile.capacity()) {
      if suspects[at / 8][at % 8] != 0 and not checker.is_record_sound(bytes, first + at) {
        return true
      }
    }
  }

  false
}

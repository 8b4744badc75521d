// Cuts a file, or one of its parts, into pieces of one size, apart from the last.

pub data Pieces { total_size: Size, piece_size: Size } where piece_size > 0

// Even if there are no bytes, there's one piece.
pub fn Pieces.count(self) -> Size {
  // The last piece has the last byte.
  claim result >= 1 and @total_size <= result * @piece_size
  claim result == 1 or (result - 1) * @piece_size < @total_size

  max(@total_size.ceil_div(@piece_size), 1)
}

// Returns the offset of a piece, which is also where the one before it ends.
pub fn Pieces.start_of(self, index: Size) -> Size { index * @piece_size }

pub fn Pieces.end_of(self, index: Size) -> Size { min(@start_of(index + 1), @total_size) }

pub fn Pieces.is_last(self, index: Size) -> Bool { index + 1 == @count() }

pub spec fn Pieces.bytes_of(self, whole: [u8], index: Int) -> [u8] {
  require index >= 0

  whole[min(index * @piece_size, whole.size)..min((index + 1) * @piece_size, whole.size)]
}

spec fn Pieces.joined(self, whole: [u8], count: Int) -> [u8] {
  require count >= 0
  decreases count

  claim result == whole[..min(count * @piece_size, whole.size)]

  if count == 0 { [] } else { @joined(whole, count - 1) + @bytes_of(whole, count - 1) }
}

pub proof fn the_pieces_make_the_whole(pieces: Pieces, whole: [u8]) {
  require whole.size == pieces.total_size

  claim pieces.joined(whole, pieces.count()) == whole
}

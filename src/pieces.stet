// Cuts a file into pieces of one size, apart from the last.

pub data Pieces { file_size: Size, piece_size: Size } where piece_size > 0

// Even an empty file has one piece.
pub fn Pieces.count(self) -> Size {
  // The last piece has the end of the file.
  claim result >= 1 and @file_size <= result * @piece_size
  claim result == 1 or (result - 1) * @piece_size < @file_size

  max(@file_size.ceil_div(@piece_size), 1)
}

// Returns the offset of a piece, which is also where the one before it ends.
pub fn Pieces.start_of(self, index: Size) -> Size { index * @piece_size }

pub fn Pieces.end_of(self, index: Size) -> Size { min(@start_of(index + 1), @file_size) }

pub fn Pieces.is_last(self, index: Size) -> Bool { index + 1 == @count() }

pub spec fn Pieces.bytes_of(self, file: [u8], index: Int) -> [u8] {
  require index >= 0

  file[min(index * @piece_size, file.size)..min((index + 1) * @piece_size, file.size)]
}

spec fn Pieces.joined(self, file: [u8], count: Int) -> [u8] {
  require count >= 0
  decreases count

  claim result == file[..min(count * @piece_size, file.size)]

  if count == 0 { [] } else { @joined(file, count - 1) + @bytes_of(file, count - 1) }
}

pub proof fn the_pieces_make_the_file(pieces: Pieces, file: [u8]) {
  require file.size == pieces.file_size

  claim pieces.joined(file, pieces.count()) == file
}

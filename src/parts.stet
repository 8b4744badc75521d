// Restarts cut a file into parts, each of which is read like a file of its own.
import ./format { Format }
import ./input { Input, Window }
import ./meaning
import ./packing { Packing }
import ./pieces { Pieces }
import ./source { Origin, Source }

pub data Part { origin: Origin, size: Size }

pub fn Part.end(self) -> Int { @origin.byte + @size }

// A file's parts, numbered for one packing.
pub type Parts { pub readonly packing: Packing, pub readonly list: List<Part> }
  claim are_end_to_end(@list)

// No byte falls between two parts, or in both.
spec fn are_end_to_end(parts: [Part]) -> Bool {
  parts.size > 0 and parts[0].origin == Origin {} and every i in 1..parts.size {
    parts[i].origin.byte == parts[i - 1].origin.byte + parts[i - 1].size
  }
}

// Says whether these words are just enough for a part's data bits, or for all but four of `nine`'s.
spec fn are_words_of(packing: Packing, size: Size, words: Int) -> Bool {
  bits = meaning.data_bits(packing, size)
  words == (bits + 35) / 36 or (packing is :nine and bits == 36 * words + 4)
}

// Words and records are numbered on from a part, and a cut one counts as one.
spec fn is_numbered_on(packing: Packing, record_words: Int, part: Part, next: Origin) -> Bool {
  words = next.word - part.origin.word
  record_words > 0
    and are_words_of(packing, part.size, words)
    and next.record - part.origin.record == (words + record_words - 1) / record_words
}

// Says whether these bytes rise strictly, from 1 to the file's last.
pub fn are_restarts(restarts: [Size], file_size: Size) -> Bool {
  claim result == every i, restart in restarts {
    1 <= restart < file_size and (i == 0 or restarts[i - 1] < restart)
  }

  for at, restart in restarts {
    previous = if at == 0 { 0 } else { restarts[at - 1] }
    if restart <= previous or restart >= file_size { return false }
  }

  true
}

// Cuts a file just before each of the restarts.
pub fn Parts.new(input: Input, format: Format, packing: Packing, restarts: [Size]) -> Parts {
  require are_restarts(restarts, input.size())

  claim if succeeds {
    result.packing == packing
      and result.list.size == restarts.size + 1
      and result.list[restarts.size].end() == input.size()
  }

  claim if succeeds {
    every i, restart in restarts {
      next = result.list[i + 1].origin
      next.byte == restart
        and is_numbered_on(packing, format.layout.record_words(), result.list[i], next)
    }
  }

  var list = List<Part>(), origin = Origin {}
  for at, restart in restarts {
    invariant list.size == at and origin.byte == if at == 0 { 0 } else { restarts[at - 1] }
    invariant (if at == 0 { origin } else { list[0].origin }) == Origin {}
    invariant every i, done in list {
      next = if i + 1 == at { origin } else { list[i + 1].origin }
      next.byte == restarts[i]
        and next.byte == done.origin.byte + done.size
        and is_numbered_on(packing, format.layout.record_words(), done, next)
    }

    part = Part { origin, size: restart - origin.byte }
    words = count_words(input, packing, part)
    records = words.ceil_div(format.layout.record_words())
    origin = Origin { byte: restart, word: origin.word + words, record: origin.record + records }
    list.push(part)
  }

  list.push(Part { origin, size: input.size() - origin.byte })
  Parts { packing, list }
}

// Only the part's last bytes can tell padding from a cut word.
fn count_words(input: Input, packing: Packing, part: Part) -> Int {
  require part.end() <= input.size()

  claim if succeeds { are_words_of(packing, part.size, result) }

  start = part.size.round_down(packing.word_pair_bytes)
  var window = Window()
  window.load(input, part.origin.byte + start, part.end())
  Source(packing, window.between(part.origin.byte + start, part.end()), start).word_count()
}

// Returns the parts that have any of the bytes between two offsets.
pub fn Parts.between(self, from: Size, to: Size) -> [Part] {
  rest = @list[@list.partition_point(part => part.end() <= from)..]
  rest[..rest.partition_point(part => part.origin.byte < to)]
}

// Cuts each part into pieces, which are numbered on through the parts.
pub type PartPieces {
  parts: List<Part>,
  pub readonly piece_size: Size where it > 0,

  // The number of each part's first piece, and then the number of pieces.
  firsts: List<Size>,
}
  claim are_end_to_end(@parts) and @firsts.size == @parts.size + 1 and @firsts[0] == 0
  claim every i, part in @parts {
    @firsts[i + 1] == @firsts[i] + Pieces { total_size: part.size, piece_size: @piece_size }.count()
  }

pub fn PartPieces.new(parts: Parts, piece_size: Size) -> PartPieces {
  claim result.parts == parts.list and result.piece_size == piece_size

  var firsts: List<Size> = [0]
  for at, part in parts.list {
    firsts.push(firsts[at] + Pieces { total_size: part.size, piece_size }.count())
  }

  PartPieces { parts: parts.list, piece_size, firsts }
}

pub fn PartPieces.count(self) -> Size { @firsts[@parts.size] }

pub fn PartPieces.piece(self, index: Size) -> Piece {
  require index < @count()

  at = @firsts.partition_point(first => first <= index) - 1
  Piece {
    origin: @parts[at].origin,
    pieces: Pieces { total_size: @parts[at].size, piece_size: @piece_size },
    index: index - @firsts[at],
  }
}

// Each byte of the parts is in exactly one piece, in order.
pub proof fn the_pieces_are_end_to_end(pieces: PartPieces, index: Size) {
  require index < pieces.count()

  spec piece = pieces.piece(index)
  claim piece.start() <= piece.end()
  claim piece.start() == if index == 0 { 0 } else { pieces.piece(index - 1).end() }
  claim if index + 1 == pieces.count() { piece.end() == pieces.parts[pieces.parts.size - 1].end() }
}

// One of the `pieces` of the part at `origin`.
pub data Piece { origin: Origin, pieces: Pieces, index: Size }

// These two are offsets in the file.
pub fn Piece.start(self) -> Size { @origin.byte + @pieces.start_of(@index) }
pub fn Piece.end(self) -> Size { @origin.byte + @pieces.end_of(@index) }

pub fn Piece.ends_part(self) -> Bool { @pieces.is_last(@index) }

// Restarts cut a file into parts, each of which is read like a file of its own.
import ./format { Format }
import ./input { Input, Window }
import ./packing { Packing }
import ./pieces { Pieces }
import ./source { Origin, Source }

pub data Part { origin: Origin, size: Size }

pub fn Part.end(self) -> Int { @origin.byte + @size }

// A file's parts, numbered for one packing.
pub type Parts {
  pub readonly packing: Packing,
  pub readonly list: List<Part>,

  // For each place where a search found no clear restart, the bytes that it couldn't choose among.
  pub unclear: List<List<Size>> = [],
}

pub fn Parts.whole(packing: Packing, file_size: Size) -> Parts {
  Parts { packing, list: [Part { origin: Origin {}, size: file_size }] }
}

// Says whether these bytes rise strictly, from 1 to the file's last.
pub fn are_restarts(restarts: [Size], file_size: Size) -> Bool {
  for at, restart in restarts {
    previous = if at == 0 { 0 } else { restarts[at - 1] }
    if restart <= previous or restart >= file_size { return false }
  }

  true
}

// Cuts a file just before each of the restarts.
pub fn Parts.new(input: Input, format: Format, packing: Packing, restarts: [Size]) -> Parts {
  require are_restarts(restarts, input.size())

  var list = List<Part>(), origin = Origin {}
  for restart in restarts {
    part = Part { origin, size: restart - origin.byte }
    words = count_words(input, packing, part)
    records = words.ceil_div(format.layout.record_words())
    origin = Origin { byte: restart, word: origin.word + words, record: origin.record + records }
    list.push(part)
  }

  list.push(Part { origin, size: input.size() - origin.byte })
  Parts { packing, list }
}

// Only the part's last bytes can tell padding from a cut word.
fn count_words(input: Input, packing: Packing, part: Part) -> Int {
  start = part.size.round_down(packing.pair_bytes)
  var window = Window()
  window.load(input, part.origin.byte + start, part.end())
  Source(packing, window.between(part.origin.byte + start, part.end()), start).word_count()
}

// Returns the parts that have any of the bytes between two offsets.
pub fn Parts.between(self, from: Size, to: Size) -> [Part] {
  rest = @list[@list.partition_point(part => part.end() <= from)..]
  rest[..rest.partition_point(part => part.origin.byte < to)]
}

// The parts that each packing would read a file in.
pub data Plan { all: List<Parts> }
  where all.size == Packing.all.size and every at, parts in all { parts.packing == Packing.all[at] }

pub fn Plan.whole(file_size: Size) -> Plan {
  Plan { all: Packing.all.map(packing => Parts.whole(packing, file_size)) }
}

pub fn Plan.parts(self, packing: Packing) -> read Parts {
  claim result.packing == packing

  @all[Int(packing)]
}

// Cuts each part into pieces, which are numbered on through the parts.
pub type PartPieces {
  parts: List<Part>,
  pub readonly piece_size: Size where it > 0,

  // The number of each part's first piece, and then the number of pieces.
  firsts: List<Size>,
}

pub fn PartPieces.new(parts: Parts, piece_size: Size) -> PartPieces {
  var firsts: List<Size> = [0]
  for at, part in parts.list {
    firsts.push(firsts[at] + Pieces { file_size: part.size, piece_size }.count())
  }

  PartPieces { parts: parts.list, piece_size, firsts }
}

pub fn PartPieces.count(self) -> Size { @firsts[@parts.size] }

pub fn PartPieces.piece(self, index: Size) -> Piece {
  at = @firsts.partition_point(first => first <= index) - 1
  Piece {
    origin: @parts[at].origin,
    pieces: Pieces { file_size: @parts[at].size, piece_size: @piece_size },
    index: index - @firsts[at],
  }
}

// One of the `pieces` of the part at `origin`.
pub data Piece { origin: Origin, pieces: Pieces, index: Size }

// These two are offsets in the file.
pub fn Piece.start(self) -> Size { @origin.byte + @pieces.start_of(@index) }
pub fn Piece.end(self) -> Size { @origin.byte + @pieces.end_of(@index) }

pub fn Piece.ends_part(self) -> Bool { @pieces.is_last(@index) }

// Records that are unpacked side by side, so that one instruction works on a field of eight.
part proofs/tile

import ./lanes { ByteRow, Row, lane_byte }
import ./layout { RecordWords }
import ./meaning { byte_at, first_byte, word_after, word_at }
import ./packing { Packing }
import ./words

// This many rows leave room in a core's first cache.
const target_rows = 256

pub const max_groups = target_rows / 8
pub type Groups = Int where 0 <= it <= max_groups
type Square = [Row; 8]

// A *group* is eight records, which have a lane each. A *column* is the same word of every record,
// in a row for each group. Lanes past the last record are zero.
pub type Tile {
  pub readonly record_words: RecordWords,
  pub readonly groups: Groups = 0,
  rows: List<Row> = [],
}

pub fn Tile.new(record_words: RecordWords) -> Tile { Tile { record_words } }

// Returns how many records are unpacked at a time.
pub fn Tile.capacity(self) -> Size { 8 * target_rows.ceil_div(@record_words.round_up(8)) }

pub inline fn Tile.column(self, word: Size) -> [Row] {
  claim result.size == @groups
  claim every group in 0..@groups {
    every k in 0..8 { result[group][k] == @word(8 * group + k, word) }
  }

  @rows[word * @groups..][..@groups]
}

// One word of one of the tile's records.
pub spec fn Tile.word(self, record: Int, word: Int) -> u64 {
  if record < 0 { return 0 }
  (@rows.get(word * @groups + record / 8) else lanes.zeros)[record % 8]
}

// Copies out one record's words.
pub fn Tile.copy_record(self, index: Size, edit record: [u64]) {
  claim every at in 0..record.size { record[at] == @word(index, at) }

  for at, edit word in record { word = @rows[at * @groups + index / 8][index % 8] }
}

// Unpacks as many records as fit, from the start of `bytes`. A cut record is filled with zeros.
pub simd fn Tile.fill(edit self, packing: Packing, bytes: [u8]) {
  claim @record_words == old @record_words

  // Each word of each record is the file's, and a record is only left out if the tile is full.
  claim every record in 0..8 * @groups {
    every word in 0..@record_words {
      @word(record, word) == word_at(packing, bytes, record * @record_words + word)
    }
  }

  claim 8 * @groups == @capacity() or first_byte(packing, 8 * @groups * @record_words) >= bytes.size

  size = @record_words
  @groups = min(bytes.size.ceil_div(packing.size_of(8 * size)), @capacity() / 8)
  @rows.grow_to(@groups * size.round_up(8), lanes.zeros)

  // Each arm passes literals, so that it gets its own loop, with constant shuffles and shifts.
  match packing {
    :nine if size % 2 == 1 => unpack(:nine, true, bytes, size, @groups, edit @rows)
    :nine => unpack(:nine, false, bytes, size, @groups, edit @rows)
    :five => unpack(:five, false, bytes, size, @groups, edit @rows)
    :five_left => unpack(:five_left, false, bytes, size, @groups, edit @rows)
    :five_right => unpack(:five_right, false, bytes, size, @groups, edit @rows)
    :six => unpack(:six, false, bytes, size, @groups, edit @rows)
  }
}

// Says whether a row is the one for this word of this group's records.
spec fn is_row_of(
  packing: Packing,
  bytes: [u8],
  record_words: Int,
  group: Int,
  word: Int,
  row: Row,
) -> Bool {
  opaque

  every k in 0..8 {
    row[k] == word_at(packing, bytes, (8 * group + k) * record_words + word)
  }
}

// If `is_staggered`, every other record starts in the middle of a byte.
inline fn unpack(
  packing: Packing,
  is_staggered: Bool,
  bytes: [u8],
  record_words: RecordWords,
  groups: Groups,
  edit rows: [Row],
) {
  proved require is_staggered == (packing is :nine and record_words % 2 == 1)

  claim record_words * groups <= rows.size
  claim every w in 0..record_words {
    every g in 0..groups {
      is_row_of(packing, bytes, record_words, g, w, rows[w * groups + g])
    }
  }

  (second, pair) = (packing.start_of(record_words), packing.start_of(2 * record_words))
  for word in 0..record_words by 8 {
    invariant every w in 0..word {
      every g in 0..groups {
        is_row_of(packing, bytes, record_words, g, w, rows[w * groups + g])
      }
    }

    edit columns = rows[word * groups..][..8 * groups]
    for group in 0..groups {
      invariant every j in 0..8 {
        every g in 0..group {
          is_row_of(packing, bytes, record_words, g, word + j, columns[j * groups + g])
        }
      }

      starts = Starts { first: group * 4 * pair + packing.start_of(word), second, pair }
      if starts.in_record(7) + 64 <= bytes.size {
        put_square(edit columns, groups, group, inner_square(packing, is_staggered, bytes, starts))
      } else {
        put_square(edit columns, groups, group, padded_square(packing, is_staggered, bytes, starts))
      }

      prove every j in 0..8 {
        is_row_of(packing, bytes, record_words, group, word + j, columns[j * groups + group])
      } by {
        a_square_is_in_place(
          packing,
          bytes,
          record_words,
          group,
          word,
          j,
          starts,
          columns[j * groups + group],
        )
      }
    }
  }
}

// Where one word starts in the first of a group's records, and how much later in the next two.
data Starts { first: Int, second: Int, pair: Int }

inline fn Starts.in_record(self, k: Int) -> Int {
  claim result == @exactly(k)

  @first + k / 2 * @pair + k % 2 * @second
}

spec fn Starts.exactly(self, k: Int) -> Int { @first + k / 2 * @pair + k % 2 * @second }

// Says whether a square has eight words of each of a group's records, in a row for each word.
spec fn is_square_at(
  packing: Packing,
  is_staggered: Bool,
  bytes: [u8],
  starts: Starts,
  square: Square,
) -> Bool {
  every j in 0..8 {
    every k in 0..8 {
      square[j][k] == word_after(packing, bytes, starts.exactly(k), is_staggered and k % 2 == 1, j)
    }
  }
}

inline fn inner_square(
  packing: Packing,
  is_staggered: Bool,
  bytes: [u8],
  starts: Starts,
) -> Square {
  claim is_square_at(packing, is_staggered, bytes, starts, result)

  var records = [[u8(0); 64]; 8], square = [lanes.zeros; 8]
  for j in 0..8 {
    invariant every k in 0..j {
      every i in 0..64 { records[k][i] == byte_at(bytes, starts.exactly(k) + i) }
    }

    records[j] = lanes.load(bytes, starts.in_record(j))
  }

  windows = transposed_windows(packing, is_staggered, records)
  for j in 0..8 {
    invariant every i in 0..j {
      every k in 0..8 {
        square[i][k] == word_after(packing, records[k], 0, is_staggered and k % 2 == 1, i)
      }
    }

    square[j] = lanes.row_by(k => {
      words.flagged(packing, windows[j][k], (j + Int(is_staggered) * k) % 2 == 1)
    })
  }

  prove every k in 0..8 {
    every j in 0..8 {
      square[j][k] == word_after(packing, bytes, starts.exactly(k), is_staggered and k % 2 == 1, j)
    }
  } by {
    meaning.eight_words_fit_in_a_vector(
      packing,
      bytes,
      starts.exactly(k),
      records[k],
      is_staggered and k % 2 == 1,
    )
  }

  square
}

// The slower way, for where a vector would reach past the end of `bytes`.
inline fn padded_square(
  packing: Packing,
  is_staggered: Bool,
  bytes: [u8],
  starts: Starts,
) -> Square {
  claim is_square_at(packing, is_staggered, bytes, starts, result)

  var square = [lanes.zeros; 8]
  for k in 0..8 {
    invariant every j in 0..8 {
      every i in 0..k {
        square[j][i]
          == word_after(packing, bytes, starts.exactly(i), is_staggered and i % 2 == 1, j)
      }
    }

    (loaded, is_odd) = (words.padded(bytes, starts.in_record(k)), is_staggered and k % 2 == 1)
    row = words.row_in(packing, loaded, is_odd)
    for j in 0..8 { square[j][k] = row[j] }
  }

  square
}

inline fn put_square(edit columns: [Row], groups: Groups, group: Int, square: Square) {
  proved require 0 <= group < groups, columns.size == 8 * groups

  claim every j in 0..8 { columns[j * groups + group] == square[j] }
  claim every j in 0..8 {
    every g in 0..group { columns[j * groups + g] == (old columns)[j * groups + g] }
  }

  for j in 0..8 { columns[j * groups + group] = square[j] }
}

// Returns the windows of each record's first eight words, with a row for each word. Three rounds of
// shuffles bring together two records, then four and then all eight.
inline fn transposed_windows(
  packing: Packing,
  is_staggered: Bool,
  records: [ByteRow; 8],
) -> Square {
  claim every j in 0..8 {
    every k in 0..8 {
      every i in 0..8 {
        lane_byte(result[j][k], i)
          == records[k][words.window_byte(packing, is_staggered and k % 2 == 1, 8 * j + i)]
      }
    }
  }

  var twos = [lanes.zeros; 8], fours = [lanes.zeros; 8], eights = [lanes.zeros; 8]

  // Row j has words 0 to 3, or from row 4 on words 4 to 7, of two records that are two apart.
  for j in 0..8 {
    record = j % 4 / 2 * 4 + j % 2
    (a, b) = (records[record], records[record + 2])
    twos[j] = lanes.row_of(lanes.bytes_by(k => {
      at = words.window_byte(packing, is_staggered and j % 2 == 1, j / 4 * 32 + k % 32)
      if k < 32 { a[at] } else { b[at] }
    }))
  }

  // Each row has two words, of the even records or of the odd ones.
  for j in 0..4 {
    top = j / 2 * 4 + j % 2
    (a, b) = (twos[top], twos[top + 2])
    fours[top] = [a[0], a[1], a[4], a[5], b[0], b[1], b[4], b[5]]
    fours[top + 2] = [a[2], a[3], a[6], a[7], b[2], b[3], b[6], b[7]]
  }

  for j in 0..4 {
    (a, b) = (fours[2 * j], fours[2 * j + 1])
    eights[2 * j] = [a[0], b[0], a[2], b[2], a[4], b[4], a[6], b[6]]
    eights[2 * j + 1] = [a[1], b[1], a[3], b[3], a[5], b[5], a[7], b[7]]
  }

  eights
}

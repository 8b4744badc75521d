// Records that are unpacked side by side, so that one instruction works on a field of eight.
import ./lanes { ByteRow, Row }
import ./layout { RecordWords }
import ./packing { Packing }
import ./words

// This many rows leave room in a core's first cache.
const target_rows = 256

pub const max_groups = target_rows / 8
pub type Groups = Int where 0 <= it <= max_groups
type Square = [Row; 8]

// A *group* is eight records, which have a lane each. A *column* is the same word of every record,
// in a row for each group. Lanes past the last record are zero.
pub type Tile { record_words: RecordWords, pub readonly groups: Groups = 0, rows: List<Row> = [] }

pub fn Tile.new(record_words: RecordWords) -> Tile { Tile { record_words } }

// Returns how many records are unpacked at a time.
pub fn Tile.capacity(self) -> Size { 8 * target_rows.ceil_div(@record_words.round_up(8)) }

pub inline fn Tile.column(self, word: Size) -> [Row] { @rows[word * @groups..][..@groups] }

// Copies out one record's words.
pub fn Tile.copy_record(self, index: Size, edit record: [u64]) {
  for at, edit word in record { word = @rows[at * @groups + index / 8][index % 8] }
}

// Unpacks as many records as fit, from the start of `bytes`. A cut record is filled with zeros.
pub simd fn Tile.fill(edit self, packing: Packing, bytes: [u8]) {
  size = @record_words
  @groups = min(bytes.size.ceil_div(packing.size_of(8 * size)), @capacity() / 8)
  @rows.grow_to(@groups * size.round_up(8), lanes.zeros)

  // Each arm passes literals, so that it gets its own loop, with constant shuffles and shifts.
  match packing {
    :nine if size % 2 == 1 => unpack(:nine, true, bytes, size, @groups, edit @rows)
    :nine => unpack(:nine, false, bytes, size, @groups, edit @rows)
    :five => unpack(:five, false, bytes, size, @groups, edit @rows)
    :five_left => unpack(:five_left, false, bytes, size, @groups, edit @rows)
    :five_right => unpack(:five_right, false, bytes, size, @groups, edit @rows)
    :six => unpack(:six, false, bytes, size, @groups, edit @rows)
  }
}

// If `is_staggered`, every other record starts in the middle of a byte.
inline fn unpack(
  packing: Packing,
  is_staggered: Bool,
  bytes: [u8],
  record_words: RecordWords,
  groups: Groups,
  edit rows: [Row],
) {
  (second, pair) = (packing.start_of(record_words), packing.start_of(2 * record_words))
  for word in 0..record_words by 8 {
    edit columns = rows[word * groups..][..8 * groups]
    for group in 0..groups {
      at = group * 4 * pair + packing.start_of(word)
      if at + 3 * pair + second + 64 <= bytes.size {
        var records = [[u8(0); 64]; 8]
        for j in 0..8 {
          records[j] = lanes.load(bytes, at + j / 2 * pair + j % 2 * second)
        }

        windows = transposed_windows(packing, is_staggered, records)
        for j in 0..8 {
          columns[j * groups + group] = lanes.row_by(k => {
            words.flagged(packing, windows[j][k], (j + Int(is_staggered) * k) % 2 == 1)
          })
        }
      } else {
        for j in 0..8 {
          loaded = words.padded(bytes, at + j / 2 * pair + j % 2 * second)
          row = words.row_in(packing, loaded, is_staggered and j % 2 == 1)
          for k in 0..8 { columns[k * groups + group][j] = row[k] }
        }
      }
    }
  }
}

// Returns the windows of each record's first eight words, with a row for each word. Three rounds of
// shuffles bring together two records, then four and then all eight.
inline fn transposed_windows(
  packing: Packing,
  is_staggered: Bool,
  records: [ByteRow; 8],
) -> Square {
  var twos = [lanes.zeros; 8], fours = [lanes.zeros; 8], eights = [lanes.zeros; 8]

  // Row j has words 0 to 3, or from row 4 on words 4 to 7, of two records that are two apart.
  for j in 0..8 {
    record = j % 4 / 2 * 4 + j % 2
    (a, b) = (records[record], records[record + 2])
    twos[j] = lanes.row_of(lanes.bytes_by(k => {
      at = words.window_byte(packing, is_staggered and j % 2 == 1, j / 4 * 32 + k % 32)
      if k < 32 { a[at] } else { b[at] }
    }))
  }

  // Each row has two words, of the even records or of the odd ones.
  for j in 0..4 {
    top = j / 2 * 4 + j % 2
    (a, b) = (twos[top], twos[top + 2])
    fours[top] = [a[0], a[1], a[4], a[5], b[0], b[1], b[4], b[5]]
    fours[top + 2] = [a[2], a[3], a[6], a[7], b[2], b[3], b[6], b[7]]
  }

  for j in 0..4 {
    (a, b) = (fours[2 * j], fours[2 * j + 1])
    eights[2 * j] = [a[0], b[0], a[2], b[2], a[4], b[4], a[6], b[6]]
    eights[2 * j + 1] = [a[1], b[1], a[3], b[3], a[5], b[5], a[7], b[7]]
  }

  eights
}

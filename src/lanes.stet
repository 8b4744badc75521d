// The small arrays that stand for vectors. Each fills one register with AVX-512, or two with AVX2.
part proofs/lanes

import masks

// Eight words, or something about each of eight words.
pub type Row = [u64; 8]
pub type ByteRow = [u8; 64]
pub type Lane = Int where 0 <= it < 8

pub const zeros: Row = [0; 8]

// Multiply a byte by this to repeat it through a lane.
pub const each_byte: u64 = 0x0101_0101_0101_0101

// A lane's bytes are counted from its lowest.
pub spec fn lane_byte(lane: u64, index: Int) -> u8 {
  require 0 <= index < 8

  u8.wrap(lane >> (8 * index))
}

// A lane's first bytes.
pub spec fn text_of(lane: u64, size: Int) -> [u8] {
  opaque

  claim result.size == size.clamp(0, 8)
  claim every j in 0..result.size { result[j] == lane_byte(lane, j) }

  range_list(0, size.clamp(0, 8)).map(j => lane_byte(lane, j.clamp(0, 7)))
}

pub inline fn row_by(lane: fn(Lane) -> u64) -> Row {
  claim every k in 0..8 { result[k] == lane(k) }

  var row = [u64(0); 8]
  for k in 0..8 { row[k] = lane(k) }
  row
}

pub inline fn bytes_by(lane: fn(Int) -> u8) -> ByteRow {
  claim every k in 0..64 { result[k] == lane(k) }

  var bytes = [u8(0); 64]
  for k in 0..64 { bytes[k] = lane(k) }
  bytes
}

pub inline fn bytes_of(row: Row) -> ByteRow {
  claim every k in 0..64 { result[k] == lane_byte(row[k / 8], k % 8) }

  var bytes = [u8(0); 64]
  for k in 0..8 { bytes.store_le64(8 * k, row[k]) }
  bytes
}

pub inline fn row_of(bytes: ByteRow) -> Row {
  claim every k in 0..8 {
    every j in 0..8 { lane_byte(result[k], j) == bytes[8 * k + j] }
  }

  row_by(k => bytes.load_le64(8 * k))
}

pub inline fn load(bytes: [u8], at: Int) -> ByteRow {
  require 0 <= at <= bytes.size - 64

  bytes_by(k => bytes[at + k])
}

pub inline fn store(edit bytes: [u8], at: Int, row: ByteRow) {
  require 0 <= at <= bytes.size - 64

  claim every i in 0..bytes.size {
    bytes[i] == if at <= i < at + 64 { row[i - at] } else { (old bytes)[i] }
  }

  for k in 0..64 { bytes[at + k] = row[k] }
}

// One of the 32 numbers of 16 bits that these bytes make.
pub spec fn pair_at(bytes: ByteRow, k: Int) -> u16 {
  require 0 <= k < 32

  u16(bytes[2 * k] + 256 * bytes[2 * k + 1])
}

// Treats the bytes as 32 numbers of 16 bits, and passes `change` each with its position.
pub inline fn map16(bytes: ByteRow, change: fn(Int, u16) -> u16) -> ByteRow {
  claim every k in 0..32 { pair_at(result, k) == change(k, pair_at(bytes, k)) }

  var numbers = [u16(0); 32], changed = [u8(0); 64]
  for k in 0..32 { numbers[k] = bytes.load_le16(2 * k) }
  for k in 0..32 { numbers[k] = change(k, numbers[k]) }
  for k in 0..32 { changed.store_le16(2 * k, numbers[k]) }
  changed
}

pub inline fn sum(bytes: ByteRow) -> Int {
  var total = 0
  for k in 0..64 { total += Int(bytes[k]) }
  total
}

pub inline fn ints_by(lane: fn(Lane) -> Int) -> [Int; 8] {
  claim every k in 0..8 { result[k] == lane(k) }

  var row = [0; 8]
  for k in 0..8 { row[k] = lane(k) }
  row
}

// Cuts each lane into codes from its top bit down, and gives them its bytes from the lowest up.
// Each byte ends with its code, less its last `dropped` bits, and the caller masks what's above
// that.
pub inline fn spread(row: Row, bits: Int, dropped: Int = 0) -> ByteRow {
  proved require bits is 3 | 6..=9, 0 <= dropped <= 1

  claim every k in 0..8 {
    every j in 0..min(36 / bits, 8) { ends_with_code(result[8 * k + j], row[k], bits, dropped, j) }
  }

  (even, odd) = (alternate_codes(row, bits, dropped, 0), alternate_codes(row, bits, dropped, 1))
  prove every k in 0..8 {
    every j in 0..min(36 / bits, 8) {
      ends_with_code(
        if j % 2 == 0 { even[8 * k + j] } else { odd[8 * k + j - 1] },
        row[k],
        bits,
        dropped,
        j,
      )
    }
  } by {
    a_shift_ends_with_the_code(row[k], bits, dropped, j)
  }

  bytes_by(k => if k % 2 == 0 { even[k] } else { odd[k - 1] })
}

pub spec fn ends_with_code(byte: u8, lane: u64, bits: Int, dropped: Int, index: Int) -> Bool {
  require 3 <= bits <= 9, 0 <= dropped <= 1, 0 <= index < 36 / bits

  mask = u8.wrap((1 << (bits - dropped)) - 1)
  (byte & mask) == (u8.wrap(lane >> (64 - bits * (index + 1) + dropped)) & mask)
}

// Gives every other code the two bytes that it's in, and shifts it to their end. Codes past the end
// of a lane are taken from its lowest byte, which is zero.
inline fn alternate_codes(row: Row, bits: Int, dropped: Int, first: Int) -> ByteRow {
  proved require bits is 3 | 6..=9, 0 <= dropped <= 1, 0 <= first <= 1

  claim every k in 0..8 {
    every j in 0..4 {
      result[8 * k + 2 * j] == shifted_code(row[k], bits, dropped, 2 * j + first)
    }
  }

  bytes = bytes_of(row)
  pairs = bytes_by(k => bytes[k / 8 * 8 + max(6 + k % 2 - bits * (k % 8 / 2 * 2 + first) / 8, 0)])
  map16(pairs, (k, pair) => pair >> (16 - bits + dropped - bits * (k % 4 * 2 + first) % 8))
}

pub inline fn has_any(row: Row) -> Bool {
  claim result == any k in 0..8 { row[k] != 0 }

  bytes = bytes_of(row)
  masks.bitmask_x64(k => bytes[k] != 0) != 0
}

// Splits words into characters and looks them up, with vector instructions.
import ./charset { CodeBits }
import ./lanes { ByteRow, Row, bytes_by }
import ./layout { Span }

// A byte for each code of the widest character set.
pub type Lookup = [u8; 512]

// The codes of eight words, with a word's first in the lowest byte of its lane. The bytes after its
// last have code 0. A byte of `low` ends with its code's last bit, and one of `high` a bit sooner.
pub type Codes { low: ByteRow, high: ByteRow }

pub spec fn Codes.code(self, bits: CodeBits, at: Int) -> Int {
  require 0 <= at < 64

  claim 0 <= result < 512

  match bits {
    6 => @low[at] & 63
    7 => @low[at] & 127
    8 => @low[at]
    else => @low[at] + if @high[at] < 128 { 0 } else { 256 }
  }
}

// One of the codes that a lane has, from its top bit down.
pub spec fn code_in(lane: u64, bits: CodeBits, index: Int) -> Int {
  require 0 <= index < 36 / bits

  (lane >> (64 - bits * (index + 1))) & ((u64(1) << bits) - 1)
}

pub proof fn a_code_moves_to_the_top(run: Span, word: u64, bits: CodeBits, index: Int) {
  require 0 <= index < run.width / bits

  claim index < 36 / bits
  claim code_in(run.at_top(word), bits, index) == run.code(word, bits, index) by {
    unfold layout.bits_at(word, run.bit + index * bits, bits)
  }

  prove index < 6 and (index + 1) * bits <= run.width
}

// Each lane's characters start at its top bit, and the bits after them have to be zero. Pass a
// literal for `bits`, here and in `look_up`, so that the shuffles and shifts are constant.
pub inline fn split(row: Row, bits: CodeBits) -> Codes {
  claim every k in 0..8 {
    every j in 0..36 / bits { result.code(bits, 8 * k + j) == code_in(row[k], bits, j) }
  }

  Codes { low: lanes.spread(row, bits, 0), high: lanes.spread(row, bits, 1) }
}

// A shuffle can read a table of 128 bytes, so wider codes choose among several.
pub inline fn Codes.look_up(self, bits: CodeBits, lookup: Lookup) -> ByteRow {
  claim every at in 0..64 { result[at] == lookup[@code(bits, at)] }

  first = shuffle(lookup, 0, if bits == 6 { 63 } else { 127 }, @low)
  if bits <= 7 { return first }

  lower = choose(@low, first, shuffle(lookup, 128, 127, @low))
  if bits == 8 { return lower }

  upper = choose(@low, shuffle(lookup, 256, 127, @low), shuffle(lookup, 384, 127, @low))
  choose(@high, lower, upper)
}

inline fn shuffle(lookup: Lookup, start: Int, mask: u8, codes: ByteRow) -> ByteRow {
  proved require 0 <= start <= 384, mask <= 127

  claim every k in 0..64 { result[k] == lookup[start + (codes[k] & mask)] }

  var part = [u8(0); 128]
  for k in 0..128 { part[k] = lookup[start + k] }
  bytes_by(k => part[Int(codes[k] & mask)])
}

inline fn choose(top_bits: ByteRow, if_clear: ByteRow, if_set: ByteRow) -> ByteRow {
  bytes_by(k => if top_bits[k] < 128 { if_clear[k] } else { if_set[k] })
}

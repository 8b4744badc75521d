// Tells records that have some text from those whose text fields are all blank.
part proofs/blanks

import ./characters { Lookup }
import ./charset { Charset, CodeBits }
import ./format { Format }
import ./lanes { lane_byte, row_of }
import ./layout { Span }
import ./meaning { data_bits, first_byte, word_at }
import ./packing { Packing }
import ./tile { Tile }

// Even an unknown character is text, unless its code is 0.
spec fn is_text(chars: [Char?], code: Int) -> Bool { 0 < code < chars.size and chars[code] != ' ' }

spec fn run_has_text(chars: [Char?], bits: CodeBits, run: Span, word: u64) -> Bool {
  opaque

  any j in 0..run.width / bits { is_text(chars, run.code(word, bits, j)) }
}

// Says whether there's text in one of the tile's first `word_count` words.
pub spec fn tile_has_text(
  chars: [Char?],
  bits: CodeBits,
  runs: [Span],
  tile: Tile,
  word_count: Int,
) -> Bool {
  any run in runs {
    any record in 0..8 * tile.groups {
      record * tile.record_words + run.word < word_count
        and run_has_text(chars, bits, run, tile.word(record, run.word))
    }
  }
}

// Says whether there's text in one of the whole words of a file's first records.
pub spec fn records_have_text(format: Format, packing: Packing, bytes: [u8], count: Int) -> Bool {
  opaque

  any run in format.layout.runs {
    any record in 0..count {
      word = record * format.layout.record_words() + run.word
      word < data_bits(packing, bytes.size) / 36
        and run_has_text(
          format.charset.chars,
          format.charset.bits,
          run,
          word_at(packing, bytes, word),
        )
    }
  }
}

// No file has more records than bytes.
pub spec fn has_text(format: Format, packing: Packing, bytes: [u8]) -> Bool {
  records_have_text(format, packing, bytes, bytes.size)
}

pub type TextFinder {
  lookup: Lookup,

  // The table that this was made from.
  pub readonly chars: ProofOnly<List<Char?>>,
}
  claim every code in 0..512 { (@lookup[code] != 0) == is_text(@chars, code) }

pub fn TextFinder.new(charset: Charset) -> TextFinder {
  claim result.chars == charset.chars

  var lookup = [u8(0); 512]
  for code in 1..charset.chars.size { lookup[code] = u8(charset.chars[code] != ' ') }
  TextFinder { lookup, chars: proof_only(charset.chars) }
}

// Each arm passes a literal, so that it gets a loop of its own.
pub simd fn TextFinder.finds_any(
  self,
  bits: CodeBits,
  runs: [Span],
  tile: Tile,
  word_count: Size,
) -> Bool {
  claim result == tile_has_text(@chars, bits, runs, tile, word_count)

  match bits {
    6 => @finds_any_as(6, runs, tile, word_count)
    7 => @finds_any_as(7, runs, tile, word_count)
    8 => @finds_any_as(8, runs, tile, word_count)
    else => @finds_any_as(9, runs, tile, word_count)
  }
}

inline fn TextFinder.finds_any_as(
  self,
  bits: CodeBits,
  runs: [Span],
  tile: Tile,
  word_count: Size,
) -> Bool {
  claim result == tile_has_text(@chars, bits, runs, tile, word_count)

  for run in runs {
    for group, row in tile.column(run.word) {
      found = @find(bits, run, row)
      if not lanes.has_any(found) { continue }

      // The tile may also have an incomplete final word, which doesn't count.
      for k in 0..8 {
        if found[k] != 0 and (8 * group + k) * tile.record_words + run.word < word_count {
          return true
        }
      }
    }
  }

  false
}

inline fn TextFinder.find(self, bits: CodeBits, run: Span, row: lanes.Row) -> lanes.Row {
  claim every k in 0..8 { (result[k] != 0) == run_has_text(@chars, bits, run, row[k]) }

  spec count = run.width / bits
  mask = (u64(1) << (8 * (run.width / bits))) - 1
  codes = characters.split(run.to_top(row), bits)
  prove every k in 0..8 {
    every j in 0..count { codes.code(bits, 8 * k + j) == run.code(row[k], bits, j) }
  } by {
    characters.a_code_moves_to_the_top(run, row[k], bits, j)
  }

  marks = row_of(codes.look_up(bits, @lookup))
  prove every k in 0..8 {
    ((marks[k] & mask) != 0) == run_has_text(@chars, bits, run, row[k])
  } by {
    marks_show_text(@chars, bits, run, row[k], marks[k], count)
  }

  lanes.row_by(k => marks[k] & mask)
}

// The middle layer of the check of soundness, which is only for speed. It clears most of a tile's
// sound records with vector instructions, and leaves the rest to soundness_record.stet as suspects.
import ./characters { Lookup }
import ./charset { CodeBits, is_symbol }
import ./format { Format }
import ./lanes { Row, each_byte, row_by, row_of }
import ./layout { Number, Range }
import ./scrambling { scrambled_kinds }
import ./tile { Tile, max_groups }
import ./words { stray_flag }

// A word has at most six characters, so three bits can count each of the first two kinds.
const symbol_mark: u8 = 1
const letter_mark: u8 = 8  // or a digit's
const unknown_mark: u8 = 0x80

// A row for each group. A lane is zero only if its record is sound.
pub type Suspects = [Row; max_groups]

pub type Screen { format: read Format, marks: Lookup }

pub fn Screen.new(format: Format) -> Screen {
  var marks = [unknown_mark; 512]
  for code, entry in format.charset.chars {
    char = entry else continue
    marks[code] = if char.is_space() {
      0
    } else if is_symbol(char) {
      symbol_mark
    } else {
      letter_mark
    }
  }

  Screen { format, marks }
}

pub simd fn Screen.suspects(self, tile: Tile) -> Suspects {
  var suspects = [lanes.zeros; max_groups]

  // Each arm passes a literal, so that it gets a loop of its own.
  for group in 0..tile.groups {
    suspects[group] = match @format.charset.bits {
      6 => @suspect_text(6, tile, group)
      7 => @suspect_text(7, tile, group)
      8 => @suspect_text(8, tile, group)
      else => @suspect_text(9, tile, group)
    }
  }

  for word, mask in @format.layout.unused {
    for group, row in tile.column(word) {
      suspects[group] = row_by(k => suspects[group][k] | (row[k] & (mask | stray_flag)))
    }
  }

  for field in @format.layout.fields {
    :number(Number { span, notation, range }) = field.content else continue
    Range { low, high } = range else continue
    for group, row in tile.column(span.word) {
      suspects[group] = row_by(k => {
        value = notation.decode(span.bits_of(row[k]), span.width).to_int()
        suspects[group][k] | u64((value < low) | (value > high))
      })
    }
  }

  suspects
}

// Only the number of symbols is known here, and not how many kinds they are.
inline fn Screen.suspect_text(self, bits: CodeBits, tile: Tile, group: Size) -> Row {
  var unknown = lanes.zeros, symbols = lanes.zeros, letters = lanes.zeros
  for run in @format.layout.runs {
    in_run = each_byte >> (64 - 8 * (run.width / bits))
    codes = characters.split(run.to_top(tile.column(run.word)[group]), bits)
    marks = row_of(codes.look_up(bits, @marks))
    unknown = row_by(k => unknown[k] | (marks[k] & (in_run * unknown_mark)))

    // The product's top byte is the sum of all eight.
    sums = row_by(k => ((marks[k] & (in_run * (symbol_mark | letter_mark))) *% each_byte) >> 56)
    symbols = row_by(k => symbols[k] + sums[k] % letter_mark)
    letters = row_by(k => letters[k] + sums[k] / letter_mark)
  }

  row_by(k => unknown[k] | u64((symbols[k] >= scrambled_kinds) & (symbols[k] > letters[k] / 2)))
}

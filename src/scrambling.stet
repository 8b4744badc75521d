// Measures whether a record's text looks scrambled, as it does after a lost byte.
import ./glyphs { Glyphs, space_weight, special, symbol_weight }
import ./lanes { each_byte }

// Text looks scrambled if over a third of it, apart from spaces, is symbols of this many kinds or
// more. Asking for several kinds lets a ruled line or a date through.
pub const scrambled_kinds = 5

// Counts one record's known characters.
pub type TextTally {
  pub readonly symbols: Int = 0,
  pub readonly non_spaces: Int = 0,  // including the symbols

  // The kinds of symbol. Of the special ones, only as many are kept as could matter.
  symbol_bits: u32 = 0,
  special_symbols: List<Char> = [],
}

pub fn TextTally.new() -> TextTally { TextTally {} }

pub fn TextTally.looks_scrambled(self) -> Bool {
  3 * @symbols > @non_spaces
    and @symbol_bits.count_ones() + @special_symbols.size >= scrambled_kinds
}

pub fn TextTally.add(edit self, glyphs: Glyphs, code: Int, char: Char) {
  @non_spaces += Int(glyphs.weights[code] != space_weight)
  if glyphs.weights[code] != symbol_weight { return }

  @symbols += 1
  @symbol_bits |= glyphs.symbol_bits[code]
  if glyphs.bytes[code] == special and @special_symbols.size < scrambled_kinds {
    @special_symbols.push_unique(char)
  }
}

// Adds `length` characters at once, none of them special. `weights` has a byte for each, and
// `symbol_bits` has all of their bits from `Glyphs`.
pub inline fn TextTally.add_ascii(edit self, length: Int, weights: u64, symbol_bits: u32) {
  // A space's weight has one bit set, and a symbol's has that one and another.
  symbols = (weights & (each_byte * (symbol_weight - space_weight))).count_ones()
  @symbols += symbols
  @non_spaces += length - (weights.count_ones() - 2 * symbols)
  @symbol_bits |= symbol_bits
}

// What the writers need to know about each code, worked out once for a file.
import ./characters { Lookup }
import ./charset { Charset, is_symbol }

// Stands for a character that can't be written as one ASCII byte.
pub const special: u8 = 0x80

// A text's weights add up to more than its length just if symbols are over a third of what isn't
// spaces. Any other character weighs nothing.
pub const symbol_weight: u8 = 3
pub const space_weight: u8 = 1

pub type Glyphs {
  pub readonly bytes: Lookup,
  pub readonly weights: Lookup,

  // Each symbol that isn't special has a bit of its own here. ASCII has only 32 of them.
  pub readonly symbol_bits: [u32; 512],

  // How each code is written, even if it's special or unknown.
  pub readonly spellings: List<Text>,

  // The table that these were made from.
  pub readonly chars: ProofOnly<List<Char?>>,
}
  // An ordinary byte is always the table's own character, so an unknown code never gets one.
  claim every code in 0..512 {
    @bytes[code] == special
      or (@bytes[code] < 128 and @char_of(code) is some(char) and Int(char) == @bytes[code])
  }

  // Nor can one end a field or a row, or pass for a mark.
  claim every code in 0..512 { @bytes[code] is not '\t' | '\n' | '{' }
  claim every code in 0..512 { @weights[code] == weight_of(@char_of(code)) }

pub spec fn Glyphs.char_of(self, code: Int) -> Char? { entry_in(@chars, code) }

spec fn entry_in(chars: [Char?], code: Int) -> Char? {
  if 0 <= code < chars.size { chars[code] } else { none }
}

pub spec fn weight_of(entry: Char?) -> Int {
  char = entry else return 0
  if char.is_space() { 1 } else if is_symbol(char) { 3 } else { 0 }
}

pub fn Glyphs.new(charset: Charset) -> Glyphs {
  claim result.chars == charset.chars

  var bytes = [special; 512], weights = [u8(0); 512], symbol_bits = [u32(0); 512]
  var spellings = List<Text>(), symbols = List<Char>()
  for code, entry in charset.chars {
    char = entry else {
      spellings.push("\{{code.to_radix(8, Int(charset.bits).ceil_div(3))}}")
      continue
    }

    spellings.push(spelling(char))
    if is_symbol(char) { weights[code] = symbol_weight }
    if char.is_space() { weights[code] = space_weight }
    if needs_escape(char) or Int(char) >= special { continue }

    bytes[code] = u8(Int(char))
    if is_symbol(char) {
      symbol_bits[code] = u32(1) << (symbols.find(char) else symbols.size)
      symbols.push_unique(char)
    }
  }

  Glyphs { bytes, weights, symbol_bits, spellings, chars: proof_only(charset.chars) }
}

// A brace starts each of the output's marks, so a real one has to be marked too.
fn needs_escape(char: Char) -> Bool { char == '{' or char.is_unsafe_to_print() }

fn spelling(char: Char) -> Text {
  if needs_escape(char) { "\{U+{Int(char).hex(4).upper_ascii()}}" } else { "{char}" }
}

// A CSV reader takes a field that starts with a quote to go on until the next, even in a later row.
// Call this once the field at `start` has been written.
pub fn mark_leading_quote(edit rows: List<u8>, start: Size) {
  claim rows.get(start) != '"'

  if rows.get(start) == '"' { rows.replace_range(start, start + 1, "\{U+0022}") }
}

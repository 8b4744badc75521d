// What the writers need to know about each code, worked out once for a file.
import ./characters { Lookup }
import ./charset { Charset, is_symbol }

// Stands for a character that can't be written as one ASCII byte.
pub const special: u8 = 0x80

// A text's weights add up to more than its length just if symbols are over a third of what isn't
// spaces. Any other character weighs nothing.
pub const symbol_weight: u8 = 3
pub const space_weight: u8 = 1

pub type Glyphs {
  pub readonly bytes: Lookup = [special; 512],
  pub readonly weights: Lookup = [0; 512],

  // Each symbol that isn't special has a bit of its own here. ASCII has only 32 of them.
  pub readonly symbol_bits: [u32; 512] = [0; 512],

  // How each code is written, even if it's special or unknown.
  pub readonly spellings: List<Text> = [],
}

pub fn Glyphs.new(charset: Charset) -> Glyphs {
  var glyphs = Glyphs {}, symbols = List<Char>()
  for code, entry in charset.chars {
    char = entry else {
      glyphs.spellings.push("\{{code.to_radix(8, Int(charset.bits).ceil_div(3))}}")
      continue
    }

    glyphs.spellings.push(spelling(char))
    if is_symbol(char) { glyphs.weights[code] = symbol_weight }
    if char.is_space() { glyphs.weights[code] = space_weight }

    [byte] = glyphs.spellings[code].bytes else continue
    glyphs.bytes[code] = byte
    if is_symbol(char) {
      glyphs.symbol_bits[code] = u32(1) << (symbols.find(char) else symbols.size)
      symbols.push_unique(char)
    }
  }

  glyphs
}

// A brace starts each of the output's marks, so a real one has to be marked too.
fn spelling(char: Char) -> Text {
  needs_escape = char == '{' or char.is_unsafe_to_print()
  if needs_escape { "\{U+{Int(char).hex(4).upper_ascii()}}" } else { "{char}" }
}

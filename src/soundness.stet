// Says whether a record has doubts, without writing it. Most of those that a search tries are
// noise, so this unpacks a word only when it's needed, and stops at the first doubt.
import ./format { Format }
import ./glyphs { Glyphs }
import ./layout { Number }
import ./packing { Packing }
import ./record { Counts }
import ./words { stray_flag }

pub type Checker {
  pub readonly packing: Packing,
  pub readonly format: read Format,
  glyphs: Glyphs,

  // These have all that can be wrong with a record, apart from its text.
  words_with_unused_bits: List<Size>,
  numbers_with_ranges: List<Number>,
}

pub fn Checker.new(packing: Packing, format: Format) -> Checker {
  var words_with_unused_bits = List<Size>(), numbers_with_ranges = List<Number>()
  for word, mask in format.layout.unused {
    if mask != 0 or packing.unused != 0 { words_with_unused_bits.push(word) }
  }

  for field in format.layout.fields {
    if field.content is :number(number) and number.range is not none {
      numbers_with_ranges.push(number)
    }
  }

  glyphs = Glyphs(format.charset)
  Checker { packing, format, glyphs, words_with_unused_bits, numbers_with_ranges }
}

// Reads `bytes` as a file of its own, which has to have the whole record.
pub fn Checker.is_sound(self, bytes: [u8], record: Size) -> Bool {
  (layout, charset) = (@format.layout, @format.charset)
  first = record * layout.record_words()
  for at in @words_with_unused_bits {
    if (words.one(@packing, bytes, first + at) & (layout.unused[at] | stray_flag)) != 0 {
      return false
    }
  }

  for number in @numbers_with_ranges {
    raw = number.span.bits_of(words.one(@packing, bytes, first + number.span.word))
    if not number.allows(number.notation.decode(raw, number.span.width)) { return false }
  }

  var counts = Counts()
  for run in layout.runs {
    var rest = words.one(@packing, bytes, first + run.word) <<% (28 + run.bit)
    for _ in 0..run.width by charset.bits {
      code = Int(rest >> (64 - charset.bits))
      char = charset.chars[code] else return false
      counts.add(@glyphs, code, char)
      rest <<%= charset.bits
    }
  }

  not counts.looks_scrambled()
}

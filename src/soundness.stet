// Says whether a record has doubts, without writing it. Most of those that a search tries are
// noise, so this unpacks a word only when it's needed, and stops at the first doubt.
import ./format { Format }
import ./glyphs { Glyphs }
import ./layout { Number }
import ./meaning { word_at }
import ./packing { Packing, word_bits }
import ./record { Counts }
import ./words { stray_flag }

pub type Checker {
  pub readonly packing: Packing,
  pub readonly format: read Format,
  glyphs: Glyphs,

  // These have all that can be wrong with a record, apart from its text.
  words_with_unused_bits: List<Size>,
  numbers_with_ranges: List<Number>,
}
  claim every word, mask in @format.layout.unused {
    @words_with_unused_bits.has(word) or (mask == 0 and @packing is :nine)
  }
  claim every field in @format.layout.fields {
    if field.content is :number(number) { number.range is none or @numbers_with_ranges.has(number) }
  }

pub fn Checker.new(packing: Packing, format: Format) -> Checker {
  var words_with_unused_bits = List<Size>(), numbers_with_ranges = List<Number>()
  for word, mask in format.layout.unused {
    if mask != 0 or packing.unused != 0 { words_with_unused_bits.push(word) }
  }

  for field in format.layout.fields {
    if field.content is :number(number) and number.range is not none {
      numbers_with_ranges.push(number)
    }
  }

  glyphs = Glyphs(format.charset)
  Checker { packing, format, glyphs, words_with_unused_bits, numbers_with_ranges }
}

pub fn Checker.pair_bytes(self) -> Size { @format.pair_bytes(@packing) }

// Reads `bytes` as a file of its own, which has to have the whole record.
pub fn Checker.is_sound(self, bytes: [u8], record: Size) -> Bool {
  @is_intact(bytes, record) and not @looks_scrambled(bytes, record)
}

// A record is *intact* if it has no doubt but scrambled text, which a formula can have undamaged.
pub fn Checker.is_intact(self, bytes: [u8], record: Size) -> Bool {
  // An intact record has no number out of range, and none of the layout's unused bits set.
  spec start = record * @format.layout.record_words()
  claim every field in @format.layout.fields {
    if result and field.content is :number(number) and number.range is some(range) {
      range.low
        <= number.value_of(word_at(@packing, bytes, start + number.span.word)).to_int()
        <= range.high
    }
  }

  claim every word, mask in @format.layout.unused {
    not result or (word_at(@packing, bytes, start + word) & mask) == 0
  }

  layout = @format.layout
  first = record * layout.record_words()
  for number in @numbers_with_ranges {
    raw = number.span.bits_of(words.one(@packing, bytes, first + number.span.word))
    if not number.allows(number.notation.decode(raw, number.span.width)) { return false }
  }

  for at in @words_with_unused_bits {
    word = words.one(@packing, bytes, first + at)
    if (word & layout.unused[at]) != 0 or (word & stray_flag) != 0 { return false }
  }

  @all_codes(bytes, first, code => @format.charset.chars[code] is not none)
}

fn Checker.looks_scrambled(self, bytes: [u8], record: Size) -> Bool {
  var counts = Counts()
  _ = @all_codes(bytes, record * @format.layout.record_words(), code => {
    counts.add(@glyphs, code, @format.charset.chars[code] else panic("every code is known"))
    true
  })

  counts.looks_scrambled()
}

// Stops at the first of a record's characters that fails the test.
inline fn Checker.all_codes(self, bytes: [u8], first: Size, passes: fn(Int) -> Bool) -> Bool {
  bits = @format.charset.bits
  for run in @format.layout.runs {
    var rest = words.one(@packing, bytes, first + run.word) <<% (64 - word_bits + run.bit)
    for _ in 0..run.width by bits {
      if not passes(Int(rest >> (64 - bits))) { return false }
      rest <<%= bits
    }
  }

  true
}

// The bottom layer of the check of soundness, which judges one whole record without writing it.
// soundness_tile.stet spares it most records, and soundness_file.stet applies both to a file.
//
// - A *doubt* is any of the six things that README.md lists under "Doubts".
// - A *fault* is one of three kinds of doubt: a number out of range, an unused bit that's set, or
//   an unknown character.
// - A record is *intact* if it has no fault. The search for restarts asks only that.
// - A record is *sound* if it's intact and its text doesn't look scrambled. So it has no doubt,
//   unless for a restart.
//
// Most records that a search tries are noise, so this unpacks a word only when it's needed, and
// stops at the first fault.
import ./format { Format }
import ./glyphs { Glyphs }
import ./layout { Number }
import ./meaning { word_at }
import ./packing { Packing, word_bits }
import ./scrambling { TextTally }
import ./words { stray_flag }

pub type Checker {
  pub readonly packing: Packing,
  pub readonly format: read Format,
  glyphs: Glyphs,

  // These have all that can be wrong with a record, apart from its text.
  pub readonly words_with_unused_bits: List<Size>,
  numbers_with_ranges: List<Number>,

  // For each word of a record, the last bit of each character that could be unknown.
  character_ends: List<u64>,
}
  claim every word, mask in @format.layout.unused {
    @words_with_unused_bits.has(word) or (mask == 0 and @packing is :nine)
  }
  claim every field in @format.layout.fields {
    if field.content is :number(number) { number.range is none or @numbers_with_ranges.has(number) }
  }

pub fn Checker.new(packing: Packing, format: Format) -> Checker {
  var words_with_unused_bits = List<Size>(), numbers_with_ranges = List<Number>()
  for word, mask in format.layout.unused {
    if mask != 0 or packing.unused != 0 { words_with_unused_bits.push(word) }
  }

  for field in format.layout.fields {
    if field.content is :number(number) and number.range is not none {
      numbers_with_ranges.push(number)
    }
  }

  var character_ends = List.filled(format.layout.record_words(), u64(0))
  if format.charset.chars.has(none) {
    for run in format.layout.runs {
      for bit in run.bit..run.bit + run.width by format.charset.bits {
        character_ends[run.word] |= u64(1) << (word_bits - bit - format.charset.bits)
      }
    }
  }

  glyphs = Glyphs(format.charset)
  Checker { packing, format, glyphs, words_with_unused_bits, numbers_with_ranges, character_ends }
}

pub fn Checker.record_pair_bytes(self) -> Size { @format.record_pair_bytes(@packing) }

// Reads `bytes` as a file of its own, which has to have the whole record.
pub fn Checker.is_record_sound(self, bytes: [u8], record: Size) -> Bool {
  @is_intact(bytes, record) and not @looks_scrambled(bytes, record)
}

// This leaves out scrambled text, since an undamaged formula can look scrambled.
pub fn Checker.is_intact(self, bytes: [u8], record: Size) -> Bool {
  @find_fault(bytes, record) is none
}

// `find_fault` looks for these in this order, and for the last two from the record's end.
pub type FaultKind = out_of_range | unused_bit | unknown_character

// `word` is counted from the start of the record.
pub data Fault { kind: FaultKind, record: Size, word: Size }

// Returns one of a record's faults, or none if it's intact.
pub inline fn Checker.find_fault(self, bytes: [u8], record: Size) -> Fault? {
  // An intact record has no number out of range, and none of the layout's unused bits set.
  spec start = record * @format.layout.record_words()
  claim every field in @format.layout.fields {
    if result is none and field.content is :number(number) and number.range is some(range) {
      range.low
        <= number.value_of(word_at(@packing, bytes, start + number.span.word)).to_int()
        <= range.high
    }
  }

  claim every word, mask in @format.layout.unused {
    result is not none or (word_at(@packing, bytes, start + word) & mask) == 0
  }

  // So one such word is enough to rule a record out.
  claim every word in 0..@format.layout.record_words() {
    result is not none or not @word_has_fault(bytes, record, word)
  }

  layout = @format.layout
  first = record * layout.record_words()
  for number in @numbers_with_ranges {
    raw = number.span.bits_of(words.one(@packing, bytes, first + number.span.word))
    if not number.allows(number.notation.decode(raw, number.span.width)) {
      return Fault { kind: :out_of_range, record, word: number.span.word }
    }
  }

  // These go backward, since a later word rules out more of the bytes that a search tries next.
  for at in reverse @words_with_unused_bits {
    word = words.one(@packing, bytes, first + at)
    if (word & layout.unused[at]) != 0 or (word & stray_flag) != 0 {
      return Fault { kind: :unused_bit, record, word: at }
    }
  }

  for at in reverse 0..layout.record_words() {
    if @word_has_fault(bytes, record, at) {
      return Fault { kind: :unknown_character, record, word: at }
    }
  }

  none
}

// Says whether one of a record's words has an unused bit set or an unknown character. It doesn't
// look at the ranges of numbers.
pub inline fn Checker.word_has_fault(self, bytes: [u8], record: Size, at: Size) -> Bool {
  word = words.one(@packing, bytes, record * @format.layout.record_words() + at)
  if (word & (@format.layout.unused[at] | stray_flag)) != 0 { return true }

  chars = @format.charset.chars
  var ends = @character_ends[at]
  while ends != 0 {
    if chars[Int((word >> ends.trailing_zeros()) & u64(chars.size - 1))] is none { return true }
    ends &= ends - 1
  }

  false
}

fn Checker.looks_scrambled(self, bytes: [u8], record: Size) -> Bool {
  (bits, first) = (@format.charset.bits, record * @format.layout.record_words())
  var tally = TextTally()
  for run in @format.layout.runs {
    var rest = words.one(@packing, bytes, first + run.word) <<% (64 - word_bits + run.bit)
    for _ in 0..run.width by bits {
      code = Int(rest >> (64 - bits))
      tally.add(@glyphs, code, @format.charset.chars[code] else panic("the record is intact"))
      rest <<%= bits
    }
  }

  tally.looks_scrambled()
}

part of listing

// One byte of a sound word's line.
spec fn line_byte(word: u64, column: Int) -> u8 {
  opaque

  if column < 12 { digit_in(word, 3, column) } else { '\n' }
}

// The first `count` words have no stray bits, and `text` starts with their lines.
spec fn has_sound_lines(packing: Packing, bytes: [u8], count: Int, text: [u8]) -> Bool {
  13 * count <= text.size
    and (every i in 0..count { (word_at(packing, bytes, i) & stray_flag) == 0 })
    and every at in 0..13 * count {
      text[at] == line_byte(word_at(packing, bytes, at / 13), at % 13)
    }
}

proof fn eight_more_lines(
  packing: Packing,
  bytes: [u8],
  count: Int,
  row: Row,
  before: [u8],
  text: [u8],
) {
  spec at = 13 * count

  require count >= 0, has_sound_lines(packing, bytes, count, before), at + 104 <= text.size
  require every k in 0..8 {
    row[k] == word_at(packing, bytes, count + k) and (row[k] & stray_flag) == 0
  }

  require every i in 0..at { text[i] == before[i] }
  require every i in at..at + 104 { text[i] == line_byte(row[(i - at) / 13], (i - at) % 13) }

  claim has_sound_lines(packing, bytes, count + 8, text)
}

proof fn sound_lines_are_listed(source: Source, first: Int, bytes: [u8], count: Int, text: [u8]) {
  require count >= 0, source.first_word() <= first, first + count <= source.whole_words
  require every i in 0..count { word_at(source.packing, bytes, i) == source.word(first + i) }
  require has_sound_lines(source.packing, bytes, count, text)
  decreases count

  claim lines_before(source, first + count) == lines_before(source, first) + text[..13 * count]
  claim doubts_before(source, first + count) == doubts_before(source, first)

  if count > 0 {
    sound_lines_are_listed(source, first, bytes, count - 1, text)
    (last, at) = (first + count - 1, 13 * (count - 1))
    prove word_at(source.packing, bytes, count - 1) == source.word(last)
  }
}

proof fn a_piece_has_the_same_line(piece: Source, whole: Source, index: Int) {
  require piece.is_piece_of(whole), piece.first_word() <= index < piece.word_count()

  claim line_of(piece, index) == line_of(whole, index)

  source.a_piece_reads_as_the_whole_does(piece, whole)
  prove piece.stray_remark(index) == whole.stray_remark(index) by {
    unfold piece.stray_remark(index)
    unfold whole.stray_remark(index)
  }

  prove remark_of(piece, index) == remark_of(whole, index)
}

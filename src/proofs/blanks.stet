part of blanks

pub proof fn a_tile_adds_its_text(
  format: Format,
  packing: Packing,
  bytes: [u8],
  first: Int,
  at: Int,
  tile: Tile,
) {
  spec size = format.layout.record_words()

  require first >= 0,
    first % 2 == 0,
    at == first_byte(packing, first * size),
    0 <= at <= bytes.size,
    tile.record_words == size
  require every record in 0..8 * tile.groups {
    every word in 0..size {
      tile.word(record, word) == word_at(packing, bytes[at..], record * size + word)
    }
  }

  spec (chars, bits, runs) = (format.charset.chars, format.charset.bits, format.layout.runs)
  spec rest = data_bits(packing, bytes.size - at) / 36
  claim records_have_text(format, packing, bytes, first + 8 * tile.groups)
      == (records_have_text(format, packing, bytes, first)
        or tile_has_text(chars, bits, runs, tile, rest)) by {
    unfold records_have_text(format, packing, bytes, first + 8 * tile.groups)
  }

  prove data_bits(packing, bytes.size) / 36 == first * size + rest
  prove every run in runs { run.word < size }
  prove every record in 0..8 * tile.groups {
    every word in 0..size {
      tile.word(record, word) == word_at(packing, bytes, (first + record) * size + word)
    }
  }

  prove every record in first..first + 8 * tile.groups {
    every word in 0..size {
      tile.word(record - first, word) == word_at(packing, bytes, record * size + word)
    }
  }
}

pub proof fn no_text_follows_the_end(format: Format, packing: Packing, bytes: [u8], count: Int) {
  spec size = format.layout.record_words()

  require count >= 0, size >= 1, first_byte(packing, count * size) >= bytes.size

  claim records_have_text(format, packing, bytes, count) == has_text(format, packing, bytes) by {
    unfold records_have_text(format, packing, bytes, count)
  }
}

proof fn marks_show_text(
  chars: [Char?],
  bits: CodeBits,
  run: Span,
  word: u64,
  marks: u64,
  count: Int,
) {
  require count == run.width / bits, 0 <= count <= 6
  require every j in 0..count {
    (lane_byte(marks, j) != 0) == is_text(chars, run.code(word, bits, j))
  }

  spec kept = marks & ((u64(1) << (8 * count)) - 1)
  claim (kept != 0) == run_has_text(chars, bits, run, word)

  prove (kept != 0) == any j in 0..count { lane_byte(marks, j) != 0 }
}

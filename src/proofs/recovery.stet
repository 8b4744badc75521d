part of recovery

proof fn a_tile_has_its_records(source: Source, first: Int, count: Int, bytes: [u8], tile: Tile) {
  spec (size, start) = (tile.record_words, first * tile.record_words)
  spec end = source.word_count() + size

  require first >= 0, 0 < count <= tile.capacity(), (first + count - 1) * size < source.word_count()
  require first % 2 == 0
  require bytes.size
    == min((end * source.packing.word_pair_bytes + 1) / 2, source.start + source.bytes.size)
      - meaning.first_byte(source.packing, start)
  require every i in 0..end - start {
    meaning.word_at(source.packing, bytes, i) == source.word(start + i)
  }

  require every record in 0..8 * tile.groups {
    every word in 0..size {
      tile.word(record, word) == meaning.word_at(source.packing, bytes, record * size + word)
    }
  }

  require 8 * tile.groups == tile.capacity()
    or meaning.first_byte(source.packing, 8 * tile.groups * size) >= bytes.size

  claim count <= 8 * tile.groups
  claim every record in 0..8 * tile.groups {
    at = (first + record) * size
    at >= source.word_count()
      or every word in 0..size { tile.word(record, word) == source.word(at + word) }
  }

  prove 8 * tile.groups == tile.capacity() or start + 8 * tile.groups * size >= source.word_count()
}

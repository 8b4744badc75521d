part of tile

proof fn a_square_is_in_place(
  packing: Packing,
  bytes: [u8],
  size: Int,
  group: Int,
  word: Int,
  j: Int,
  starts: Starts,
  row: Row,
) {
  spec is_staggered = packing is :nine and size % 2 == 1

  require size >= 1, group >= 0, word >= 0, word % 8 == 0, 0 <= j < 8
  require starts.second == first_byte(packing, size), starts.pair == first_byte(packing, 2 * size)
  require starts.first == group * 4 * starts.pair + first_byte(packing, word)
  require every k in 0..8 {
    row[k] == word_after(packing, bytes, starts.exactly(k), is_staggered and k % 2 == 1, j)
  }

  claim is_row_of(packing, bytes, size, group, word + j, row)

  prove every k in 0..8 {
    row[k] == word_at(packing, bytes, (8 * group + k) * size + word + j)
  } by {
    first = (8 * group + k) * size + word
    prove starts.exactly(k) == first_byte(packing, first)
    meaning.words_follow_on(packing, bytes, first, is_staggered and k % 2 == 1, j)
  }
}

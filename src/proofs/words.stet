part of words

proof fn owners_make_a_byte(packing: Packing, row: Row, windows: Row, k: Int) {
  require 0 <= k < first_byte(packing, 8)
  require every i in 0..8 {
    windows[i] == packing.window_of(row[i] & word_mask, i % 2 == 1)
  }

  claim (owners_byte(packing, windows, 0, k) | owners_byte(packing, windows, 1, k))
    == packed_byte(packing, row, k)

  (even, index) = (2 * (k / word_pair_size(packing)), k % word_pair_size(packing))
  prove 0 <= even <= 6
  prove every half in 0..2 {
    owners_byte(packing, windows, half, k)
      == owner_in_pair(packing, windows[even], windows[even + 1], half, index)
  }

  windows_make_a_byte(packing, row[even], row[even + 1], index)
}

spec fn owner_in_pair(packing: Packing, even: u64, odd: u64, half: Int, k: Int) -> u8 {
  require 0 <= half <= 1, 0 <= k < word_pair_size(packing)

  if 2 * k + half < word_pair_size(packing) {
    lane_byte(even, 7 - k)
  } else {
    lane_byte(odd, 7 - k + first_byte(packing, 1))
  }
}

proof fn windows_make_a_byte(packing: Packing, even: u64, odd: u64, k: Int) {
  require 0 <= k < word_pair_size(packing)

  spec first = packing.window_of(even & word_mask, false)
  spec second = packing.window_of(odd & word_mask, true)
  claim meaning.byte_of_pair(packing, even, odd, k)
      == (owner_in_pair(packing, first, second, 0, k)
        | owner_in_pair(packing, first, second, 1, k)) by {
    cases packing, k
  }
}

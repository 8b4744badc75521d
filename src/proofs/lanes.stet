part of lanes

// Takes the two bytes that a code is in, and shifts it to their end.
spec fn shifted_code(lane: u64, bits: Int, dropped: Int, index: Int) -> u8 {
  require 3 <= bits <= 9, 0 <= dropped <= 1, 0 <= index < 8

  start = bits * index
  pair = u16(lane_byte(lane, max(6 - start / 8, 0)) + 256 * lane_byte(lane, max(7 - start / 8, 0)))
  u8.wrap(pair >> (16 - bits + dropped - start % 8))
}

proof fn a_shift_ends_with_the_code(lane: u64, bits: Int, dropped: Int, index: Int) {
  require bits is 3 | 6..=9, 0 <= dropped <= 1, 0 <= index < min(36 / bits, 8)

  claim ends_with_code(shifted_code(lane, bits, dropped, index), lane, bits, dropped, index) by {
    cases bits, index
  }
}

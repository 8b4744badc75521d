const word: u64 = 0o123456_701234

test "each packing places a word as its description says" {
  expect Packing.nine.window_of(word, false) == 0x29cb_b829_c000_0000
  expect Packing.nine.window_of(word, true) == 0x029c_bb82_9c00_0000
  expect Packing.five.window_of(word, false) == 0x29cb_b829_0c00_0000
  expect Packing.five_left.window_of(word, false) == 0x29cb_b829_c000_0000
  expect Packing.five_right.window_of(word, false) == 0x029c_bb82_9c00_0000
  expect Packing.six.window_of(word, false) == 0x0a1c_2e38_0a1c_0000
}

fn ending_of(packing: Packing, size: Size, byte: u8) -> Ending {
  packing.ending(List.filled(size, byte))
}

test "a file's ending counts the data bits after its last whole word" {
  expect ending_of(each(Packing.all), 0, 0) == :exact
  expect ending_of(:nine, 9, 0xff) == :exact
  expect ending_of(:nine, 4, 0xff) == :incomplete(32)
  expect ending_of(:nine, 5, 0xf0) == :padding
  expect ending_of(:nine, 5, 0xf1) == :incomplete(4)
  expect ending_of(:nine, 8, 0) == :incomplete(28)
  expect ending_of(:five, 6, 0) == :incomplete(8)
  expect ending_of(:five_right, 6, 0) == :incomplete(4)
  expect ending_of(:six, 11, 0) == :incomplete(30)
}

import system { FakeDisk }

with Fs, Disk, FileInfo, FileControl = FakeDisk.new()

test "a file that shrinks while it's being read is refused, and not filled out" {
  bytes = List.filled_by(min_open_bytes, at => u8(at % 251))
  io.save("tape", bytes)
  tape = open("tape")
  var window = Window()
  window.load(tape, 1000, 2 * bytes.size)
  expect window.between(2000, 3 * bytes.size) == bytes[2000..]

  io.open_to_write("tape").resize(1500)
  expect window.load(tape, 1000, 2000) fails Unreadable { .. }
}

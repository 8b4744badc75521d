import system { FakeDisk }

with Fs, Disk, FileInfo, FileControl = FakeDisk.new()

test "a draft's start can be replaced by a shorter or a longer one" {
  start = each("", "12", "1234", "1234567")
  body = List.filled_by(each(0, 2 * move_bytes + 5), at => u8(at % 251))
  save("file", draft => {
    draft.write_at(0, concat(["abcd", body]))
    draft.replace_start(4, start, 4 + body.size)
  })

  expect io.read("file") == concat([start, body])
}

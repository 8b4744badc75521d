import server/scenarios { CommandResult, run_command, write_file }
import ./job
import ./model
import ./repacking { Refusal, repack }
import ./samples { Recipe }
import ./tool { two_words, with_tool }

test "a listing is packed, and listed again" with scenarios {
  packing = each(Packing.all).label
  with_tool(() => {
    expect run_command("repack listing -p {packing} -o tape") == CommandResult {}
    expect run_command("words tape -p {packing}") == CommandResult { stdout: two_words }
  })
}

test "a doubtful word makes the exit code 1" with scenarios {
  with_tool(() => {
    write_file("tape", [1])
    expect run_command("words tape -p six") == CommandResult {
      exit_code: 1,
      stdout: "bits 000001 # word 0, byte 0: the final word is incomplete\n",
      stderr: "recover36: the listing marks 1 doubtful word\n",
    }
  })
}

test "padding is no doubt" with scenarios {
  with_tool(() => {
    write_file("tape", "TAPE0")
    expect run_command("words tape -p nine")
      == CommandResult { stdout: "250405202123\n# byte 4 ends with 4 zero bits of padding\n" }
  })
}

test "a listing's doubtful words are packed again, with their unused bits clear" with scenarios {
  text = """
    606162636465
    414141414141 # word 1, byte 6: the packing's unused bits are set in bytes 21 21 21 21 21 61
    bits 111000111001 # word 2, byte 12: the final word is incomplete

    """

  with_tool(() => {
    write_file("tape", "012345!!!!!a89")
    expect run_command("words tape -p six") == CommandResult {
      exit_code: 1,
      stdout: text,
      stderr: "recover36: the listing marks 2 doubtful words\n",
    }

    write_file("listing", text)
    expect run_command("repack listing -p six") == CommandResult { stdout: "012345!!!!!!89" }
  })
}

fn listed(packing: Packing, bytes: [u8], piece_bytes: Size = 20_000) -> Text {
  job.written(Listing(packing, bytes.size, piece_bytes), bytes).0
}

fn plain_listing(source: Source) -> Text {
  var text = List<u8>()
  for index, word in source.unpack(0, source.word_count().round_up(2)) {
    is_sound = index < source.whole_words and word < stray_flag
    if is_sound {
      text.extend(word.to_radix(8, 12))
    } else {
      write_doubtful(source, index, word, edit text)
    }

    text.push('\n')
  }

  if source.ending is :padding { text.extend("# {source.describe_padding()}\n") }
  text.utf8_lossy()
}

test "vectors list what a plain loop does" (recipe: Recipe) {
  (_, bytes) = recipe.make()
  expect listed(recipe.packing, bytes, recipe.piece_bytes)
    == plain_listing(Source(recipe.packing, bytes))
}

test "repacking a listing reproduces every data bit" (packing: Packing, bytes: List<u8>) {
  if bytes.is_empty() {
    expect repack(listed(packing, bytes), packing) fails Refusal.no_words
    return
  }

  expect repack(listed(packing, bytes), packing) == model.without_unused_bits(packing, bytes)
}

test "so does repacking a damaged file's, wherever the pieces end" (recipe: Recipe) {
  (packing, bytes) = (recipe.packing, recipe.make().1)
  expect repack(listed(packing, bytes, recipe.piece_bytes), packing, recipe.piece_bytes)
    == model.without_unused_bits(packing, bytes)
}

test "a doubtful word is counted, whichever piece it's in" {
  var bytes = List.filled(6 * 100 + 1, u8(0))
  for word in [0, 15, 16, 50] { bytes[6 * word] = 0x80 }
  expect job.run(Listing(:six, bytes.size, piece_bytes: 96), :held(bytes), _ => {}) == 5
}

test "a listing of several pieces keeps its words in order" {
  bytes = List.filled_by(8192 * 9 + 7, at => u8(at % 251))
  expect repack(listed(:nine, bytes), :nine) == bytes
}

test "doubtful words and padding are shown with their positions" {
  expect listed(:nine, [0x29, 0xcb, 0xb8, 0x29, 0xc0])
    == "123456701234\n# byte 4 ends with 4 zero bits of padding\n"
  expect listed(:nine, [0x29, 0xcb, 0xb8, 0x29, 0xc1])
    == "123456701234\nbits 0001 # word 1, byte 4: the final word is incomplete\n"
  expect listed(:five, [0x29, 0xcb, 0xb8, 0x29, 0x1c])
    == "123456701234 # word 0, byte 0: the packing's unused bits are set in bytes 29 cb b8 29 1c\n"
  expect listed(:six, [0x41])
    == "bits 000001 # word 0, byte 0: the final word is incomplete; "
      + "the packing's unused bits are set in bytes 41\n"
}

// The claims would let vectors leave every word to the slower loop.
test "vectors list sound words themselves" {
  var text = List.filled(24 * line_bytes, u8(0))
  expect write_sound_rows(:six, List.filled(24 * 6, u8(1)), edit text) == 16
}

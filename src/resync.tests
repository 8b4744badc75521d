import random { Rng }
import ./model
import ./plain
import ./samples { Sample }

// What a report would say of a search.
data Listed { restarts: List<Size> = [], unclear: List<List<Size>> = [] }

fn Found.listed(self, format: Format, packing: Packing) -> Listed {
  Listed { restarts: @restarts, unclear: @unclear.map(place => place.fits(format, packing)) }
}

// These three follow README.md's words, and ask the plain version of `read` for the doubts.
fn is_plain_fit(packing: Packing, bytes: [u8], format: Format, at: Int) -> Bool {
  size = packing.size_of(8 * format.layout.record_words())
  if at + size > bytes.size { return false }

  // Trying a pair of records first only saves time.
  [size / 4, size].all(length => {
    plain.doubts_but_scrambling(packing, bytes[at..][..length], format).sum() == 0
  })
}

fn is_plainly_in_step(packing: Packing, format: Format, a: Int, b: Int) -> Bool {
  record_bits = 4 * packing.pair_bytes * format.layout.record_words()
  8 * (a - b).abs() % record_bits == 0
}

// `bytes` ends with the part, which begins at `start`.
fn plain_search(packing: Packing, bytes: [u8], format: Format, start: Size, edit found: Listed) {
  record_bits = 4 * packing.pair_bytes * format.layout.record_words()
  var latest = start, record = 0
  var doubts = plain.doubts_but_scrambling(packing, bytes[latest..], format)
  while record + 4 <= doubts.size {
    if doubts[record..][..4].has(0) {
      record += 1
      continue
    }

    var fits = List<Size>()
    for at in latest + record * record_bits / 8 + 1..bytes.size {
      if fits.first() is some(first) and 8 * (at - first) >= 2 * record_bits { break }
      if is_plain_fit(packing, bytes, format, at) { fits.push(at) }
    }

    first = fits.first() else return
    if fits.first_where(fit => is_plainly_in_step(packing, format, fit, latest)) is some(fit) {
      record = 8 * (fit - latest) / record_bits
    } else if fits.all(a => fits.all(b => is_plainly_in_step(packing, format, a, b))) {
      found.restarts.push(first)
      (latest, record) = (first, 0)
      doubts = plain.doubts_but_scrambling(packing, bytes[latest..], format)
    } else {
      found.unclear.push(fits)
      return
    }
  }
}

// Records of one, two and three words, some of which fit at more bytes than one.
table Shape | layout_text: Str {
  tight     | "a text 3\nn unsigned 18 1900..1999"
  even      | "a text 9\nn unsigned 18 1900..1999"
  odd       | "a text 15\nn unsigned 18 1900..1999"
  loose     | "a text 9\nn unsigned 18"
  tiny      | "a text 3\nn unsigned 18"
  lax       | "a text 1\nb unsigned 30\nn unsigned 36"
}

fn Shape.format(self) -> Format { samples.format_of(samples.letters_table, @layout_text) }

fn Shape.file(self, packing: Packing, records: Int, edit rng: Rng) -> List<u8> {
  var bits = List<Bool>()
  for _ in 0..records {
    for _ in 0..6 * @format().layout.record_words() - 3 {
      bits.extend(model.bits_of(0o41 + rng.below(26), 6))
    }

    bits.extend(model.bits_of(1900 + rng.below(100), 18))
  }

  model.packed(packing, bits)
}

fn damage(edit bytes: List<u8>, pair_bytes: Size, edit rng: Rng) {
  at = rng.below(bytes.size)
  size = min(1 + rng.below(if rng.below(2) == 0 { 2 } else { 4 * pair_bytes }), bytes.size - at)
  noise = List.filled_by(size, _ => u8(rng.below(256)))
  match rng.below(4) {
    0 | 1 => bytes.remove_range(at, at + size)
    2 => bytes.replace_range(at, at, noise)
    else => bytes[at..][..size].copy_from(noise)
  }
}

test "the search finds what the plain one does, however much it reads at a time" {
  packing = each(Packing.all)
  var restarts = 0, unclear = 0
  for seed in 0..80 {
    shape = Shape.all[seed % Shape.all.size]
    format = shape.format()
    var rng = random.new(seed)
    var bytes = shape.file(packing, 40 + rng.below(20), edit rng)
    for _ in 0..=rng.below(4) { damage(edit bytes, format.pair_bytes(packing), edit rng) }

    var given = List<Size>(), expected = Listed {}, start: Size = 0
    if seed % 3 == 0 { given.push(1 + rng.below(bytes.size - 1)) }
    for end in given + [bytes.size] {
      plain_search(packing, bytes[..end], format, start, edit expected)
      if end < bytes.size { expected.restarts.push(end) }
      start = end
    }

    found = search(:held(copy bytes), format, packing, given, rng.below(200))
    expect found.listed(format, packing) == expected
    restarts += expected.restarts.size - given.size
    unclear += expected.unclear.size
  }

  expect restarts >= 10 and unclear >= 1
}

fn staff_restarts(packing: Packing, bytes: [u8], given: [Size] = []) -> List<Size> {
  found = search(:held(copy bytes), Sample.staff.format(), packing, given)
  expect found.unclear.is_empty()
  found.restarts
}

test "a fit needs eight whole records, inside its part" {
  packing = each(Packing.all)
  eight = concat(["X", Sample.staff.file(packing, 8)])
  nine = concat(["X", Sample.staff.file(packing, 9)])
  expect staff_restarts(packing, eight) == [1]
  expect staff_restarts(packing, eight[..eight.size - 1]) == []
  expect staff_restarts(packing, nine, [eight.size]) == [1, eight.size]
  expect staff_restarts(packing, nine, [eight.size - 1]) == [eight.size - 1]
}

test "it takes four doubtful records to start a search, and a restart's doubt doesn't count" {
  // Every word's third byte is a fit. A record is doubtful if its first byte is 9.
  format = samples.format_of("bits 6", "n unsigned 6 0..1\nrest unsigned 30")
  (doubtful, sound) = ([u8(9), 9, 0, 9, 9, 9], [u8(0), 9, 0, 9, 9, 9])
  count = each(3, 4)
  bytes = concat(["X", sound, doubtful.repeat(count), sound, doubtful.repeat(3), sound.repeat(4)])
  expected: List<Size> = if count == 3 { [1] } else { [1, 9] }
  expect search(:held(bytes), format, :six, [1]) == Found { restarts: expected }
}

test "a file that has no fit, or no bytes, is left as it is" {
  packing = each(Packing.all)
  expect staff_restarts(packing, List.filled(each(0, 1, 2000), u8(0xff))) == []
}

test "a reading whose only doubts are scrambled text is never restarted" (
  packing: Packing,
  is_ascii: Bool,
  seed: u32,
) {
  var rng = random.new(seed), bits = List<Bool>()
  length = (1 + rng.below(5)) * if is_ascii { 5 } else { 6 }
  for _ in 0..6 {
    (alphabet, size) = (["ABCDEF", "(*)=/+,-."][rng.below(2)], 5 + rng.below(length - 4))
    for _ in 0..=rng.below(10) {
      text = List.filled_by(size, _ => alphabet[rng.below(alphabet.size)]).utf8_lossy()
      bits.extend(if is_ascii { samples.ascii(text, length) } else { samples.sixbit(text, length) })
    }
  }

  table_text = if is_ascii { samples.ascii_table } else { samples.sixbit_table }
  format = samples.format_of(table_text, "card text {length}")
  expect search(:held(model.packed(packing, bits)), format, packing, []) == Found {}
}

test "eight records of scrambled text are a fit" {
  packing = each(Packing.all)
  record = samples.staff_record("Y=(A+B)*(C-D)/E", "", 1921, 7, -250)
  expect staff_restarts(packing, concat(["X", model.packed(packing, record.repeat(8))])) == [1]
}

test "clues change no answer, in long records with a few words that aren't blank" {
  (packing, words) = (each(Packing.all), each(18, 19))
  format = samples.format_of(
    samples.letters_table,
    "a text 40\nb octal 36\nc text {6 * (words - 9)}\nn unsigned 36 0..99999",
  )

  var restarts = 0
  for seed in 0..3 {
    var rng = random.new(seed), bits = List<Bool>()
    for _ in 0..16 {
      var record = List.filled(words, 0)
      (record[rng.below(6)], record[7]) = (0o414243444546, rng.below(1 << 36))
      bits.extend(record.flat_map(word => model.bits_of(word, 36)))
    }

    var bytes = model.packed(packing, bits), expected = Listed {}
    _ = bytes.remove(rng.below(300))
    plain_search(packing, bytes, format, 0, edit expected)
    found = search(:held(copy bytes), format, packing, [], rng.below(200))
    expect found.listed(format, packing) == expected
    restarts += expected.restarts.size
  }

  expect restarts >= 1
}

import random
import ./detection { Detection, detected }
import ./model
import ./parts { Parts }
import ./plain
import ./plan { PackingPlan }
import ./ranking { rank }
import ./samples { OldCode, Recipe, Sample }
import ./summary
import ./words

fn chosen(bytes: [u8], format: Format) -> Packing? { chosen_in(detected(bytes, format)) }

fn chosen_in(found: Detection) -> Packing? {
  if found.decision is :chosen(packing) { packing } else { none }
}

// What the scores would choose if the file had text, as they do when it has very little.
fn favored(bytes: [u8], format: Format) -> Packing? {
  scores = detected(bytes, format).ranking.scores
  rank(scores.map(each_score => Score { ..each_score, has_text: true })).leader
}

fn score(packing: Packing, bytes: [u8], format: Format) -> Score {
  detected(bytes, format, piece_bytes: 30_000).ranking.scores[Int(packing)]
}

test "each test earns the points that README.md gives" {
  // With 37 common characters and 27 symbols, a letter earns 4 points and a symbol loses 12.
  bits = samples.sixbit("AB, ", 4) + model.bits_of(3, 11) + [true]
  format = samples.format_of(samples.sixbit_table, "a text 4\nb unsigned 11")
  expect score(:nine, model.packed(:nine, bits), format) == Score {
    packing: :nine,
    text: 4 + 4 - 12,
    unused_bits: -64,
    numbers: (11 - 2 - 4) * 8,
    strays: 1,
    has_text: true,
  }

  narrow = samples.format_of("bits 6\n1 A", "a text 2\nb unsigned 24 5..9")
  expect score(:six, [1, 2, 0, 0, 0x40, 4], narrow) == Score {
    packing: :six,
    text: 6 * 8 - 64,
    unused_bits: 2 * 16 - 64,
    numbers: -64,
    strays: 1,
    has_text: true,
  }
}

// Scores a file a byte, a character and a number at a time.
fn plain_score(packing: Packing, bytes: [u8], format: Format) -> Score {
  var total = Score { packing, has_text: plain_has_text(packing, bytes, format) }
  for at, byte in bytes {
    unused = packing.unused.be_bytes()[at % packing.size_of(1)]
    if (byte & unused) != 0 {
      total.strays += 1
    } else if byte != 0 and at > 0 and bytes[at - 1] != 0 {
      total.unused_bits += 8 * unused.count_ones()
    }
  }

  (layout, bits) = (format.layout, format.charset.bits)
  lookup = character_points(format.charset)
  var unpacked = words.unpack(packing, bytes)
  unpacked.grow_to(unpacked.size.round_up(layout.record_words()), 0)
  for record in unpacked.chunks(layout.record_words()) {
    for at, mask in layout.unused { total.strays += Int((record[at] & mask) != 0) }
    for run in layout.runs {
      for bit in run.bit..run.bit + run.width by bits {
        total.text += Int(lookup[Int(record[run.word] >> (36 - bit - bits)) % (1 << bits)]) - bias
      }
    }

    for field in layout.fields {
      if field.content is :number(number) { total.numbers += plain_points(number, record) }
    }
  }

  Score { ..total, unused_bits: total.unused_bits - 64 * total.strays }
}

fn plain_points(number: Number, record: [u64]) -> Int {
  value = number.value_in(record)
  if value.magnitude == 0 { return 0 }
  if number.range is some(range) and not (range.low <= value.to_int() <= range.high) { return -64 }
  if number.notation is :octal or (record[number.span.word] & stray_flag) != 0 { return 0 }

  8 * (number.span.width - value.magnitude.bit_width() - number.span.width.bit_width()).clamp(-1, 8)
}

test "every packing gets the plain version's score" (recipe: Recipe) {
  (format, bytes) = recipe.make()
  expect detected(bytes, format, recipe.piece_bytes).ranking.scores
    == Packing.all.map(packing => plain_score(packing, bytes, format))
}

test "each packing is scored on its own parts, as files of their own" (recipe: Recipe) {
  (format, bytes) = if recipe.seed % 2 == 0 { recipe.make() } else { nearly_blank(recipe) }
  var all = List<PackingPlan>(), expected = List<Score>()
  for packing in Packing.all {
    restarts = Recipe { ..recipe, packing }.restarts(format, bytes.size)
    all.push(PackingPlan { parts: Parts(:held(copy bytes), format, packing, restarts) })
    scores = model.cut(bytes, restarts).map(part => plain_score(packing, part, format))
    expected.push(Score {
      packing,
      text: scores.sum(part => part.text),
      unused_bits: scores.sum(part => part.unused_bits),
      numbers: scores.sum(part => part.numbers),
      strays: scores.sum(part => Int(part.strays)),
      has_text: scores.any(part => part.has_text),
    })
  }

  expect detection.score_and_choose(
    :held(copy bytes),
    format,
    Plan { all },
    recipe.piece_bytes,
  ).ranking.scores == expected
}

test "a score counts every piece" {
  packing = each(Packing.all)
  format = Sample.staff.format()
  two_records = Sample.staff.file(packing, 2, seed: 0)
  bytes = List.filled(1100, two_records).join([])
  expect score(packing, bytes, format).total() == 1100 * score(packing, two_records, format).total()
}

test "every packing of every sample with text is identified, even with 1% of its bytes damaged" {
  (sample, packing) = (each(Sample.all), each(Packing.all))
  expected: Packing? = if sample is :only_numbers { none } else { packing }
  var bytes = sample.file(packing, 200), rng = random.new(2)
  expect favored(bytes, sample.format()) == packing
  expect chosen(bytes, sample.format()) == expected

  for _ in 0..bytes.size / 100 { bytes[rng.below(bytes.size)] = u8(rng.below(256)) }
  expect favored(bytes, sample.format()) == packing
  expect chosen(bytes, sample.format()) == expected
}

test "a short or mostly blank file is never given the wrong packing" (
  sample: Sample,
  packing: Packing,
  records: u8,
  spacing: u8,
  seed: u32,
) {
  bytes = sample.file(packing, records, seed, 1 + spacing % 16)
  expect (favored(bytes, sample.format()) else packing) == packing
}

test "a few numbers that another packing cuts in two don't decide a file" {
  bytes = Sample.only_numbers.file(:five_right, 48, seed: 2, spacing: 7)
  expect (favored(bytes, Sample.only_numbers.format()) else :five_right) == :five_right
}

test "mostly blank card images are identified, though the five-byte packings read spaces alike" {
  packing = each(Packing.all)
  names = Sample.seven_bit.bits(50, seed: 4).chunks(4 * 36).list().map(name => copy name)
  bits = names.flat_map(name => name + samples.ascii("", 60))
  format = samples.format_of(samples.ascii_table, "card text 80")
  expect chosen(model.packed(packing, bits), format) == packing
}

test "a packing that fits most of a file doesn't beat one that fits all of it" {
  // Numbers below 16 are the same bytes in `five` and `five-right`.
  values = List.filled_by(1000, at => if at % 100 == 0 { 1000 } else { at % 16 })
  bytes = model.packed(:five_right, values.flat_map(value => model.bits_of(value, 36)))
  expect (favored(bytes, Sample.only_numbers.format()) else :five_right) == :five_right
}

test "a byte lost near the end doesn't hand a close contest to nine" {
  var bytes = OldCode.ge_bcd.cards(:five)
  _ = bytes.remove(bytes.size * 9 / 10)
  expect (chosen(bytes, OldCode.ge_bcd.format()) else :five) == :five
}

test "a six-bit file that has kept its tape's parity isn't taken for nine" {
  bytes = samples.with_parity(OldCode.fieldata.cards(:six))
  expect (chosen(bytes, OldCode.fieldata.format()) else :six) == :six
}

test "wherever card images lose a byte, they aren't taken for a denser packing" {
  (code, packing) = (each(OldCode.all), each(Packing.all))
  (whole, format) = (code.cards(packing), code.format())
  for lost in 0..whole.size by 61 {
    winner = chosen(whole[..lost] + whole[lost + 1..], format) else continue
    expect winner.word_pair_bytes >= packing.word_pair_bytes
  }
}

test "no packing is chosen for noise, zeros or an empty file" {
  format = each(Sample.all).format()
  var rng = random.new(3)
  expect favored(List.filled_by(20_000, _ => u8(rng.below(256))), format) is none
  expect favored(List.filled(20_000, u8(0)), format) is none
  expect favored([], format) is none
}

// Where each character of a file's first words starts, among its data bits.
fn character_starts(format: Format, word_count: Int) -> List<Int> {
  var starts = List<Int>()
  for word in 0..word_count {
    for run in format.layout.runs {
      if run.word != word % format.layout.record_words() { continue }
      for bit in run.bit..run.bit + run.width by format.charset.bits {
        starts.push(36 * word + bit)
      }
    }
  }

  starts
}

// This works from README.md's words, on a file's data bits.
fn plain_has_text(packing: Packing, bytes: [u8], format: Format) -> Bool {
  bits = model.data_bits(packing, bytes)
  character_starts(format, bits.size / 36).any(start => {
    code = model.number(bits[start..][..format.charset.bits])
    code != 0 and format.charset.chars[code] != ' '
  })
}

// A file of numbers whose text fields are blank, but for one character at most. It ends anywhere.
fn nearly_blank(recipe: Recipe) -> (Format, List<u8>) {
  (format, sound) = recipe.make()
  (chars, width) = (format.charset.chars, format.charset.bits)
  var rng = random.new(recipe.seed), bits = model.data_bits(recipe.packing, sound)
  bits.truncate(36 * (1 + rng.below(bits.size / 36)))

  blanks = List.filled_by(chars.size, code => code).filter(code => code == 0 or chars[code] == ' ')
  starts = character_starts(format, bits.size / 36)
  odd_one = [rng.below(starts.size), starts.size - 1, starts.size][rng.below(3)]
  for at, start in starts {
    code = if at == odd_one { rng.below(chars.size) } else { blanks[rng.below(blanks.size)] }
    bits[start..][..width].copy_from(model.bits_of(code, width))
  }

  bytes = model.packed(recipe.packing, bits)
  (format, copy bytes[..bytes.size - rng.below(3)])
}

fn check_nearly_blank(recipe: Recipe) {
  (format, bytes) = nearly_blank(recipe)
  found = detected(bytes, format, recipe.piece_bytes)
  findings = Packing.all.map(packing => plain_has_text(packing, bytes, format))
  expect found.ranking.scores.map(each_score => each_score.has_text) == findings

  has_text = not findings.has(false)
  leader = if has_text { favored(bytes, format) } else { none }
  has_sound_rival =
    Packing.all.any(other => leader != other and plain.is_file_sound(other, bytes, [], format))
  expect chosen_in(found) == if has_sound_rival { none } else { leader }
  expect summary.of_detection(found).ends_with("packing: undecided (the file has no text)\n")
    == not has_text
}

test "a file is undecided for having no text just if some packing finds none" (recipe: Recipe) {
  check_nearly_blank(recipe)
}

test "a nearly blank file can have text and a clear lead, and still be sound under a rival" {
  recipe = Recipe { packing: :six, bits: 6, fields: [], seed: 32, piece_bytes: 100 }
  check_nearly_blank(recipe)

  (format, bytes) = nearly_blank(recipe)
  expect favored(bytes, format) == :six
  expect summary.of_detection(detected(bytes, format)).ends_with("(sound under nine, six)\n")
}

test "any character but a space or code 0 is text, once its word is whole" {
  format = samples.format_of("bits 6\n0 @\n1 space\n2 A\n3 U+0009\n4 U+00A0", "a text 18")
  (packing, code) = (each(Packing.all), each(0..6))
  for at in 0..36 {
    codes = List.filled_by(36, place => if place == at { code } else { place % 2 })
    bytes = model.packed(packing, codes.flat_map(value => model.bits_of(value, 6)))
    end = packing.size_of(at / 6 + 1)
    expect score(packing, bytes[..end], format).has_text == (code > 1)
    expect not score(packing, bytes[..end - 1], format).has_text
  }
}

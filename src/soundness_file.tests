import random
import ./model
import ./packing { Packing }
import ./plain
import ./samples { Recipe }

fn checked(
  packing: Packing,
  bytes: [u8],
  restarts: [Size],
  format: Format,
  piece_bytes: Size = 100,
) -> Bool {
  input = Input.held(copy bytes)
  is_file_sound(input, format, Parts(input, format, packing, restarts), piece_bytes)
}

// Copies of the recipe's sound records, and then any one of its records among them.
fn nearly_sound(recipe: Recipe) -> (Format, List<u8>) {
  (format, bytes) = recipe.make()
  (bits, size) = (model.data_bits(recipe.packing, bytes), 36 * format.layout.record_words())
  doubts = plain.doubt_counts(recipe.packing, bytes, format)
  var rng = random.new(recipe.seed)
  var picks = List.filled_by(300, _ => rng.below(doubts.size)).filter(at => doubts[at] == 0)
  picks.insert(rng.below(picks.size + 1), rng.below(bits.size / size))

  packed = model.packed(recipe.packing, picks.flat_map(at => copy bits[at * size..][..size]))
  (format, copy packed[..packed.size - rng.below(3)])
}

test "a file is sound just if the plain version says so" (recipe: Recipe, is_in_parts: Bool) {
  (format, bytes) = nearly_sound(recipe)
  restarts = if is_in_parts { recipe.restarts(format, bytes.size) } else { [] }
  expect checked(recipe.packing, bytes, restarts, format, recipe.piece_bytes)
    == plain.is_file_sound(recipe.packing, bytes, restarts, format)
}

test "one doubt of any kind counts, wherever it is, unless its record is cut" {
  format = samples.format_of("bits 6\n0 space\n1 !$%&*A", "a text 8\nn signed 6 -1..5")
  (packing, at) = (each(Packing.all), each(0, 1, 255, 256, 301, 600))
  (first, second, is_doubtful) = each(
    (0o060606_060607, 0, true),
    (0, 0o000006_000000, true),
    (0, 0o000076_000000, true),
    (0, 0o000077_000000, false),
    (0, 0o000000_000001, true),
    (0o060606_010203, 0o040500_000000, true),
    (0o060606_010203, 0o040400_000000, false),
  )

  var words = List.filled(2 * 601, 0)
  (words[2 * at], words[2 * at + 1]) = (first, second)
  bytes = model.packed(packing, words.flat_map(word => model.bits_of(word, 36)))
  expect checked(packing, bytes, [], format, 3100) == not is_doubtful
  expect checked(packing, bytes[..bytes.size - 1], [], format) == (not is_doubtful or at == 600)
}

test "a file needs a whole record in one of its parts, and a restart is no doubt" {
  (packing, format) = (each(Packing.all), samples.format_of("bits 6\n0 space", "a text 18"))
  size = packing.size_of(3)
  bytes = List.filled(size + 1, u8(0))
  expect not checked(packing, [], [], format)
  expect not checked(packing, bytes[..size - 1], [], format)
  expect checked(packing, bytes[..size], [], format)
  expect checked(packing, bytes, [1], format)
  expect not checked(packing, bytes, [2], format)
}

// Scores how well a file fits a packing.
//
// A score estimates how much likelier the file's bytes are under the packing than as random bytes,
// as a logarithm. So a test counts for as much as it was hard to pass, and a packing with no unused
// bits gains nothing from having none to get wrong. Zeros fit every packing, and score nothing.
import parallel
import ./block { Block, Format }
import ./characters { Lookup }
import ./charset { Charset, is_symbol }
import ./layout { Layout, Number }
import ./packing { Packing }
import ./source { Source }
import ./words { stray_flag }

const points_per_bit = 8

// The cost of an unknown character, a number out of range or a set bit that should be unused.
const fault_points = -8 * points_per_bit

// A letter, a digit or a space is taken to be this many times as likely as any other character.
const common_weight = 4

// The most evidence that one number gives. A wrong packing can cut a tiny number out of a large
// one, and without a limit a few of those would decide a mostly blank file.
const max_number_bits = 8

// This is added to a character's points, so that they fit in a lookup's byte.
const bias = 128

// This many bytes are a whole number of vectors, and of words in each packing with unused bits.
const pattern_size = 960

pub data Score {
  packing: Packing,
  text: Int = 0,
  unused_bits: Int = 0,
  numbers: Int = 0,

  // Counts the bytes where the packing's unused bits are set, and the words where the layout's are.
  strays: Size = 0,
}

pub fn Score.total(self) -> Int { @text + @unused_bits + @numbers }

pub fn score(source: Source, format: Format) -> Score {
  lookup = character_points(format.charset)
  parts = parallel.filled_by(format.block_count(source), index => {
    score_block(source, format, lookup, Block(source, format, index))
  })

  Score {
    packing: source.packing,
    text: parts.sum(part => part.text),
    unused_bits: parts.sum(part => part.unused_bits),
    numbers: parts.sum(part => part.numbers),
    strays: parts.sum(part => part.strays),
  }
}

fn character_points(charset: Charset) -> Lookup {
  weights = charset.chars.map(entry => {
    char = entry else return 0
    if is_symbol(char) { 1 } else { common_weight }
  })

  total = weights.sum()
  var lookup = [u8(bias); 512]
  for code in 1..weights.size {
    if weights[code] == 0 {
      lookup[code] = u8(bias + fault_points)
    } else {
      bits = (F64(weights[code] * weights.size) / F64(total)).log2()
      points = (bits * F64(points_per_bit)).round().to_int() else panic("a weight is positive")
      lookup[code] = u8(bias + points)
    }
  }

  lookup
}

fn score_block(source: Source, format: Format, lookup: Lookup, block: Block) -> Score {
  (clear_bits, stray_bytes) =
    packing_unused(source, block.first_record * format.layout.record_words(), block.words.size)
  strays = stray_bytes + layout_strays(format.layout, block)

  var numbers = 0
  for field in format.layout.fields {
    :number(number) = field.content else continue
    for offset in 0..block.size { numbers += number_points(number, block.record(offset)) }
  }

  Score {
    packing: source.packing,
    text: sum_points(block.translate(format, lookup)),
    unused_bits: clear_bits * points_per_bit + strays * fault_points,
    numbers,
    strays,
  }
}

fn packing_unused(source: Source, first_word: Int, word_count: Int) -> (Int, Int) {
  if source.packing.unused == 0 { return (0, 0) }

  previous = if first_word == 0 { 0 } else { source.bytes[source.byte_of(first_word) - 1] }
  count_unused(source.packing, concat([[previous], source.bytes_of(first_word, word_count)]))
}

fn layout_strays(layout: Layout, block: Block) -> Int {
  var strays = 0
  for at, mask in layout.unused {
    if mask == 0 { continue }
    for offset in 0..block.size { strays += Int((block.record(offset)[at] & mask) != 0) }
  }

  strays
}

simd fn sum_points(runs: [u64]) -> Int {
  var sum: u64 = 0
  for run in runs {
    pairs = (run & 0x00ff_00ff_00ff_00ff) +% ((run >> 8) & 0x00ff_00ff_00ff_00ff)
    fours = pairs +% (pairs >> 32)
    sum +%= (fours +% (fours >> 16)) & 0xffff
  }

  Int(sum) - bias * 8 * runs.size
}

// Returns how many unused bits are notably clear, and how many bytes have one set. Clear bits
// aren't notable in a zero byte or just after one, where they could be a small number's leading
// zeros. `bytes` begins with the byte before the first word.
simd fn count_unused(packing: Packing, bytes: [u8]) -> (Int, Int) {
  word_size = packing.size_of(1)
  var masks = [u8(0); pattern_size]
  for at in 0..pattern_size { masks[at] = packing.unused.be_bytes()[at % word_size] }

  var clear = 0, set = 0
  for start in 1..bytes.size by pattern_size {
    size = min(bytes.size - start, pattern_size)
    (before, part) = (bytes[start - 1..][..size], bytes[start..][..size])
    var part_clear: u16 = 0, part_set: u16 = 0
    for at in 0..size {
      stray = part[at] & masks[at]
      part_clear +%= u16((masks[at] != 0) & (stray == 0) & (part[at] != 0) & (before[at] != 0))
      part_set +%= u16(stray != 0)
    }

    clear += part_clear
    set += part_set
  }

  unused_per_byte = (masks[..word_size].max() else 0).count_ones()
  (clear * unused_per_byte, set)
}

// Real numbers seldom fill their field, and random bits nearly always do.
inline fn number_points(number: Number, record: [u64]) -> Int {
  value = number.value_in(record)
  if value.magnitude == 0 { return 0 }
  if not number.allows(value) { return fault_points }

  // Octal is for flags, floating point and other bits that have no reason to be small.
  if number.notation is :octal { return 0 }

  // A wrong packing makes a number look small by dropping some of its bits as unused.
  if (record[number.span.word] & stray_flag) != 0 { return 0 }

  spare_bits = number.span.width - value.magnitude.bit_width() - number.span.width.bit_width()
  spare_bits.clamp(-1, max_number_bits) * points_per_bit
}

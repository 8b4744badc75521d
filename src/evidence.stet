// Scores how well a file fits a packing.
//
// A score estimates how much likelier the file's bytes are under the packing than as random bytes,
// as a logarithm. So a test counts for as much as it was hard to pass, and a packing with no unused
// bits gains nothing from having none to get wrong. Zeros fit every packing, and score nothing.
import ./blanks { TextFinder }
import ./characters { Lookup }
import ./charset { Charset, CodeBits, is_symbol }
import ./format { Format }
import ./input { Input, Window }
import ./lanes
import ./layout { Layout, Number, Range }
import ./meaning
import ./number { Notation }
import ./packing { Packing }
import ./plan { Plan }
import ./tile { Tile, max_groups }
import ./words { stray_flag }

const points_per_bit = 8

// The cost of an unknown character, a number out of range or a set bit that should be unused.
const fault_points = -8 * points_per_bit

// A letter, a digit or a space is taken to be this many times as likely as any other character.
const common_weight = 4

// The most evidence that one number gives. A wrong packing can cut a tiny number out of a large
// one, and without a limit a few of those would decide a mostly blank file.
const max_number_bits = 8

// This is added to a character's points, so that they fit in a lookup's byte.
const bias = 128

pub data Score {
  packing: Packing,
  text: Int = 0,
  unused_bits: Int = 0,
  numbers: Int = 0,

  // Counts the bytes where the packing's unused bits are set, and the words where the layout's are.
  strays: Size = 0,

  // A text field has more than spaces and zeros, in one of the whole words.
  has_text: Bool = false,
}

pub fn Score.total(self) -> Int { @text + @unused_bits + @numbers }

// A score for each packing, in order.
pub type Scores = List<Score>

pub spec fn has_every_packing(scores: [Score]) -> Bool {
  scores.size == Packing.all.size and every at, score in scores { score.packing == Packing.all[at] }
}

pub fn no_scores() -> Scores {
  claim has_every_packing(result)

  Packing.all.map(packing => Score { packing })
}

pub fn add_scores(edit totals: Scores, more: Scores) {
  claim if has_every_packing(old totals) { has_every_packing(totals) }
  claim every at, total in totals {
    total.has_text == ((old totals)[at].has_text or more[at].has_text)
  }

  for at, edit total in totals { total.add(more[at]) }
}

fn Score.add(edit self, more: Score) {
  @text += more.text
  @unused_bits += more.unused_bits
  @numbers += more.numbers
  @strays += more.strays
  @has_text = @has_text or more.has_text
}

pub fn Score.times(self, factor: Size) -> Score {
  Score {
    packing: @packing,
    text: @text * factor,
    unused_bits: @unused_bits * factor,
    numbers: @numbers * factor,
    strays: @strays * factor,
    has_text: @has_text,
  }
}

pub type Scorer { format: read Format, plan: read Plan, lookup: Lookup, finder: TextFinder }
  claim @finder.chars == @format.charset.chars

pub fn Scorer.new(format: Format, plan: Plan) -> Scorer {
  Scorer {
    format,
    plan,
    lookup: character_points(format.charset),
    finder: TextFinder(format.charset),
  }
}

pub fn Scorer.new_tile(self) -> Tile { Tile(@format.layout.record_words()) }

// Reads all that `score` needs, which is a little more than the piece itself.
pub fn Scorer.load(self, input: Input, from: Size, to: Size, edit window: Window) {
  window.load(input, max(from - 1, 0), to + @format.record_pair_bytes(:six))
}

// Scores a piece of a file. Under each packing, that's the pairs of records that start in it,
// whichever of that packing's parts they're in.
pub fn Scorer.score(self, window: Window, from: Size, to: Size, edit tile: Tile) -> Scores {
  Packing.all.map(packing => {
    record_pair_bytes = @format.record_pair_bytes(packing)
    var total = Score { packing }
    for part in @plan.under(packing).parts.between(from, to) {
      origin = part.origin.byte
      start = origin + max(from - origin, 0).round_up(record_pair_bytes)
      end = min(origin + (to - origin).round_up(record_pair_bytes), part.end())
      if start >= end { continue }

      previous = if start == origin { 0 } else { window.between(start - 1, start)[0] }
      bytes = window.between(start, end)
      total.add(score_records(packing, previous, bytes, @format, @lookup, @finder, edit tile))
    }

    total
  })
}

fn character_points(charset: Charset) -> Lookup {
  weights = charset.chars.map(entry => {
    char = entry else return 0
    if is_symbol(char) { 1 } else { common_weight }
  })

  total = weights.sum()
  var lookup = [u8(bias); 512]
  for code in 1..weights.size {
    if weights[code] == 0 {
      lookup[code] = u8(bias + fault_points)
    } else {
      bits = (F64(weights[code] * weights.size) / F64(total)).log2()
      points = (bits * F64(points_per_bit)).round().to_int() else panic("a weight is positive")
      lookup[code] = u8(bias + points)
    }
  }

  lookup
}

// Scores some records. `previous` is the byte before them, or 0 at the start of a part.
fn score_records(
  packing: Packing,
  previous: u8,
  bytes: [u8],
  format: Format,
  lookup: Lookup,
  finder: TextFinder,
  edit tile: Tile,
) -> Score {
  proved require finder.chars == format.charset.chars
  require tile.record_words == format.layout.record_words()

  claim result.has_text == blanks.has_text(format, packing, bytes)
  claim tile.record_words == old tile.record_words

  (clear_bits, stray_bytes) = count_unused(packing, previous, bytes)
  var total = Score { packing, strays: stray_bytes }
  spec var first = 0  // the first record that hasn't been searched for text
  spec size = format.layout.record_words()

  for at in 0..bytes.size by packing.size_of(tile.capacity() * format.layout.record_words()) {
    invariant at == meaning.first_byte(packing, first * size)
      or min(at, meaning.first_byte(packing, first * size)) >= bytes.size
    invariant total.has_text == blanks.records_have_text(format, packing, bytes, first)

    tile.fill(packing, bytes[at..])
    proof blanks.a_tile_adds_its_text(format, packing, bytes, first, at, tile)
    spec first += 8 * tile.groups
    total.add_tile(tile, format, lookup)
    if not total.has_text {
      whole_words = packing.whole_words(bytes.size - at)
      total.has_text = finder.finds_any(format.charset.bits, format.layout.runs, tile, whole_words)
    }
  }

  proof blanks.no_text_follows_the_end(format, packing, bytes, first)
  Score { ..total, unused_bits: clear_bits * points_per_bit + total.strays * fault_points }
}

// Each arm passes a literal, so that it gets a loop of its own.
simd fn Score.add_tile(edit self, tile: Tile, format: Format, lookup: Lookup) {
  layout = format.layout
  for word, mask in layout.unused {
    if mask != 0 { @strays += count_strays(tile.column(word), mask) }
  }

  @text += match format.charset.bits {
    6 => text_points(tile, layout, 6, lookup)
    7 => text_points(tile, layout, 7, lookup)
    8 => text_points(tile, layout, 8, lookup)
    else => text_points(tile, layout, 9, lookup)
  }

  for field in layout.fields {
    :number(number) = field.content else continue
    @numbers += match number.notation {
      :unsigned => number_points(tile, number, :unsigned)
      :signed => number_points(tile, number, :signed)
      :ones => number_points(tile, number, :ones)
      :magnitude => number_points(tile, number, :magnitude)
      :octal => if number.range is none { 0 } else { number_points(tile, number, :octal) }
    }
  }
}

inline fn count_strays(column: [lanes.Row], mask: u64) -> Int {
  require column.size <= max_groups

  var counts = [0; 8]
  for row in column {
    counts = lanes.ints_by(k => counts[k] + Int((row[k] & mask) != 0))
  }

  counts.sum()
}

inline fn text_points(tile: Tile, layout: Layout, bits: CodeBits, lookup: Lookup) -> Int {
  var total = 0
  for run in layout.runs {
    var sum = 0
    for row in tile.column(run.word) {
      points = characters.split(run.to_top(row), bits).look_up(bits, lookup)
      for k in 0..64 { sum += Int(points[k]) }
    }

    total += sum - bias * 64 * tile.groups
  }

  total
}

// Real numbers seldom fill their field, and random bits nearly always do.
inline fn number_points(tile: Tile, number: Number, notation: Notation) -> Int {
  span = number.span
  Range { low, high } = number.limits()
  usual_width = span.width - span.width.bit_width()
  var sums = [0; 8]
  for row in tile.column(span.word) {
    sums = lanes.ints_by(k => {
      value = notation.decode(span.bits_of(row[k]), span.width)
      spare_bits = (usual_width - u64(value.magnitude).bit_width()).clamp(-1, max_number_bits)

      // Octal is for flags, floating point and other bits that have no reason to be small. And a
      // wrong packing makes a number look small by dropping some of its bits as unused.
      earned = if notation is :octal or (row[k] & stray_flag) != 0 { 0 } else { spare_bits }
      is_allowed = (low <= value.to_int()) & (value.to_int() <= high)
      bits = if is_allowed { earned } else { fault_points / points_per_bit }
      sums[k] + if value.magnitude == 0 { 0 } else { bits }
    })
  }

  sums.sum() * points_per_bit
}

// Returns how many unused bits are notably clear, and how many bytes have one set.
simd fn count_unused(packing: Packing, previous: u8, bytes: [u8]) -> (Int, Int) {
  match packing {
    :nine => (0, 0)
    :five => count_unused_as(:five, previous, bytes)
    :five_left => count_unused_as(:five_left, previous, bytes)
    :five_right => count_unused_as(:five_right, previous, bytes)
    :six => count_unused_as(:six, previous, bytes)
  }
}

// Clear bits aren't notable in a zero byte or just after one, where they could be a small number's
// leading zeros.
inline fn is_notably_clear(previous: u8, byte: u8, mask: u8) -> Bool {
  (min(min(previous, byte), mask) != 0) & ((byte & mask) == 0)
}

inline fn count_unused_as(packing: Packing, previous: u8, bytes: [u8]) -> (Int, Int) {
  // Five vectors are a whole number of five-byte words, and the bytes of `six` are all alike.
  var masks = [[u8(0); 64]; 5]
  for j in 0..5 {
    masks[j] = lanes.bytes_by(k => packing.unused_in_byte(1 + 64 * j + k))
  }

  var clear = 0, set = 0, at = 1
  while at + 320 <= bytes.size {
    rounds = min((bytes.size - at) / 320, 50)  // so that each lane's counts fit in a byte
    block = bytes[at - 1..][..320 * rounds + 1]
    var clears = [u8(0); 64], sets = [u8(0); 64]
    for round in 0..rounds {
      // These invariants save testing each count for overflow.
      invariant every k in 0..64 { clears[k] <= 5 * round and sets[k] <= 5 * round }

      for j in 0..5 {
        invariant every k in 0..64 { clears[k] <= 5 * round + j and sets[k] <= 5 * round + j }

        before = lanes.load(block, 320 * round + 64 * j)
        row = lanes.load(block, 320 * round + 64 * j + 1)
        clears =
          lanes.bytes_by(k => clears[k] + u8(is_notably_clear(before[k], row[k], masks[j][k])))
        sets = lanes.bytes_by(k => sets[k] + u8((row[k] & masks[j][k]) != 0))
      }
    }

    clear += lanes.sum(clears)
    set += lanes.sum(sets)
    at += 320 * rounds
  }

  for (start, end) in [(0, min(1, bytes.size)), (at, bytes.size)] {
    for index in start..end {
      mask = packing.unused_in_byte(index)
      clear += Int(is_notably_clear(bytes.get(index - 1) else previous, bytes[index], mask))
      set += Int((bytes[index] & mask) != 0)
    }
  }

  (clear * (packing.unused.be_bytes().max() else 0).count_ones(), set)
}

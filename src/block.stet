// A file is worked on in blocks of records, which fit in a core's cache and are independent.
import ./characters { Lookup }
import ./charset { Charset }
import ./layout { Layout }
import ./packing { word_bits }
import ./source { Source }

const target_words = 8192

// What the user has told us about a file's contents.
pub data Format { charset: Charset, layout: Layout }

// This is even, so that every block starts on a byte.
fn Format.block_records(self) -> Int { target_words.ceil_div(@layout.record_words()).round_up(2) }

pub fn Format.block_words(self) -> Int { @block_records() * @layout.record_words() }

// Counts an incomplete final record too.
pub fn Format.record_count(self, source: Source) -> Int {
  source.word_count().ceil_div(@layout.record_words())
}

pub fn Format.block_count(self, source: Source) -> Int {
  @record_count(source).ceil_div(@block_records())
}

pub type Block {
  pub readonly first_record: Int,
  pub readonly size: Int,  // in records
  record_words: Int,

  // An incomplete final record is filled out with zeros.
  pub readonly words: List<u64>,
}

pub fn Block.new(source: Source, format: Format, index: Int) -> Block {
  record_words = format.layout.record_words()
  first_record = index * format.block_records()
  var words = source.unpack(first_record * record_words, format.block_words())
  size = words.size.ceil_div(record_words)
  words.grow_to(size * record_words, 0)
  Block { first_record, size, record_words, words }
}

pub inline fn Block.record(self, offset: Int) -> [u64] {
  @words[offset * @record_words..(offset + 1) * @record_words]
}

// Returns a number for each of the layout's runs in each record, which has a byte from `lookup` for
// each of the run's characters. Its other bytes are those of code 0.
pub fn Block.translate(self, format: Format, lookup: Lookup) -> List<u64> {
  runs = format.layout.runs
  var aligned = List.filled((@size * runs.size).round_up(4), u64(0))
  for run_index, run in runs {
    mask = run.mask()
    for record in 0..@size {
      word = @words[record * @record_words + run.word]
      aligned[record * runs.size + run_index] = (word & mask) <<% run.bit
    }
  }

  characters.translate(edit aligned, format.charset.bits, lookup)
  aligned
}

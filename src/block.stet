// A file is worked on in blocks of records, which fit in a core's cache and are independent.
import ./charset { Charset }
import ./layout { Layout }
import ./source { Source }

const target_words = 8192

// What the user has told us about a file's contents.
pub data Format { charset: Charset, layout: Layout }

// This is even, so that every block starts on a byte.
fn Format.block_records(self) -> Int { target_words.ceil_div(@layout.record_words()).round_up(2) }

pub fn Format.block_words(self) -> Int { @block_records() * @layout.record_words() }

// Counts an incomplete final record too.
pub fn Format.record_count(self, source: Source) -> Int {
  source.word_count().ceil_div(@layout.record_words())
}

pub fn Format.block_count(self, source: Source) -> Int {
  @record_count(source).ceil_div(@block_records())
}

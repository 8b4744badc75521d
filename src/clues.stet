// Speeds up the search for restarts in long records, and changes none of its answers.
//
// The search tries byte after byte as the start of some records. Two bytes that are whole pairs of
// words apart cut what follows into the same words, so a word that rules out the first usually
// rules out the second. A *clue* remembers that word, which saves reading far to find it again.
import ./packing { Packing, max_word_pair_bytes }
import ./soundness_record { Checker, Fault }

// A clue is followed for this many words, since the first may now fall in another kind of field.
const clue_words = 8

// A fault that's found within this many words makes no clue, since following it would save little.
const quick_words = 2 * clue_words

// Every `at` that one of these is given has to be counted from the same byte.
pub type Clues {
  // A clue for each phase. It's a word's number, counted from the first byte of that phase.
  words: [Int; max_word_pair_bytes] = [0; max_word_pair_bytes],
  is_empty: Bool = true,
}

pub fn Clues.new() -> Clues { Clues {} }

// Bytes that are whole pairs of words apart have the same *phase*.
inline fn phase(packing: Packing, at: Size) -> Size { at % packing.word_pair_bytes }

// Counts the words from the first byte of a phase to this one, at two for each pair. A word's
// number in the phase is this much more than its number in the records that start here.
inline fn words_before(packing: Packing, at: Size) -> Size { 2 * (at / packing.word_pair_bytes) }

// Returns one of the `count` records that start at byte `at`, if a clue shows that it has a fault.
pub inline fn Clues.follow(self, checker: Checker, at: Size, records: [u8], count: Size) -> Size? {
  claim if result is some(record) { record < count and not checker.is_intact(records, record) }

  if @is_empty { return none }

  size = checker.format.layout.record_words()
  clue = @words[phase(checker.packing, at)] - words_before(checker.packing, at)
  for word in max(clue, 0)..min(clue + clue_words, count * size) {
    if checker.word_has_fault(records, word / size, word % size) { return word / size }
  }

  none
}

// Takes the fault that was found by checking `count` records from byte `at`, the last one first.
pub inline fn Clues.note(edit self, checker: Checker, at: Size, fault: Fault, count: Size) {
  size = checker.format.layout.record_words()
  later_records = count - 1 - fault.record
  if later_records * size + words_read(checker, fault) <= quick_words { return }

  word = fault.record * size + fault.word
  @words[phase(checker.packing, at)] = words_before(checker.packing, at) + word
  @is_empty = false
}

// Estimates how many words of its record were read before a fault was found.
inline fn words_read(checker: Checker, fault: Fault) -> Int {
  later_words = checker.format.layout.record_words() - 1 - fault.word
  match fault.kind {
    :out_of_range => 0
    :unused_bit => min(later_words, checker.words_with_unused_bits.size)
    :unknown_character => checker.words_with_unused_bits.size + later_words
  }
}

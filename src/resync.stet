// Finds where a file's records begin again after a slip. It goes by faults, as
// soundness_record.stet defines them, so scrambled text neither starts a search nor spoils a fit.
import ./clues { Clues }
import ./format { Format }
import ./input { Input, Window }
import ./job
import ./meaning
import ./packing { Packing }
import ./soundness_record { Checker, Fault }

// This many faulty records in a row start a search.
const damage_records = 4

// A *fit* is a byte that begins this many whole, intact records.
const fit_records = 8

// The restarts, given and found, and the places where the search gave up.
pub data Found { restarts: List<Size> = [], unclear: List<Unclear> = [] }

// The first of some fits that are out of step, and up to ten records from there. Long records can
// have very many fits, so they're only listed for the packing that's read.
pub type Unclear { first: Size, bytes: List<u8> }

pub fn Unclear.fits(self, format: Format, packing: Packing) -> List<Size> {
  fits_in(Checker(packing, format), @bytes).map(at => Size(@first + at))
}

// Searches each of the parts that the given restarts make.
pub fn search(
  input: Input,
  format: Format,
  packing: Packing,
  given: [Size],
  read_bytes: Size = job.piece_bytes,
) -> Found {
  var searcher = Searcher { input, checker: Checker(packing, format), read_bytes }
  var found = Found {}, start: Size = 0
  for restart in given {
    searcher.search_part(start, restart, edit found)
    found.restarts.push(restart)
    start = restart
  }

  searcher.search_part(start, input.size(), edit found)
  found
}

fn fit_bytes(checker: Checker) -> Size { fit_records / 2 * checker.record_pair_bytes() }

// Two records take this many bytes.
spec fn record_pair_size(checker: Checker) -> Int {
  meaning.first_byte(checker.packing, 2 * checker.format.layout.record_words())
}

// Eight records are four pairs of them.
spec fn is_fit(checker: Checker, bytes: [u8], at: Int) -> Bool {
  end = at + 4 * record_pair_size(checker)
  0 <= at <= end <= bytes.size
    and every record in 0..8 { checker.is_intact(bytes[at..end], record) }
}

// Two bytes are *in step* if they're a whole number of records apart.
spec fn are_in_step(checker: Checker, a: Int, b: Int) -> Bool {
  record_bits = 4 * record_pair_size(checker)
  record_bits > 0 and 8 * (a - b) % record_bits == 0
}

// A record of `nine` may end in the middle of a byte, so this goes by the size of two.
fn is_whole_records(checker: Checker, distance: Int) -> Bool {
  claim result == are_in_step(checker, distance, 0)

  2 * distance % checker.record_pair_bytes() == 0
}

// Returns a fault in the last of the records that keep a byte from being a fit, or none if it is
// one.
inline fn last_fault(checker: Checker, bytes: [u8], at: Size) -> Fault? {
  require at + fit_bytes(checker) <= bytes.size

  claim (result is none) == is_fit(checker, bytes, at)

  records = bytes[at..at + fit_bytes(checker)]
  for record in reverse 0..fit_records {
    if checker.find_fault(records, record) is some(fault) { return fault }
  }

  none
}

// Returns a record that keeps a byte from being a fit, or none if it is one.
inline fn faulty_record(checker: Checker, bytes: [u8], at: Size, edit clues: Clues) -> Size? {
  require at + fit_bytes(checker) <= bytes.size

  claim (result is none) == is_fit(checker, bytes, at)

  records = bytes[at..at + fit_bytes(checker)]
  if clues.follow(checker, at, records, fit_records) is some(record) { return record }

  fault = try last_fault(checker, bytes, at)
  clues.note(checker, at, fault, fit_records)
  fault.record
}

// Returns the fits that are less than two records from the start of `bytes`.
fn fits_in(checker: Checker, bytes: [u8]) -> List<Size> {
  claim every at in result {
    at < record_pair_size(checker) and is_fit(checker, bytes, at)
  }

  claim every at in 0..record_pair_size(checker) {
    if is_fit(checker, bytes, at) { result.has(at) }
  }

  var fits = List<Size>(), clues = Clues()
  for at in 0..min(checker.record_pair_bytes(), bytes.size - fit_bytes(checker) + 1) {
    if faulty_record(checker, bytes, at, edit clues) is none { fits.push(at) }
  }

  fits
}

// A local one's fit is counted from the first.
type Verdict = local(Size) | slipped | unclear

// `bytes` starts with the first fit after some damage, `distance` bytes after the latest restart.
fn judge(checker: Checker, bytes: [u8], distance: Size) -> Verdict {
  require last_fault(checker, bytes, 0) is none

  spec near = record_pair_size(checker)

  // A restart is made only at a fit, and never if a fit that's near it is out of step with it.
  claim if result is :slipped {
    is_fit(checker, bytes, 0) and every at in 0..near {
      not is_fit(checker, bytes, at) or are_in_step(checker, at, 0)
    }
  }

  // Nor is one made, or the search given up, while the records are still in step.
  claim if result is :local(at) {
    at < near and is_fit(checker, bytes, at) and are_in_step(checker, distance + at, 0)
  } else {
    every at in 0..near {
      not (is_fit(checker, bytes, at) and are_in_step(checker, distance + at, 0))
    }
  }

  // It's given up only if there's a choice.
  claim if result is :unclear {
    any at in 0..near {
      is_fit(checker, bytes, at) and not are_in_step(checker, at, 0)
    }
  }

  count = min(checker.record_pair_bytes(), bytes.size - fit_bytes(checker) + 1)
  for at in 0..count {
    if is_whole_records(checker, distance + at) and last_fault(checker, bytes, at) is none {
      return :local(at)
    }
  }

  var clues = Clues()
  for at in 0..count {
    if not is_whole_records(checker, at) and faulty_record(checker, bytes, at, edit clues) is none {
      return :unclear
    }
  }

  :slipped
}

type Searcher { input: read Input, checker: Checker, read_bytes: Size, window: Window = Window() }

// Reads ahead by at least as much as is asked for, since one request overlaps the next.
inline fn Searcher.reach(edit self, from: Size, to: Size) {
  if from < @window.start or to > @window.end() {
    @window.load(@input, from, to + max(@read_bytes, to - from))
  }
}

fn Searcher.search_part(edit self, start: Size, end: Size, edit found: Found) {
  var latest_restart = start, from = start
  while @find_damage(from, end) is some(damage) {
    first = @find_fit(damage + 1, end) else return
    to = min(first + @checker.record_pair_bytes() + fit_bytes(@checker), end)
    @reach(first, to)
    bytes = @window.between(first, to)
    match judge(@checker, bytes, first - latest_restart) {
      :local(at) => from = first + at
      :slipped => {
        found.restarts.push(first)
        (latest_restart, from) = (first, first)
      }
      :unclear => {
        found.unclear.push(Unclear { first, bytes: copy bytes })
        return
      }
    }
  }
}

// Reads records from `from`, and returns the byte where enough in a row first have faults. It
// leaves out the last record or two, since no fit could follow damage that reaches those.
fn Searcher.find_damage(edit self, from: Size, end: Size) -> Size? {
  (record_pair_bytes, size) = (@checker.record_pair_bytes(), @checker.format.layout.record_words())
  var in_a_row = 0
  for pair in 0..(end - from) / record_pair_bytes {
    at = from + pair * record_pair_bytes
    @reach(at, at + record_pair_bytes)
    bytes = @window.between(at, end)
    for half in 0..2 {
      in_a_row = if @checker.is_intact(bytes, half) { 0 } else { in_a_row + 1 }
      if in_a_row == damage_records {
        return from + @checker.packing.start_of((2 * pair + half + 1 - damage_records) * size)
      }
    }
  }

  none
}

// Bytes that are whole pairs of records apart share their records. So one faulty record also rules
// out the later bytes whose records would include it, and in noise three bytes of four aren't
// tried.
fn Searcher.find_fit(edit self, from: Size, end: Size) -> Size? {
  (record_pair_bytes, last) = (@checker.record_pair_bytes(), end - fit_bytes(@checker))
  var skips = List.filled(record_pair_bytes, u8(0))
  for start in from..last + 1 by record_pair_bytes {
    @reach(start, start + record_pair_bytes + fit_bytes(@checker))

    // Cutting the bytes to just this length saves testing it at each offset.
    count = min(record_pair_bytes, last + 1 - start)
    bytes = @window.between(start, end)[..count - 1 + fit_bytes(@checker)]
    var clues = Clues()
    for offset, edit skip in skips[..count] {
      if skip > 0 {
        skip -= 1
      } else {
        record = faulty_record(@checker, bytes, offset, edit clues) else return start + offset
        skip = u8(record / 2)
      }
    }
  }

  none
}

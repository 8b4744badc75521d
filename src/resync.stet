// Finds where a file's records begin again after a slip.
import ./format { Format }
import ./input { Input, Window }
import ./job
import ./packing { Packing }
import ./soundness { Checker }

// This many doubtful records in a row start a search.
const damage_records = 4

// A *fit* is a byte that begins this many whole records with no doubts.
const fit_records = 8

// The restarts, given and found, and the fits wherever the search gave up.
pub data Found { restarts: List<Size> = [], unclear: List<List<Size>> = [] }

// Searches each of the parts that the given restarts make.
pub fn search(
  input: Input,
  format: Format,
  packing: Packing,
  given: [Size],
  read_bytes: Size = job.piece_bytes,
) -> Found {
  var searcher = Searcher { input, checker: Checker(packing, format), read_bytes }
  var found = Found {}, start: Size = 0
  for restart in given {
    searcher.search_part(start, restart, edit found)
    found.restarts.push(restart)
    start = restart
  }

  searcher.search_part(start, input.size(), edit found)
  found
}

type Verdict =
  | local(Size)    // This fit is still in step.
  | slipped(Size)  // Reading restarts at this fit.
  | unclear

// A record of `nine` may end in the middle of a byte, so this goes by the size of a pair.
fn are_in_step(a: Size, b: Size, pair_bytes: Size) -> Bool { 2 * (a - b) % pair_bytes == 0 }

fn judge(fits: [Size], latest_restart: Size, pair_bytes: Size) -> Verdict {
  if fits.first_where(fit => are_in_step(fit, latest_restart, pair_bytes)) is some(fit) {
    return :local(fit)
  }

  if fits.all(fit => are_in_step(fit, fits[0], pair_bytes)) { :slipped(fits[0]) } else { :unclear }
}

type Searcher { input: read Input, checker: Checker, read_bytes: Size, window: Window = Window() }

fn Searcher.pair_bytes(self) -> Size { @checker.format.pair_bytes(@checker.packing) }
fn Searcher.fit_bytes(self) -> Size { fit_records / 2 * @pair_bytes() }

// Reads ahead by at least as much as is asked for, since a search moves a byte at a time.
inline fn Searcher.reach(edit self, from: Size, to: Size) {
  if from < @window.start or to > @window.end() {
    @window.load(@input, from, to + max(@read_bytes, to - from))
  }
}

fn Searcher.search_part(edit self, start: Size, end: Size, edit found: Found) {
  var latest_restart = start, from = start
  while @find_damage(from, end) is some(damage) {
    first = @find_fit(damage + 1, end) else return
    fits = @fits_near(first, end)
    match judge(fits, latest_restart, @pair_bytes()) {
      :local(fit) => from = fit
      :slipped(fit) => {
        found.restarts.push(fit)
        (latest_restart, from) = (fit, fit)
      }
      :unclear => {
        found.unclear.push(fits)
        return
      }
    }
  }
}

// Reads records from `from`, and returns the byte where enough in a row first have doubts. It
// leaves out the last record or two, since no fit could follow damage that reaches those.
fn Searcher.find_damage(edit self, from: Size, end: Size) -> Size? {
  (pair_bytes, size) = (@pair_bytes(), @checker.format.layout.record_words())
  var in_a_row = 0
  for pair in 0..(end - from) / pair_bytes {
    at = from + pair * pair_bytes
    @reach(at, at + pair_bytes)
    bytes = @window.between(at, end)
    for half in 0..2 {
      in_a_row = if @checker.is_sound(bytes, half) { 0 } else { in_a_row + 1 }
      if in_a_row == damage_records {
        return from + @checker.packing.start_of((2 * pair + half + 1 - damage_records) * size)
      }
    }
  }

  none
}

// Returns the last of the records that keep a byte from being a fit, or none if it is one.
fn Searcher.last_doubtful(edit self, at: Size) -> Size? {
  end = at + @fit_bytes()
  @reach(at, end)
  bytes = @window.between(at, end)
  for record in reverse 0..fit_records {
    if not @checker.is_sound(bytes, record) { return record }
  }

  none
}

// Bytes that are whole pairs apart share their records. So one doubtful record also rules out the
// later bytes whose records would include it, and in noise three bytes of four aren't tried.
fn Searcher.find_fit(edit self, from: Size, end: Size) -> Size? {
  (pair_bytes, last) = (@pair_bytes(), end - @fit_bytes())
  var skips = List.filled(pair_bytes, u8(0))
  for start in from..last + 1 by pair_bytes {
    for offset, edit skip in skips[..min(pair_bytes, last + 1 - start)] {
      if skip > 0 {
        skip -= 1
      } else {
        record = @last_doubtful(start + offset) else return start + offset
        skip = u8(record / 2)
      }
    }
  }

  none
}

// Returns the fits from `first` on that are less than two records after it.
fn Searcher.fits_near(edit self, first: Size, end: Size) -> List<Size> {
  var fits = List<Size>()
  for at in first..min(first + @pair_bytes(), end - @fit_bytes() + 1) {
    if @last_doubtful(at) is none { fits.push(at) }
  }

  fits
}

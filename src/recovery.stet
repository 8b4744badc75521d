// Turns a whole file into rows and a report.
part proofs/recovery

import ./brief
import ./format { Format }
import ./glyphs { Glyphs, mark_leading_quote }
import ./input { Input, Unreadable, Window }
import ./job { Job, Page }
import ./layout
import ./meaning
import ./packing { Packing }
import ./parts { PartPieces, Piece }
import ./plan { PackingPlan }
import ./quick
import ./record { Record }
import ./report { Report, Stretches }
import ./source { Source }
import ./tile { Tile }

pub type Recovery {
  pub readonly packing: Packing,
  format: read Format,
  glyphs: Glyphs,
  heading: Text,  // the start of the report
  limit: brief.Limit?,
  unclear: List<List<Size>>,
  pub readonly pieces: PartPieces,
}
  claim @glyphs.chars == @format.charset.chars

  // A piece is a whole number of pairs of records, so that the next starts on a byte.
  claim @pieces.piece_size % max(@packing.word_pair_bytes * @format.layout.record_words(), 1) == 0

pub fn Recovery.new(
  plan: PackingPlan,
  format: Format,
  heading: Str,
  piece_bytes: Size = job.piece_bytes,
  limit: brief.Limit? = none,
) -> Recovery {
  claim result.packing == plan.parts.packing

  parts = plan.parts
  piece_size = piece_bytes.round_up(format.record_pair_bytes(parts.packing))
  Recovery {
    packing: parts.packing,
    format,
    glyphs: Glyphs(format.charset),
    heading,
    limit,
    unclear: plan.unclear.map(place => place.fits(format, parts.packing)),
    pieces: PartPieces(parts, piece_size),
  }
}

pub type Work { tile: Tile, rows: quick.Rows, words: List<u64>, stretches: Stretches = Stretches() }

pub Recovery is Job {
  Work = Work
  Tally = Report

  fn piece_count(self) -> Size { @pieces.count() }

  fn new_work(self) -> Work {
    size = @format.layout.record_words()
    Work { tile: Tile(size), rows: quick.Rows(@format.layout), words: List.filled(size, 0) }
  }

  fn new_tally(self) -> Report { Report(@format.layout.record_words(), @limit) }

  fn load(self, input: Input, index: Size, edit window: Window) {
    piece = @pieces.piece(index)
    window.load(input, piece.start(), piece.end())
  }

  fn prepare(self, index: Size, window: Window, edit work: Work, edit page: Page) {
    page.rows.clear()
    page.report.clear()
    page.records = proof_only([])
    if index == 0 {
      names = layout.position_columns + @format.layout.fields.map(field => field.name)
      for at, name in names {
        start = page.rows.size
        page.rows.extend(name)
        mark_leading_quote(edit page.rows, start)
        page.rows.push(if at + 1 == names.size { '\n' } else { '\t' })
      }

      page.report.extend(@heading)
    }

    page.heading_size = page.report.size
    @write_records(@source(@pieces.piece(index), window), edit work, edit page)
  }

  fn join(self, index: Size, window: Window, edit work: Work, edit page: Page, edit tally: Report) {
    piece = @pieces.piece(index)
    tally.add(edit work.stretches, edit page.report)
    if index + 1 == @pieces.count() {
      tally.finish(@source(piece, window), @unclear, edit page.report)
    } else if piece.ends_part() {
      tally.end_part(@source(piece, window), edit page.report)
    }
  }
}

fn Recovery.source(self, piece: Piece, window: Window) -> Source {
  Source.of_piece(@packing, piece.pieces, piece.index, window, piece.origin)
}

// Counts a part's records up to the end of this piece, including a cut one.
spec fn records_in(source: Source, record_words: Int) -> Int {
  if record_words <= 0 { 0 } else { (source.word_count() + record_words - 1) / record_words }
}

spec fn first_record_in(source: Source, record_words: Int) -> Int {
  if record_words <= 0 { 0 } else { source.first_word() / record_words }
}

// No record falls between two pieces, or in both.
pub proof fn a_piece_starts_with_the_next_record(
  piece: Source,
  next: Source,
  record_words: layout.RecordWords,
) {
  require next.packing == piece.packing, next.start == piece.start + piece.bytes.size
  require next.start % (next.packing.word_pair_bytes * record_words) == 0

  claim first_record_in(next, record_words) == records_in(piece, record_words)

  pairs = next.start / (next.packing.word_pair_bytes * record_words)
  prove next.first_word() == 2 * pairs * record_words
  prove piece.word_count() == next.first_word()
}

fn Recovery.write_records(self, source: Source, edit work: Work, edit page: Page) {
  require work.tile.record_words == @format.layout.record_words(),
    work.words.size == work.tile.record_words
  require source.first_word() / work.words.size % 2 == 0

  // Each of the piece's records gets a row, once and in order.
  spec words = @format.layout.record_words()
  spec earlier = source.origin.record
  claim page.records
    == old page.records
      + range_list(earlier + first_record_in(source, words), earlier + records_in(source, words))

  size = @format.layout.record_words()
  (start, end) = (source.first_word() / size, source.word_count().ceil_div(size))
  prove start == first_record_in(source, words) and end == records_in(source, words)
  var first: Int = start
  while first < end {
    invariant start <= first
      and first % 2 == 0
      and work.tile.record_words == size
      and work.words.size == size
    invariant page.records
      == old page.records + range_list(earlier + start, earlier + min(first, end))

    capacity = work.tile.capacity()
    @write_tile(source, first, min(end - first, capacity), edit work, edit page)
    first += capacity
  }
}

fn Recovery.write_tile(
  self,
  source: Source,
  first: Size,
  count: Size,
  edit work: Work,
  edit page: Page,
) {
  spec words = @format.layout.record_words()
  spec number = source.origin.record + first
  proved require work.tile.record_words == words, work.words.size == words, first % 2 == 0
  proved require 0 < count <= work.tile.capacity(),
    (first + count - 1) * words < source.word_count()

  claim work.tile.record_words == words and work.words.size == words
  claim page.records == old page.records + range_list(number, number + count)

  size = @format.layout.record_words()
  bytes = source.bytes_of(first * size, source.word_count() + size - first * size)
  work.tile.fill(source.packing, bytes)
  proof a_tile_has_its_records(source, first, count, bytes, work.tile)

  work.rows.fill(@glyphs, @format, source, work.tile, first)
  whole = min(source.whole_words / size - first, count)
  var offset = work.rows.write(0, whole, edit page)
  while offset < count {
    invariant page.records == old page.records + range_list(number, number + offset)

    work.tile.copy_record(offset, edit work.words)
    record = Record { source, index: first + offset, words: work.words }
    findings_at = page.report.size
    doubts = record.write(@format, @glyphs, edit page)
    if doubts > 0 { work.stretches.add(record, doubts, findings_at) }
    offset = work.rows.write(offset + 1, whole, edit page)
  }
}

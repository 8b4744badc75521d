// Turns a whole file into rows and a report.
import ./format { Format }
import ./glyphs { Glyphs }
import ./input { Input, Unreadable, Window }
import ./job { Job, Page }
import ./layout
import ./packing { Packing }
import ./pieces { Pieces }
import ./quick
import ./record { Record }
import ./report { Report, Stretches }
import ./source { Source }
import ./tile { Tile }

pub type Recovery {
  packing: Packing,
  format: read Format,
  glyphs: Glyphs,
  heading: Text,  // the start of the report
  pub readonly pieces: Pieces,
}
  claim @glyphs.chars == @format.charset.chars

  // A piece is a whole number of pairs of records, so that the next starts on a byte.
  claim @pieces.piece_size % max(@packing.pair_bytes * @format.layout.record_words(), 1) == 0

pub fn Recovery.new(
  packing: Packing,
  format: Format,
  heading: Str,
  file_size: Size,
  piece_bytes: Size = job.piece_bytes,
) -> Recovery {
  piece_size = piece_bytes.round_up(format.pair_bytes(packing))
  Recovery {
    packing,
    format,
    glyphs: Glyphs(format.charset),
    heading,
    pieces: Pieces { file_size, piece_size },
  }
}

pub type Work { tile: Tile, rows: quick.Rows, words: List<u64>, stretches: Stretches = Stretches() }

pub Recovery is Job {
  Work = Work
  Tally = Report

  fn piece_count(self) -> Size { @pieces.count() }

  fn new_work(self) -> Work {
    size = @format.layout.record_words()
    Work { tile: Tile(size), rows: quick.Rows(@format.layout), words: List.filled(size, 0) }
  }

  fn new_tally(self) -> Report { Report(@format.layout.record_words()) }

  fn load(self, input: Input, index: Size, edit window: Window) {
    window.load(input, @pieces.start_of(index), @pieces.start_of(index + 1))
  }

  fn prepare(self, index: Size, window: Window, edit work: Work, edit page: Page) {
    page.rows.clear()
    page.report.clear()
    if index == 0 {
      names = layout.position_columns + @format.layout.fields.map(field => field.name)
      page.rows.extend("{names.join("\t")}\n")
      page.report.extend(@heading)
    }

    page.heading_size = page.report.size
    @write_records(@source(index, window), edit work, edit page)
  }

  fn join(self, index: Size, window: Window, edit work: Work, edit page: Page, edit tally: Report) {
    source = @source(index, window)
    tally.add(source, edit work.stretches, edit page.report)
    if @pieces.is_last(index) { tally.finish(source, edit page.report) }
  }
}

fn Recovery.source(self, index: Size, window: Window) -> Source {
  Source.of_piece(@packing, @pieces, index, window)
}

fn Recovery.write_records(self, source: Source, edit work: Work, edit page: Page) {
  size = @format.layout.record_words()
  end = source.word_count().ceil_div(size)
  for first in source.first_word() / size..end by work.tile.capacity() {
    work.tile.fill(@packing, source.bytes_of(first * size, (end - first) * size))
    work.rows.fill(@glyphs, @format, @packing, work.tile, first)
    count = min(end - first, work.tile.capacity())
    whole = min(source.whole_words / size - first, count)
    var offset = work.rows.write(0, whole, edit page.rows)
    while offset < count {
      work.tile.copy_record(offset, edit work.words)
      record = Record { source, index: first + offset, words: work.words }
      findings_at = page.report.size
      doubts = record.write(@format, @glyphs, edit page)
      if doubts > 0 { work.stretches.add(record.index, doubts, findings_at) }
      offset = work.rows.write(offset + 1, whole, edit page.rows)
    }
  }
}

// Turns a whole file into rows and a report, a block on each core.
import parallel
import ./block { Format }
import ./layout
import ./quick
import ./record { Record }
import ./report { DoubtfulRecord, Report }
import ./source { Source }
import ./tile { Tile }

// About this many words' output is in memory at once. A word's doubts can take hundreds of bytes.
const batch_words = 1 << 18

// One block's output.
type Page { rows: List<u8> = [], doubtful: List<DoubtfulRecord> = [] }

// Passes on the rows and the report in pieces, and returns the number of doubtful records.
pub fn recover<E>(
  source: Source,
  format: Format,
  add_rows: fn([u8]) fails E,
  add_report: fn([u8]) fails E,
) -> Int {
  names = layout.position_columns + format.layout.fields.map(field => field.name)
  add_rows("{names.join("\t")}\n")

  var report = Report(source, format.layout.record_words())
  plan = quick.Plan(format.charset)
  blocks = format.block_count(source)
  batch_blocks = batch_words.ceil_div(format.block_words())
  for first in 0..blocks by batch_blocks {
    pages = parallel.filled_by(min(batch_blocks, blocks - first), offset => {
      write_page(source, format, plan, first + offset)
    })

    for page in pages {
      add_rows(page.rows)
      for record in page.doubtful { report.add(record) }
      add_report(report.take_text())
    }
  }

  report.finish(format.record_count(source))
  add_report(report.take_text())
  report.doubtful_records
}

fn write_page(source: Source, format: Format, plan: quick.Plan, block: Int) -> Page {
  record_words = format.layout.record_words()
  start = block * format.block_words() / record_words
  end = min(start + format.block_words() / record_words, format.record_count(source))
  whole_records = source.whole_words / record_words
  var page = Page {}, tile = Tile(record_words), rows = quick.Rows(format.layout)
  var words = List.filled(record_words, u64(0))
  for tile_start in start..end by tile.capacity() {
    tile.fill(
      source.packing,
      source.bytes_of(tile_start * record_words, (end - tile_start) * record_words),
    )
    rows.fill(plan, format, source.packing, tile, tile_start)
    count = min(end - tile_start, tile.capacity())
    whole = min(whole_records - tile_start, count)
    var offset = rows.write(0, whole, edit page.rows)
    while offset < count {
      tile.copy_record(offset, edit words)
      page.add(Record { source, index: tile_start + offset, words }, format)
      offset = rows.write(offset + 1, whole, edit page.rows)
    }
  }

  page
}

fn Page.add(edit self, record: Record, format: Format) {
  reading = record.read(format)
  @start_row(record, reading.doubts)
  @rows.extend(reading.cells)
  @rows.push('\n')
  if reading.doubts == 0 { return }

  @doubtful.push(DoubtfulRecord {
    index: record.index,
    doubts: reading.doubts,
    findings: reading.findings,
  })
}

inline fn Page.start_row(edit self, record: Record, doubts: Int) {
  @rows.extend_number(record.index, 10)
  @rows.push('\t')
  @rows.extend_number(record.source.packing.start_of(record.first_word()), 10)
  @rows.push('\t')
  @rows.extend_number(doubts, 10)
}

// The report, which groups the doubts about adjacent records into stretches.
import ./source { Source }

// Adjacent doubtful records, from `first` to `last` inclusive.
type Stretch { first: Int, last: Int, doubts: Int }

// `findings` has a line for each doubt.
pub data DoubtfulRecord { index: Int, doubts: Int, findings: Text }

pub type Report {
  record_words: Int,

  // The latest stretch, which the next record may still join.
  open: Stretch? = none,
  stretches: Int = 0,
  pub readonly doubtful_records: Int = 0,

  // What has been written since `take_text` was last called.
  text: Text = "",
}

pub fn Report.new(record_words: Int) -> Report { Report { record_words } }

// Records have to come in order.
pub fn Report.add(edit self, source: Source, record: DoubtfulRecord) {
  if edit @open is some(open) and open.last + 1 == record.index {
    open.last = record.index
    open.doubts += record.doubts
  } else {
    @close_stretch(source)
    @open = Stretch { first: record.index, last: record.index, doubts: record.doubts }
    @stretches += 1
    @text.add("stretch {@stretches} begins at record {record.index}\n")
  }

  @text.add(record.findings)
  @doubtful_records += 1
}

fn Report.close_stretch(edit self, source: Source) {
  Stretch { first, last, doubts } = @open.take() else return
  start = source.byte_of(first * @record_words)
  end = source.end_of((last + 1) * @record_words)
  @text.add("stretch {@stretches} has {doubts.with_noun("doubt", "doubts")} ")
  @text.add("in records {first} to {last}, bytes {start} to {end - 1}\n")
}

pub fn Report.finish(edit self, source: Source) {
  records = source.word_count().ceil_div(@record_words)
  @close_stretch(source)
  if source.ending is :padding { @text.add("{source.describe_padding()}\n") }
  @text.add(
    "{records.with_noun("record", "records")}, {@doubtful_records.with_commas()} doubtful, "
  )
  @text.add("in {@stretches.with_noun("stretch", "stretches")}\n")
}

pub fn Report.take_text(edit self) -> Text { replace(edit @text, "") }

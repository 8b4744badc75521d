// The report, which groups the doubts about adjacent records into stretches.
import ./brief
import ./record { Record }
import ./source { Source }

// Adjacent doubtful records, from `first` to `last` inclusive, whose bytes are `start..end`.
// `findings_at` is where their lines begin, in the page that has the first of them.
type Stretch {
  first: Int,
  last: Int,
  start: Int,
  end: Int,
  doubts: Int,
  unlisted: Int = 0,  // how many of the doubts were left out
  findings_at: Size,
}

// A piece's stretches. They can only be numbered once those of the earlier pieces have been.
pub type Stretches {
  found: List<Stretch> = [],

  // The lines that go between the findings, and for each batch of them, its place and its size.
  lines: List<u8> = [],
  insertions: List<(Size, Size)> = [],
}

pub fn Stretches.new() -> Stretches { Stretches {} }

// Records have to come in order.
pub fn Stretches.add(edit self, record: Record, doubts: Int, findings_at: Size) {
  (number, start, end) = (record.number(), record.start(), record.end())
  stretch = Stretch { first: number, last: number, start, end, doubts, findings_at }
  if @found.is_empty() or not @found[@found.size - 1].absorb(stretch) { @found.push(stretch) }
}

fn Stretch.is_followed_by(self, next: Stretch) -> Bool { @last + 1 == next.first }

// Does nothing, and returns false, unless `next` comes straight after this stretch.
fn Stretch.absorb(edit self, next: Stretch) -> Bool {
  if not @is_followed_by(next) { return false }

  @last = next.last
  @end = next.end
  @doubts += next.doubts
  @unlisted += next.unlisted
  true
}

// Goes from the end, so that each finding is moved at most once.
fn Stretches.insert_lines(edit self, edit page: List<u8>) {
  var end = page.size
  page.grow_by(@lines.size, 0)
  while @insertions.pop() is some((at, size)) {
    page.copy_items(at, at + @lines.size, end - at)
    rest = @lines.size - size
    page[at + rest..][..size].copy_from(@lines[rest..])
    @lines.truncate(rest)
    end = at
  }
}

pub type Report {
  record_words: Int,
  limit: brief.Limit?,  // With none, every doubt is listed.

  // The latest stretch, which the next piece may still add to.
  open: Stretch? = none,
  stretches: Int = 0,
  pub readonly doubtful_records: Int = 0,
}

pub fn Report.new(record_words: Int, limit: brief.Limit?) -> Report {
  Report { record_words, limit }
}

// Takes a piece's stretches, and puts the lines that begin and end them among its findings.
pub fn Report.add(edit self, edit piece: Stretches, edit page: List<u8>) {
  if @limit is some(limit) { @shorten(limit, edit piece.found, edit page) }
  for stretch in piece.found {
    @doubtful_records += stretch.last - stretch.first + 1
    if edit @open is some(open) and open.absorb(stretch) { continue }

    size = piece.lines.size
    @close_stretch(edit piece.lines)
    @open = stretch
    @stretches += 1
    piece.lines.extend("stretch {@stretches} begins at record {stretch.first}\n")
    piece.insertions.push((stretch.findings_at, piece.lines.size - size))
  }

  piece.found.clear()
  piece.insert_lines(edit page)
}

// Takes the unlisted doubts out of a piece's page, and counts them in their stretches.
fn Report.shorten(self, limit: brief.Limit, edit found: [Stretch], edit page: List<u8>) {
  start = found.first()?.findings_at else return
  var listed = List<u8>()
  for at in 0..found.size {
    end = found.get(at + 1)?.findings_at else page.size
    edit stretch = found[at]
    findings = page[stretch.findings_at..end]
    earlier = if @open is some(open) and open.is_followed_by(stretch) { open.doubts } else { 0 }
    stretch.findings_at = start + listed.size
    stretch.unlisted = brief.shorten(findings, limit - earlier, edit listed)
  }

  page.truncate(start)
  page.extend(listed)
}

fn Report.close_stretch(edit self, edit out: List<u8>) {
  Stretch { first, last, start, end, doubts, unlisted, .. } = @open.take() else return
  if unlisted > 0 {
    out.extend("  {unlisted.with_noun("more doubt", "more doubts")} not listed\n")
  }

  out.extend("stretch {@stretches} has {doubts.with_noun("doubt", "doubts")} ")
  out.extend("in records {first} to {last}, bytes {start} to {end - 1}\n")
}

fn Report.records_through(self, source: Source) -> Int {
  source.origin.record + source.word_count().ceil_div(@record_words)
}

// Call this for a piece that a restart follows. That's a doubt, so it may continue a stretch.
pub fn Report.end_part(edit self, source: Source, edit out: List<u8>) {
  if @open is some(open) and open.last + 1 < @records_through(source) { @close_stretch(edit out) }
  if source.ending is :padding { out.extend("{source.describe_padding()}\n") }
}

pub fn Report.finish(edit self, source: Source, unclear: [List<Size>], edit out: List<u8>) {
  records = @records_through(source)
  @close_stretch(edit out)
  if source.ending is :padding { out.extend("{source.describe_padding()}\n") }
  for fits in unclear {
    out.extend("no clear restart: the records could begin at bytes ")
    out.extend("{fits.map(fit => "{fit}").join(", ")}\n")
  }

  out.extend(
    "{records.with_noun("record", "records")}, {@doubtful_records.with_commas()} doubtful, "
  )
  out.extend("in {@stretches.with_noun("stretch", "stretches")}\n")
}

// Runs a job on these bytes, and returns its rows, its report and its final tally.
pub fn written<J: Job>(work: J, bytes: [u8]) -> (Text, Text, J.Tally) {
  var rows = List<u8>(), report = List<u8>()
  tally = run(work, :held(copy bytes), page => {
    rows.extend(page.rows)
    report.extend(page.report)
  })

  (rows.utf8_lossy(), report.utf8_lossy(), tally)
}

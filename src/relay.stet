// Runs a job on every core. Each core reads a piece, works on it and writes it to its place in the
// drafts, so that the bytes never leave that core's cache. They only take turns at `Job.join`.
import cores
import io
import tasks
import ./draft { Draft }
import ./input { Input }
import ./job { Desk, Job }

// A turn usually comes within microseconds, which is sooner than a sleeping core could be woken.
const tries_before_sleeping = 1000

// What each piece hands to the next.
pub data Baton<T> { tally: T, rows_size: Size = 0, report_size: Size = 0 }

port Turns<T: Owned> {
  start_piece() -> Size
  joined_count() readonly -> Size
  take_baton() -> Baton<T>
  pass_baton(take baton: Baton<T>)
}

locked type Track<T: Owned> {
  baton: Baton<T>?,
  passed: tasks.Notify,
  started: Size = 0,
  joined: Size = 0,
}

Track<T: Owned> is Turns<T> {
  fn start_piece(edit self) -> Size {
    @started += 1
    @started - 1
  }

  fn joined_count(self) -> Size { @joined }

  fn take_baton(edit self) -> Baton<T> { @baton.take() else panic("only one piece has its turn") }

  fn pass_baton(edit self, take baton: Baton<T>) {
    @baton = baton
    @joined += 1
    @passed.wake_all()
  }
}

// With no draft for it, the report goes to standard error.
pub fn run<J: Job>(job: J, input: Input, rows: Draft, report: read Draft?) -> Baton<J.Tally> {
  workers = min(cores.count(), job.piece_count())
  passed = tasks.Notify.new()
  with Turns<J.Tally> = Track { baton: Baton { tally: job.new_tally() }, passed } {
    cores.each(workers, _ => work(job, input, rows, report, passed))
    Turns<J.Tally>.take_baton()
  }
}

fn work<J: Job>(job: J, input: Input, rows: Draft, report: read Draft?, passed: tasks.Notify) {
  var desk = Desk { work: job.new_work() }
  loop {
    index = Turns<J.Tally>.start_piece()
    if index >= job.piece_count() { return }

    job.load(input, index, edit desk.window)
    job.prepare(index, desk.window, edit desk.work, edit desk.page)

    // The wait is canceled only if another core has failed, and the whole run then fails.
    if not wait_until(passed, () => Turns<J.Tally>.joined_count() == index) { return }

    var baton = Turns<J.Tally>.take_baton()
    job.join(index, desk.window, edit desk.work, edit desk.page, edit baton.tally)
    if report is none { write_stderr(desk.page.report) }
    (rows_at, report_at) = (baton.rows_size, baton.report_size)
    rows.reserve(rows_at, desk.page.rows.size)
    if report is some(draft) { draft.reserve(report_at, desk.page.report.size) }
    baton.rows_size += desk.page.rows.size
    baton.report_size += desk.page.report.size
    Turns<J.Tally>.pass_baton(baton)

    rows.write_at(rows_at, desk.page.rows)
    if report is some(draft) { draft.write_at(report_at, desk.page.report) }
  }
}

inline fn wait_until(passed: tasks.Notify, is_ready: nonblocking fn() -> Bool) -> Bool {
  for _ in 0..tries_before_sleeping {
    if is_ready() { return true }
  }

  passed.wait_until(() => is_ready())
}

pub fn write_stderr(bytes: [u8]) {
  if bytes.is_empty() { return }
  if Stderr.write(bytes) is :failed(reason) { fail io.Error { path: "standard error", reason } }
}

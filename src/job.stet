// A command's work is cut into pieces that fit in a core's cache. Most of it is done for each piece
// by itself, and a little has to be done in order.
import cores
import ./input { Input, Unreadable, Window }

// A piece has about this much of the input. Smaller ones take longer to write to a file.
pub const piece_bytes = 1 << 18

// One piece's output. If both parts go to one screen, the report's heading comes before the rows.
pub data Page {
  rows: List<u8> = [],
  report: List<u8> = [],
  heading_size: Size = 0,

  // Whatever writes a record's row notes its number here.
  records: ProofOnly<List<Int>> = proof_only([]),
}

pub trait Job {
  // Scratch space, which is used again for later pieces.
  type Work: Owned

  // What each piece has to know about those before it.
  type Tally: Owned + Copy

  // Even an empty input has one piece.
  piece_count(self) -> Size
  new_work(self) -> Self.Work
  new_tally(self) -> Self.Tally

  load(self, input: Input, index: Size, edit window: Window) fails Unreadable

  // `page` still has an earlier piece's output.
  pure prepare(self, index: Size, window: Window, edit work: Self.Work, edit page: Page)

  // Finishes the page. Pieces take this step one at a time, in order.
  join(
    self,
    index: Size,
    window: Window,
    edit work: Self.Work,
    edit page: Page,
    edit tally: Self.Tally,
  )
}

// What a core needs to work on a piece.
pub data Desk<W> { work: W, window: Window = Window(), page: Page = Page {} }

// Passes each page to `add` in order, and returns the final tally.
pub fn run<J: Job, E>(job: J, input: Input, add: fn(Page) fails E | Unreadable) -> J.Tally {
  count = job.piece_count()
  var desks = List.filled_by(min(cores.count(), count), _ => Desk { work: job.new_work() })
  var tally = job.new_tally()
  for first in 0..count by desks.size {
    edit batch = desks[..min(desks.size, count - first)]
    for at, edit desk in batch { job.load(input, first + at, edit desk.window) }
    batch.parallel_each((at, edit desk) => {
      job.prepare(first + at, desk.window, edit desk.work, edit desk.page)
    })

    for at, edit desk in batch {
      job.join(first + at, desk.window, edit desk.work, edit desk.page, edit tally)
      add(desk.page)
    }
  }

  tally
}

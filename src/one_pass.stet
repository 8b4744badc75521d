// Scores a large file and recovers it in a single pass, under the packing that a sample suggests.
// The sample decides nothing: the drafts are saved only if that packing is chosen for the whole
// file, whose scores are the ones in the report.
import ./brief
import ./detection { Detection }
import ./draft
import ./evidence { Scorer, Scores }
import ./format { Format }
import ./input { Input, Window }
import ./job { Job, Page }
import ./output { Heading, Outputs }
import ./plan { Plan }
import ./ranking { rank }
import ./recovery { Recovery }
import ./report { Report }
import ./summary
import ./tile { Tile }

pub type Attempt =
  | saved(Report)
  | misled(Detection)  // Nothing was saved, and this is what the whole file says.
  | not_tried

type Misled { found: Detection }

pub fn attempt(
  input: Input,
  format: Format,
  plan: Plan,
  outputs: Outputs,
  forecast: Scores,
  limit: brief.Limit?,
) -> Attempt {
  // Nothing is saved unless the pass's own scores choose the packing that it was written in.
  claim before draft.Draft.publish(_, _, _) {
    last detection.choose returned found
      and found.decision is :chosen(chosen)
      and last Recovery.new returned made
      and made.packing == chosen
  }

  claim if succeeds and result is :misled(whole) {
    last detection.choose returned decided and identical(decided, whole)
  }

  // The scores come first in the report, so it has to be a file, whose start can be written again.
  (some(packing), some(_)) = (rank(forecast).leader, outputs.report) else return :not_tried

  expected = summary.of_scores(forecast, :chosen(packing))
  work = Both {
    recovery: Recovery(plan.under(packing), format, expected, limit: limit),
    scorer: Scorer(format, plan),
  }

  saved = outputs.save(work, input, tally => {
    found = detection.choose(input, format, plan, rank(tally.scores))
    if found.decision != :chosen(packing) { fail Misled { found } }
    Heading { old_size: expected.size, text: summary.of_detection(found) }
  }) catch Misled { found } {
    return :misled(found)
  }

  if saved is some(tally) { :saved(tally.report) } else { :not_tried }
}

type Both { recovery: Recovery, scorer: Scorer }
type BothWork { recovery: recovery.Work, tile: Tile, scores: Scores = [] }
type BothTally { report: Report, scores: Scores }

Both is Job {
  Work = BothWork
  Tally = BothTally

  fn piece_count(self) -> Size { @recovery.piece_count() }

  fn new_work(self) -> BothWork {
    BothWork { recovery: @recovery.new_work(), tile: @scorer.new_tile() }
  }

  fn new_tally(self) -> BothTally {
    BothTally { report: @recovery.new_tally(), scores: evidence.no_scores() }
  }

  fn load(self, input: Input, index: Size, edit window: Window) {
    piece = @recovery.pieces.piece(index)
    @scorer.load(input, piece.start(), piece.end(), edit window)
  }

  fn prepare(self, index: Size, window: Window, edit work: BothWork, edit page: Page) {
    piece = @recovery.pieces.piece(index)
    work.scores = @scorer.score(window, piece.start(), piece.end(), edit work.tile)
    @recovery.prepare(index, window, edit work.recovery, edit page)
  }

  fn join(
    self,
    index: Size,
    window: Window,
    edit work: BothWork,
    edit page: Page,
    edit tally: BothTally,
  ) {
    evidence.add_scores(edit tally.scores, work.scores)
    @recovery.join(index, window, edit work.recovery, edit page, edit tally.report)
  }
}

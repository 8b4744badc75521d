import server/scenarios { CommandResult, read_file, run_command, write_file }
import ./input
import ./job
import ./packing { Packing }
import ./plain
import ./plan { plan_of }
import ./ranking { favoring }
import ./samples { Recipe, Sample }

// Its arguments are a forecast's leader, and the points that it gives the others. With none, it
// takes two passes.
fn recover() -> Str {
  (tape, format) = (input.open("tape"), Sample.staff.format())
  outputs = Outputs { rows: "rows", report: "report" }
  plan = plan_of(tape, format)
  found = detection.score_and_choose(tape, format, plan)
  [name, points] = Env.args() else {
    _ = outputs.write(Recovery(plan.under(:five), format, summary.of_detection(found)), tape)
    return "saved"
  }

  leader = Packing.from_name(name) else panic("the tests pass a packing")
  scores = favoring(leader, points.to_int() else panic("the tests pass a number"))
  match attempt(tape, format, plan, outputs, scores, none) {
    :saved(_) => "saved"
    :misled(whole) => if whole == found { "misled" } else { "misled, with the wrong scores" }
    :not_tried => "not tried"
  }
}

fn command() -> u8 {
  Console.print(recover() catch _ { return 3 })
  0
}

fn with_tape(bytes: [u8], scene: fn()) {
  scenarios.run(command, autostart: false, files: [("tape", bytes)], scene)
}

fn cut_tape() -> List<u8> { Sample.staff.file(:five, 20) + [1] }

test "one pass saves what two do, even if the forecast's scores are wider" with scenarios {
  points = each("0", "-1000000000000")
  with_tape(cut_tape(), () => {
    expect run_command("") == CommandResult { stdout: "saved\n" }
    expected = (read_file("rows"), read_file("report"))
    expect run_command("five {points}") == CommandResult { stdout: "saved\n" }
    expect (read_file("rows"), read_file("report")) == expected
  })
}

test "nothing is saved if the whole file has another packing, or no clear one" with scenarios {
  with_tape(if each(true, false) { cut_tape() } else { List.filled(900, 0) }, () => {
    write_file("rows", "old")
    expect run_command("six 0") == CommandResult { stdout: "misled\n" }
    expect read_file("rows") == "old"
    expect read_file("report") is none
  })
}

test "one pass scores and recovers a damaged, cut file, wherever its pieces end" (
  recipe: Recipe,
  is_in_parts: Bool,
) {
  (format, bytes) = recipe.make()
  restarts = if is_in_parts { recipe.restarts(format, bytes.size) } else { [] }
  plan = plan_of(:held(copy bytes), format, restarts)
  work = Both {
    recovery: Recovery(plan.under(recipe.packing), format, "", recipe.piece_bytes),
    scorer: Scorer(format, plan),
  }

  (rows, findings, tally) = job.written(work, bytes)
  expect tally.scores == detection.score_and_choose(:held(copy bytes), format, plan).ranking.scores
  expect plain.Output { rows, report: findings, doubtful: tally.report.doubtful_records }
    == plain.recover_parts(recipe.packing, bytes, restarts, format)
}

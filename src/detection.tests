import random { Rng }
import server/scenarios { CommandResult, run_command, write_file }
import ./model
import ./plain
import ./plan { plan_of }
import ./ranking { favoring }
import ./restarts { Restarts }
import ./resync
import ./samples
import ./summary
import ./tool { check_undecided, with_tool }

pub fn detected(
  bytes: [u8],
  format: Format,
  piece_bytes: Size = job.piece_bytes,
  restarts: [Size] = [],
) -> Detection {
  input = Input.held(copy bytes)
  score_and_choose(input, format, plan_of(input, format, restarts), piece_bytes)
}

test "detect names the packing" with scenarios {
  packing = each(Packing.all)
  with_tool(() => {
    write_file("tape", samples.staff_file(packing))
    run = run_command("detect tape -t table -l layout")
    expect run.exit_code == 0
    expect run.stdout.ends_with("packing: {packing.label} (it clearly outscores the others)\n")
  })
}

test "detect and read exit with 4 if no packing is clear, and there are no records" with scenarios {
  (bytes, reason) = each(
    (List.filled(900, u8(0xff)), "none clearly outscores the others"),
    (List.filled(900, u8(0)), "the file has no text"),
    (List<u8>(), "the file has no text"),
  )

  with_tool(() => {
    write_file("tape", bytes)
    _ = check_undecided(reason)
  })
}

test "read detects the packing, and reports its scores" with scenarios {
  with_tool(() => {
    write_file("tape", samples.staff_file(:six))
    scores = run_command("detect tape -t table -l layout").stdout
    expect run_command("read tape -t table -l layout") == CommandResult {
      stdout: samples.staff_rows,
      stderr: "{scores}2 records, 0 doubtful, in 0 stretches\n",
    }
  })
}

const ledger_scores = """
  packing            score          text   unused bits       numbers        strays
  five-left            696           -72             0           768             0
  five-right           384             0             0           384             0
  five                   0             0          -384           384             6
  nine                -116          -100          -128           112             2
  six                 -928           -80          -880            32            15
  packing: undecided (the file has no text)

  """

// The accounts are 257, 260, 263 and so on, and every note is blank.
test "a ledger with no text isn't read until its packing is given" with scenarios {
  var listed = "", rows = "record\tbyte\tdoubts\taccount\tflags\tnote\n"
  for n in 0..12 {
    listed.add("{(257 + 3 * n).to_radix(8, 6)}000{n % 2}00\n000000000000\n")
    rows.add("{n}\t{10 * n}\t0\t{257 + 3 * n}\t000{n % 2}\t\n")
  }

  with_tool(() => {
    write_file("listing", listed)
    write_file("layout", "account unsigned 18\nflags octal 12\nnote text 6\n")
    expect run_command("repack listing -p five-right -o tape") == CommandResult {}
    expect check_undecided("the file has no text") == ledger_scores

    given = run_command("read tape -t table -l layout -p five-right")
    expect given.exit_code == 0 and given.stdout == rows
  })
}

// A word in `six`, with an account and an amount.
fn ledger_numbers(n: u8) -> List<u8> { [1, n, n, 1, 2 * n, 2 * n - 1] }

test "a file has no text if its layout has no text field" with scenarios {
  with_tool(() => {
    write_file("tape", List.filled_by(12, n => ledger_numbers(u8(n + 1))).join([]))
    write_file("layout", "account unsigned 18\namount signed 18\n")
    _ = check_undecided("the file has no text")
  })
}

test "spaces aren't text, whatever their code, but one last letter is" with scenarios {
  var bytes = List<u8>(), rows = "record\tbyte\tdoubts\taccount\tamount\tnote"
  for n in 0..8 {
    bytes.extend(ledger_numbers(u8(n + 1)) + List.filled(6, u8(5)))
    rows.add("\n{n}\t{12 * n}\t0\t{4161 + 65 * n}\t{4225 + 130 * n}\t")
  }

  with_tool(() => {
    write_file("table", "bits 6\n05 space\n06 ABCDEFGHIJKLMNOPQRSTUVWXYZ\n60 0123456789\n")
    write_file("layout", "account unsigned 18\namount signed 18\nnote text 6\n")
    write_file("tape", bytes)
    _ = check_undecided("the file has no text")

    write_file("tape", bytes[..95] + [0o35])
    run = run_command("read tape -t table -l layout")
    expect run.exit_code == 0 and run.stdout == "{rows}     X\n"
    expect run.stderr.contains("packing: six (it clearly outscores the others)\n")
  })
}

// Each is a station's five digits, and then its temperature.
const weather = """
  50494+17.9 55125-18.0 67013+4.3 39755+28.4 46930+9.2 28631+5.2 36941-13.0 12429+10.9 32834+29.4
  69804+29.1 78892+25.1 40651-15.1 09665+24.9 89651-3.5 73375-15.0 56907-4.2 83941+25.7 72420+3.9
  68334-7.0 71919+25.8 12225+16.0 52274+15.5 87576+11.3 80202+4.7 43664-7.8 42625+15.2 08255-10.4
  74384-8.9 18677+20.2 58716-15.4 41950+23.8 64131-14.5 72255-5.4 16359+7.4 70816-9.8 79060+7.4
  """

const weather_scores = """
  packing            score          text   unused bits       numbers        strays
  nine                 632           632             0             0             0
  five                 232           232             0             0             0
  five-left            232           232             0             0             0
  five-right        -4,276           332        -4,608             0            72
  six              -10,904          -152       -10,752             0           182
  packing: undecided (sound under nine, five, five-left)

  """

test "a file that's sound under a packing that lost isn't read until one is given" with scenarios {
  bits = weather.words()
    .list()
    .flat_map(entry => samples.sixbit(entry[..5], 12) + samples.sixbit(entry[5..], 6))
  with_tool(() => {
    write_file("tape", model.packed(:five, bits))
    write_file("layout", "s text 12\nd text 6\n")
    expect check_undecided("sound under nine, five, five-left") == weather_scores

    given = run_command("read tape -t table -l layout -p five")
    expect given.exit_code == 0 and given.stdout.contains("\n1\t15\t0\t55125\t-18.0\n")
  })
}

// Short codes, signs and prices. Their symbols score badly, so a wrong packing can do better. A
// name fills its word, and so tells `five` from `five-left`.
type Style = blank | station | degrees | price | side | rule | formula | name

fn Style.text(self, edit rng: Rng) -> Text {
  match self {
    :blank => ""
    :station => rng.below(100_000).zero_pad(5)
    :degrees => "{["+", "-"][rng.below(2)]}{rng.below(30)}.{rng.below(10)}"
    :price => "${rng.below(10)}.{rng.below(100).zero_pad(2)}"
    :side => ["DR", "CR"][rng.below(2)]
    :rule => "-".repeat(rng.below(7))
    :formula => if rng.below(40) == 0 { "(*)=/+" } else { "X" }
    :name => ["MILLER", "NGUYEN", "GARCIA", "WILSON"][rng.below(4)]
  }
}

// Each word of a record has a style of its own.
fn coded_file(packing: Packing, edit rng: Rng) -> (Format, List<u8>) {
  styles = List.filled_by(1 + rng.below(4), _ => Style.all[rng.below(Style.all.size)])
  var bits = List<Bool>()
  for _ in 0..=rng.below(80) {
    for style in styles { bits.extend(samples.sixbit(style.text(edit rng), 6)) }
  }

  (samples.format_of(samples.sixbit_table, "a text {6 * styles.size}"), model.packed(packing, bits))
}

test "if a file is sound under a packing, no other is chosen" {
  packing = each(Packing.all)
  var chosen = 0
  for seed in 0..100 {
    var rng = random.new(seed)
    (format, whole) = coded_file(packing, edit rng)
    bytes = whole[..whole.size - rng.below(3)]
    restarts: List<Size> = if seed % 4 == 0 { [1 + rng.below(bytes.size - 1)] } else { [] }
    :chosen(winner) = detected(bytes, format, 1 + rng.below(500), restarts).decision else continue
    sound = Packing.all.filter(other => plain.is_file_sound(other, bytes, restarts, format))
    expect sound == [winner] or sound == []
    chosen += 1
  }

  expect chosen >= 5
}

fn labels(packings: [Packing]) -> Text { packings.map(packing => packing.label).join(", ") }

test "a leader is passed over just if another packing is sound, and all the sound ones are named" {
  packing = each(Packing.all)
  for seed in 0..40 {
    var rng = random.new(seed)
    (format, bytes) = coded_file(packing, edit rng)
    sound = Packing.all.filter(other => plain.is_file_sound(other, bytes, [], format))
    input = Input.held(copy bytes)
    for best in Packing.all {
      found = choose(input, format, plan_of(input, format), rank(favoring(best)))
      decision = if sound == [] or sound == [best] {
        "{best.label} (it clearly outscores the others)"
      } else {
        "undecided (sound under {labels(sound)})"
      }

      expect summary.of_detection(found).ends_with("\npacking: {decision}\n")
    }
  }
}

const accounts: List<(Text, Int, Int)> = [
  ("MILLER", 77679, 71333),
  ("NGUYEN", 48491, 79157),
  ("GARCIA", 82015, 76133),
  ("BROWN", 79378, 1725),
  ("GARCIA", 33995, 72192),
  ("MILLER", 25133, 93998),
  ("GARCIA", 70907, 72041),
  ("GARCIA", 52054, 83763),
  ("NGUYEN", 30399, 83212),
  ("NGUYEN", 68575, 51109),
  ("ADAMS", 88004, 8392),
  ("NGUYEN", 99383, 77476),
  ("ADAMS", 39488, 4064),
  ("SMITH", 61965, 77955),
  ("LI", 93603, 55959),
  ("LI", 95437, 75616),
  ("GARCIA", 17584, 47909),
  ("BROWN", 4704, 17821),
  ("GARCIA", 28441, 33814),
  ("WILSON", 57169, 82136),
  ("SMITH", 55201, 66485),
  ("LI", 75239, 45994),
  ("JONES", 76687, 53421),
]

const accounts_scores = """
  packing            score          text   unused bits       numbers        strays
  five-right           996          -484           480         1,000             8
  five                -448           -48          -320           -80            15
  nine                -664          -560             0          -104             0
  five-left         -3,280          -128        -2,240          -912            35
  six               -7,100          -668        -5,920          -512           111
  packing: undecided (no clear restart under five)

  """

test "a packing doesn't win by a restart if the search gave up under another" with scenarios {
  whole = model.packed(:five, accounts.flat_map(((name, account, balance)) => {
    samples.sixbit(name, 12) + model.bits_of(account, 36) + model.bits_of(balance, 36)
  }))

  with_tool(() => {
    write_file("tape", whole[..149] + whole[150..])
    write_file("layout", "name text 12\naccount unsigned 36 1..99999\nbalance signed 36\n")
    expect check_undecided("no clear restart under five", "--resync") == accounts_scores

    given = run_command("read tape -t table -l layout --resync -p five")
    expect given.exit_code == 1 and given.stdout.contains("\n0\t0\t0\tMILLER\t77679\t71333\n")
    expect given.stderr.contains("no clear restart")
  })
}

// Its small numbers let it fit at several bytes, and under more packings than one.
fn ledger(packing: Packing, edit rng: Rng) -> (Format, List<u8>) {
  var bits = List<Bool>()
  style = [Style.name, Style.station][rng.below(2)]
  for _ in 0..40 {
    bits.extend(samples.sixbit(style.text(edit rng), 12))
    for _ in 0..2 { bits.extend(model.bits_of(1 + rng.below(99_999), 36)) }
  }

  range = ["", "1..99999"][rng.below(2)]
  layout_text = "name text 12\naccount unsigned 36 {range}\nbalance signed 36"
  (samples.format_of(samples.sixbit_table, layout_text), model.packed(packing, bits))
}

test "no packing wins by a found restart over one with no clear restart, and soundness comes first" {
  var refusals = 0
  for seed in 0..250 {
    var rng = random.new(seed)
    (format, whole) = ledger(Packing.all[seed % 5], edit rng)
    var bytes = copy whole
    for _ in 0..rng.below(3) { _ = bytes.remove(rng.below(bytes.size)) }
    given: List<Size> = if seed % 3 == 0 { [1 + rng.below(bytes.size - 1)] } else { [] }

    input = Input.held(copy bytes)
    searches = Packing.all.map(packing => resync.search(input, format, packing, given))
    unclear = Packing.all.filter(packing => searches[Int(packing)].unclear != [])
    sound = Packing.all.filter(packing => {
      plain.is_file_sound(packing, bytes, searches[Int(packing)].restarts, format)
    })

    plan = Restarts { given, should_search: true }.plan(input, format)
    for best in Packing.all {
      decision = if sound.any(other => other != best) {
        "undecided (sound under {labels(sound)})"
      } else if searches[Int(best)].restarts != given and unclear.any(other => other != best) {
        refusals += 1
        "undecided (no clear restart under {labels(unclear)})"
      } else {
        "{best.label} (it clearly outscores the others)"
      }

      found = choose(input, format, plan, rank(favoring(best)))
      expect summary.of_detection(found).ends_with(": {decision}\n")
    }
  }

  expect refusals >= 10
}

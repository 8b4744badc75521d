import random { Rng }
import ./model
import ./plain
import ./restarts { Restarts }
import ./resync
import ./samples

// Short codes, signs and prices. Their symbols score badly, so a wrong packing can do better. A
// name fills its word, and so tells `five` from `five-left`.
type Style = blank | station | degrees | price | side | rule | formula | name

fn Style.text(self, edit rng: Rng) -> Text {
  match self {
    :blank => ""
    :station => rng.below(100_000).zero_pad(5)
    :degrees => "{["+", "-"][rng.below(2)]}{rng.below(30)}.{rng.below(10)}"
    :price => "${rng.below(10)}.{rng.below(100).zero_pad(2)}"
    :side => ["DR", "CR"][rng.below(2)]
    :rule => "-".repeat(rng.below(7))
    :formula => if rng.below(40) == 0 { "(*)=/+" } else { "X" }
    :name => ["MILLER", "NGUYEN", "GARCIA", "WILSON"][rng.below(4)]
  }
}

// Each word of a record has a style of its own.
fn coded_file(packing: Packing, edit rng: Rng) -> (Format, List<u8>) {
  styles = List.filled_by(1 + rng.below(4), _ => Style.all[rng.below(Style.all.size)])
  var bits = List<Bool>()
  for _ in 0..=rng.below(80) {
    for style in styles { bits.extend(samples.sixbit(style.text(edit rng), 6)) }
  }

  (samples.format_of(samples.sixbit_table, "a text {6 * styles.size}"), model.packed(packing, bits))
}

test "if a file is sound under a packing, no other is chosen" {
  packing = each(Packing.all)
  var chosen = 0
  for seed in 0..100 {
    var rng = random.new(seed)
    (format, whole) = coded_file(packing, edit rng)
    bytes = whole[..whole.size - rng.below(3)]
    restarts: List<Size> = if seed % 4 == 0 { [1 + rng.below(bytes.size - 1)] } else { [] }
    plan = samples.plan_of(bytes, format, restarts)
    winner = detect(:held(copy bytes), format, plan, 1 + rng.below(500)).winner else continue
    sound = Packing.all.filter(other => plain.is_sound(other, bytes, restarts, format))
    expect sound == [winner] or sound == []
    chosen += 1
  }

  expect chosen >= 5
}

fn favoring(best: Packing) -> Scores {
  Packing.all.map(packing => Score { packing, text: 1000 * Int(packing == best), has_text: true })
}

test "a winner is passed over just if another packing is sound, and all the sound ones are named" {
  packing = each(Packing.all)
  for seed in 0..40 {
    var rng = random.new(seed)
    (format, bytes) = coded_file(packing, edit rng)
    sound = Packing.all.filter(other => plain.is_sound(other, bytes, [], format))
    for best in Packing.all {
      found = decide(:held(copy bytes), format, Plan.whole(bytes.size), favoring(best))
      decision = if sound == [] or sound == [best] {
        "{best.label} (it clearly outscores the others)"
      } else {
        "undecided (sound under {sound.map(other => other.label).join(", ")})"
      }

      expect found.summary().ends_with("\npacking: {decision}\n")
    }
  }
}

// Its small numbers let it fit at several bytes, and under more packings than one.
fn ledger(packing: Packing, edit rng: Rng) -> (Format, List<u8>) {
  var bits = List<Bool>()
  style = [Style.name, Style.station][rng.below(2)]
  for _ in 0..40 {
    bits.extend(samples.sixbit(style.text(edit rng), 12))
    for _ in 0..2 { bits.extend(model.bits_of(1 + rng.below(99_999), 36)) }
  }

  range = ["", "1..99999"][rng.below(2)]
  layout_text = "name text 12\naccount unsigned 36 {range}\nbalance signed 36"
  (samples.format_of(samples.sixbit_table, layout_text), model.packed(packing, bits))
}

test "no packing wins by a found restart over one with no clear restart, and soundness comes first" {
  var refusals = 0
  for seed in 0..250 {
    var rng = random.new(seed)
    (format, whole) = ledger(Packing.all[seed % 5], edit rng)
    var bytes = copy whole
    for _ in 0..rng.below(3) { _ = bytes.remove(rng.below(bytes.size)) }
    given: List<Size> = if seed % 3 == 0 { [1 + rng.below(bytes.size - 1)] } else { [] }

    input = Input.held(copy bytes)
    searches = Packing.all.map(packing => resync.search(input, format, packing, given))
    unclear = Packing.all.filter(packing => searches[Int(packing)].unclear != [])
    sound = Packing.all.filter(packing => {
      plain.is_sound(packing, bytes, searches[Int(packing)].restarts, format)
    })

    plan = Restarts { given, should_search: true }.plan(input, format)
    for best in Packing.all {
      decision = if sound.any(other => other != best) {
        "undecided (sound under {labels(sound)})"
      } else if searches[Int(best)].restarts != given and unclear.any(other => other != best) {
        refusals += 1
        "undecided (no clear restart under {labels(unclear)})"
      } else {
        "{best.label} (it clearly outscores the others)"
      }

      expect decide(input, format, plan, favoring(best)).summary().ends_with(": {decision}\n")
    }
  }

  expect refusals >= 10
}

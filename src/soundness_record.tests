import ./model
import ./plain
import ./samples { Recipe, sixbit }

test "at any byte, a record is sound just if the plain version finds no doubt" (recipe: Recipe) {
  (format, bytes) = recipe.make()
  (checker, size) = (Checker(recipe.packing, format), format.record_pair_bytes(recipe.packing))
  for at in 0..=bytes.size - size {
    if at % size > 1 { continue }

    pair = bytes[at..][..size]
    expect [checker.is_record_sound(pair, 0), checker.is_record_sound(bytes[at..], 1)][..]
      == plain.doubt_counts(recipe.packing, pair, format).map(doubts => doubts == 0)
    expect [checker.is_intact(pair, 0), checker.is_intact(bytes[at..], 1)][..]
      == plain.fault_counts(recipe.packing, pair, format).map(faults => faults == 0)
  }
}

test "symbols are a doubt only if there are enough of them, and enough kinds" {
  (text, is_sound) = each(
    ("A!B#C$D%E& FGHI", false),
    ("A!B#C$D%E& FGHIJ", true),
    ("*** -------- ***", true),
    ("$1,234.50-", true),
  )

  checker = Checker(:nine, samples.format_of(samples.sixbit_table, "a text 24"))
  expect checker.is_record_sound(model.packed(:nine, sixbit(text, 24)), 0) == is_sound
}

// Chooses a file's packing, or says why the user has to be asked. That takes three steps:
// 1. scoring.stet scores the file under each packing.
// 2. ranking.stet finds the *leader*, whose score is clearly the best.
// 3. `choose` accepts the leader, unless the file gives a reason not to.
import ./evidence { Scores }
import ./format { Format }
import ./input { Input }
import ./job
import ./packing { Packing }
import ./plan { Plan }
import ./ranking { Ranking, has_text, rank }
import ./scoring
import ./soundness_file { is_file_sound }

pub type Decision = chosen(Packing) | undecided(Reason)

// Why no packing was chosen. The last two list the packings of which they're true.
pub type Reason = no_text | no_leader | sound_under(List<Packing>) | no_clear_restart(List<Packing>)

// What a whole file says about its packing.
pub type Detection { pub readonly ranking: Ranking, pub readonly decision: Decision }
  // Only the leader is ever chosen, and only the last two reasons pass it over.
  claim match @decision {
    :chosen(packing) => @ranking.leader == packing
    :undecided(:no_text | :no_leader) => @ranking.leader is none
    :undecided(:sound_under(_) | :no_clear_restart(_)) => @ranking.leader is not none
  }

// Takes all three steps.
pub fn score_and_choose(
  input: Input,
  format: Format,
  plan: Plan,
  piece_bytes: Size = job.piece_bytes,
) -> Detection {
  claim if succeeds { evidence.has_every_packing(result.ranking.scores) }

  choose(input, format, plan, rank(scoring.score_file(input, format, plan, piece_bytes)))
}

// `ranking` has to be of the whole file's scores, and not a forecast's.
pub fn choose(input: Input, format: Format, plan: Plan, take ranking: Ranking) -> Detection {
  claim if succeeds { result.ranking == ranking }

  // A packing is chosen only once the file has been found unsound under each of the others.
  claim if succeeds and result.decision is :chosen(chosen) {
    every rival in plan.all {
      rival.parts.packing == chosen
        or any is_file_sound(_, _, checked, _) returned false { identical(checked, rival.parts) }
    }
  }

  // Nor is one chosen with a restart that was found for it, if the search gave up under another.
  claim if succeeds
      and result.decision is :chosen(chosen)
      and plan.under(chosen).has_found_restart {
    every rival in plan.all { rival.parts.packing == chosen or rival.unclear.is_empty() }
  }

  // Nothing else keeps the leader from being chosen.
  claim if succeeds
      and result.ranking.leader is some(leader)
      and result.decision != :chosen(leader) {
    (any is_file_sound(_, _, checked, _) returned true { checked.packing != leader })
      or (plan.under(leader).has_found_restart and any rival in plan.all {
        rival.parts.packing != leader and not rival.unclear.is_empty()
      })
  }

  best = ranking.leader else {
    reason: Reason = if has_text(ranking.scores) { :no_leader } else { :no_text }
    return Detection { ranking, decision: :undecided(reason) }
  }

  decision: Decision = match sound_rival(input, format, plan, best) else unclear_rival(plan, best) {
    some(reason) => :undecided(reason)
    none => :chosen(best)
  }

  Detection { ranking, decision }
}

// The scores favor letters and small numbers, which a wrong packing can make out of other data.
fn sound_rival(input: Input, format: Format, plan: Plan, best: Packing) -> Reason? {
  var sound = List<Packing>()
  for rival in plan.all {
    parts = rival.parts
    if parts.packing != best and is_file_sound(input, format, parts) { sound.push(parts.packing) }
  }

  if sound.is_empty() { return none }

  // This usually reads the whole file, so it's left until it's needed.
  if is_file_sound(input, format, plan.under(best).parts) { sound.push(best) }
  :sound_under(sound.sorted_by(packing => Int(packing)))
}

// Where the search gave up, a packing was scored on records that are out of step. That's no fair
// contest with one whose records the search put in step.
fn unclear_rival(plan: Plan, best: Packing) -> Reason? {
  if not plan.under(best).has_found_restart { return none }

  unclear = Packing.all.filter(packing => not plan.under(packing).unclear.is_empty())
  if unclear.any(packing => packing != best) { :no_clear_restart(unclear) } else { none }
}

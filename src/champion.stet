// The champion's judgement. It plays its hunches, where the other rivals play the suspects.
import random { Rng }
import ./appraisal { Appraisal, appraise_against }
import ./duel { Warmth, warmth_at }
import ./form { is_open }
import ./hunches { Hunch, first_hunches, odds }
import ./scoring { Weights, entropy }
import ./view { Move, View }
import ./word { Word }

// These weights were tuned against a player who picks the hint that breaks the most suspects.
const weights = Weights {
  win_worth: 10.0,
  later_win_worth: 7.0,
  cost_per_bit_revealed: 0.05,
  worth_per_bit_learned: 0.24,
}

const guesses_tried = 40
const witness_count = 2_000
const victim_count = 100

// The player's rules all have to allow their own password, so words near it are the hardest to
// hurt.
pub fn safest_repair(repairs: [Word], view: View, hunches: [Hunch]) -> Word {
  claim repairs.has(result)

  likely = likely_passwords(view, hunches)
  repairs.min_by(word => likely.sum(hunch => hunch.weight * F64(hunch.word.distance_to(word))))
    else panic("nobody is asked for a repair that can't be made")
}

pub fn rule_or_guess(view: View, hunches: [Hunch], edit rng: Rng) -> Move {
  claim result is not :repair(_)
  claim if result is :impose(rule) {
    rule.allows(view.password)
      and is_open(rule, view.round)
      and any word in view.suspects { not rule.allows(word) }
  }

  likely = likely_passwords(view, hunches)
  favorites = likely.sorted_by(hunch => -hunch.weight)
  guess = favorites.first_items(guesses_tried).max_by(hunch => score_guess(hunch, likely))
    else panic("the real password is always a suspect")

  chances = likely.map(hunch => hunch.weight)
  victims = List.filled_by(victim_count, _ => {
    likely[rng.weighted(chances) else panic("the chances add up to one")].word
  })

  // The hunches aren't proved to be suspects, so the chosen rule is tried on those too.
  appraisals = appraise_against(victims, view, edit rng)
  if appraisals.max_by(appraisal => score_rule(appraisal, view)) is some(best)
      and score_rule(best, view) > score_guess(guess, likely)
      and view.suspects.any(word => not best.rule.allows(word)) {
    :impose(best.rule)
  } else {
    :guess(guess.word)
  }
}

// If every hunch has turned out wrong, it goes back to the suspects.
fn likely_passwords(view: View, hunches: [Hunch]) -> List<Hunch> {
  if hunches.is_empty() { return odds(first_hunches(view.suspects), witness_count) }
  odds(hunches, witness_count)
}

fn score_rule(appraisal: Appraisal, view: View) -> F64 {
  (clue, risk) = weights.exposure(appraisal, view)

  // Adding the two up first, as the regular does, would round differently, and could change which
  // of two tied moves a seed plays.
  weights.score_rule(appraisal, appraisal.mean_cost - clue - risk)
}

// After a miss, its next guess would be the likeliest word of the warmth that it heard.
fn score_guess(guess: Hunch, likely: [Hunch]) -> F64 {
  var shares = List.filled(Warmth.all.size, 0.0), likeliest = List.filled(Warmth.all.size, 0.0)
  for hunch in likely {
    at = Int(warmth_at(guess.word.distance_to(hunch.word)))
    shares[at] += hunch.weight
    likeliest[at] = max(likeliest[at], hunch.weight)
  }

  next_chance = likeliest.sum() - guess.weight
  weights.score_guess(guess.weight, next_chance, entropy(shares))
}

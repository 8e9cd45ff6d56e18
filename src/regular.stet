// The regular's judgement. It weighs what each rule would cost the player against what it gives
// away.
import random { Rng }
import ./appraisal { Appraisal, appraise_rules, draw_suspects }
import ./duel { Warmth, warmth_at }
import ./form { form_of, is_open, strangest_round }
import ./rule { Rule }
import ./scoring { Weights, entropy }
import ./view { Move, View }
import ./word { Word }

// These were tuned by having the computer play itself.
const weights = Weights {
  win_worth: 5.0,
  later_win_worth: 3.5,
  cost_per_bit_revealed: 0.25,
  worth_per_bit_learned: 0.12,
}

const cost_per_round_of_age = 0.13
const cost_of_reusing_a_form = 0.4
const regular_whim = 0.25

const guesses_tried = 12
const witness_count = 300

pub fn rule_or_guess(view: View, edit rng: Rng) -> Move {
  best_move(view, regular_whim, edit rng, appraisal => {
    (clue, risk) = weights.exposure(appraisal, view)
    gain = appraisal.mean_cost + style_points(appraisal.rule, view)
    weights.score_rule(appraisal, gain - (clue + risk))
  })
}

// The rule that scores highest, unless a guess does as well. Each rule gets a random bonus of up to
// `whim`.
pub fn best_move(view: View, whim: F64, edit rng: Rng, score_of: fn(Appraisal) -> F64) -> Move {
  claim result is not :repair(_)
  claim if result is :impose(rule) {
    rule.allows(view.password)
      and is_open(rule, view.round)
      and any word in view.suspects { not rule.allows(word) }
  }

  (guess, guess_score) = best_guess(view.suspects, edit rng)
  var scored = List<(Rule, F64)>()
  for appraisal in appraise_rules(view, edit rng) {
    invariant every (rule, _) in scored { rule.allows(view.password) and is_open(rule, view.round) }
    invariant every (rule, _) in scored {
      any word in view.suspects { not rule.allows(word) }
    }

    scored.push((appraisal.rule, score_of(appraisal) + whim * rng.float()))
  }

  if scored.max_by(((_, score)) => score) is some((rule, score)) and score > guess_score {
    :impose(rule)
  } else {
    :guess(guess)
  }
}

// Favors the newest forms and the unused ones, so that the rules get stranger as the duel goes on.
pub fn style_points(rule: Rule, view: View) -> F64 {
  form = form_of(rule.demand)
  age = min(view.round, strangest_round) - form.round
  reuses = view.book.rules.count(standing => form_of(standing.demand) == form)
  -cost_per_round_of_age * F64(age) - cost_of_reusing_a_form * F64(reuses)
}

// Returns a guess and its score.
fn best_guess(suspects: [Word], edit rng: Rng) -> (Word, F64) {
  witnesses = rng.sample(suspects, witness_count)
  guesses = draw_suspects(suspects, guesses_tried, edit rng)
  guess = guesses.max_by(word => bits_learned(word, witnesses)) else panic("guesses were drawn")
  bits = bits_learned(guess, witnesses)
  chance = 1.0 / F64(suspects.size)
  next_chance = (1.0 - chance) * chance * bits.exp2()
  (guess, weights.score_guess(chance, next_chance, bits))
}

fn bits_learned(guess: Word, witnesses: [Word]) -> F64 {
  var counts = List.filled(Warmth.all.size, 0)
  for word in witnesses { counts[Int(warmth_at(guess.distance_to(word)))] += 1 }
  entropy(counts.map(count => F64(count) / F64(witnesses.size)))
}

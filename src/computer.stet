// The computer player. All that it's given is its own view of the game, and the announcements.
import random { Rng }
import ./appraisal { Appraisal, appraise_rules, draw_suspects }
import ./champion
import ./duel { Event, Warmth, is_open, warmth_at }
import ./house { House }
import ./hunches { Hunch, first_hunches, hunches_after }
import ./keypad { Keypad }
import ./rival { Rival }
import ./rule { Rule }
import ./rulebook { Rulebook }
import ./shape { has_shape, keys_for, shapes }
import ./view { Move, View }
import ./word { Word, edit_distance }
import ./wording { form_of, strangest_round }

// Moves are scored in edits. These weights were tuned by having the computer play itself.
const win_worth = 5.0
const later_win_worth = 3.5
const cost_per_bit_revealed = 0.25
const worth_per_bit_learned = 0.12
const cost_per_round_of_age = 0.13
const cost_of_reusing_a_form = 0.4
const whim = 0.25

// This is so large that the rookie's best rule usually outscores a guess, until few suspects are
// left. It doesn't wait to be sure, and may guess one of six.
const rookie_whim = 4.0

const guesses_tried = 12
const witness_count = 300

// A rival, with what it keeps in mind from one turn to the next.
pub type Mind = rookie | regular | champion(List<Hunch>)

pub fn Mind.new(rival: Rival, suspects: [Word]) -> Mind {
  match rival {
    :rookie => :rookie
    :regular => :regular
    :champion => :champion(first_hunches(suspects))
  }
}

// `book` is the rulebook as it stands just after the event.
pub fn Mind.after(self, event: Event, book: Rulebook) -> Mind uses nothing {
  if self is :champion(hunches) { :champion(hunches_after(hunches, event, book)) } else { self }
}

pub fn choose_move(view: View, mind: Mind, edit rng: Rng) -> Move uses nothing {
  claim (result is :repair(_)) == view.must_repair

  // No allowed word is cheaper than its repair, and it only tries a rule that's open, that its
  // own password obeys, and that some suspect breaks.
  claim match result {
    :repair(word) => view.book.allowed.has(word) and every other in view.book.allowed {
      edit_distance(view.password, word) <= edit_distance(view.password, other)
    }
    :impose(rule) => rule.allows(view.password)
      and is_open(rule, view.round)
      and any word in view.suspects { not rule.allows(word) }
    :guess(_) => true
  }

  // Once it knows the rival's password, its move wins.
  claim if view.suspects is [known] {
    match result {
      :guess(word) => word == known
      :impose(rule) => every word in view.book.allowed {
        not rule.allows(word) or edit_distance(known, word) > view.rival_edits_left
      }
      :repair(_) => true
    }
  }

  if view.must_repair { return :repair(choose_repair(view, mind, edit rng)) }
  if view.suspects is [only] { return :guess(only) }
  if mind is :champion(hunches) { return champion.rule_or_guess(view, hunches, edit rng) }

  (guess, guess_score) = best_guess(view.suspects, edit rng)
  var scored = List<(Rule, F64)>()
  for appraisal in appraise_rules(view, edit rng) {
    invariant every (rule, _) in scored { rule.allows(view.password) and is_open(rule, view.round) }

    score = if mind is :rookie {
      // It tries any rule that might hurt, without asking how much, or what it gives away.
      style_points(appraisal.rule, view) + rookie_whim * rng.float()
    } else {
      score_rule(appraisal, view) + whim * rng.float()
    }

    scored.push((appraisal.rule, score))
  }

  if scored.max_by(((_, score)) => score) is some((rule, score)) and score > guess_score {
    :impose(rule)
  } else {
    :guess(guess)
  }
}

fn choose_repair(view: View, mind: Mind, edit rng: Rng) -> Word {
  cheapest = view.book.cheapest_repairs(view.password).words
  if mind is :champion(hunches) { return champion.safest_repair(cheapest, view, hunches) }
  cheapest[rng.below(cheapest.size)]
}

fn score_rule(appraisal: Appraisal, view: View) -> F64 {
  if_survived = appraisal.mean_cost
    + style_points(appraisal.rule, view)
    - exposure(view.cover.size, appraisal.cover_left)
  appraisal.knockout_chance * win_worth + (1.0 - appraisal.knockout_chance) * if_survived
}

// Favors the newest forms and the unused ones, so that the rules get stranger as the duel goes on.
fn style_points(rule: Rule, view: View) -> F64 {
  form = form_of(rule.demand)
  age = min(view.round, strangest_round) - form.round
  reuses = view.book.rules.count(standing => form_of(standing.demand) == form)
  -cost_per_round_of_age * F64(age) - cost_of_reusing_a_form * F64(reuses)
}

// The harm of giving a clue away, and of the chance that the rival's very next guess is right.
fn exposure(cover_before: Int, cover_after: Int) -> F64 {
  (before, after) = (F64(cover_before), F64(cover_after))
  cost_per_bit_revealed * (before / after).log2() + win_worth * (1.0 / after - 1.0 / before)
}

// Returns a guess and its score.
fn best_guess(suspects: [Word], edit rng: Rng) -> (Word, F64) {
  witnesses = rng.sample(suspects, witness_count)
  guesses = draw_suspects(suspects, guesses_tried, edit rng)
  guess = guesses.max_by(word => bits_learned(word, witnesses)) else panic("guesses were drawn")
  bits = bits_learned(guess, witnesses)
  chance = 1.0 / F64(suspects.size)
  next_chance = (1.0 - chance) * chance * bits.exp2()
  (guess, win_worth * chance + later_win_worth * next_chance + worth_per_bit_learned * bits)
}

// The entropy of the warmth that the referee would announce.
fn bits_learned(guess: Word, witnesses: [Word]) -> F64 {
  var counts = List.filled(Warmth.all.size, 0)
  for word in witnesses { counts[Int(warmth_at(guess.distance_to(word)))] += 1 }
  shares = counts.filter(count => count > 0).map(count => F64(count) / F64(witnesses.size))
  shares.sum(share => -share * share.log2())
}

// The word can be said aloud, unless the house admits none that can.
pub fn choose_password(keypad: Keypad, house: House, edit rng: Rng) -> Word uses nothing {
  claim house.admits(result)

  invented = invent_password(keypad, edit rng)
  if house.admits(invented) { return invented }

  allowed = Rulebook(keypad, house).allowed
  open_shapes = shapes.filter(shape => allowed.any(word => has_shape(word, shape)))
  shape = rng.choice(open_shapes) else return allowed[rng.below(allowed.size)]
  words = allowed.filter(word => has_shape(word, shape))
  words[rng.below(words.size)]
}

pub fn invent_password(keypad: Keypad, edit rng: Rng) -> Word {
  var word = Word.empty()
  for initial in shapes[rng.below(shapes.size)].bytes {
    keys = keys_for(initial, keypad)
    word = word.followed_by(keys[rng.below(keys.size)])
  }

  word
}

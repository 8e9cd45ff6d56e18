import ./duel { Duel }
import ./game { Game }
import ./keypad { Keypad }

type Budget = Int where 0 <= it <= max_length

// What the referee would make the computer pay for this rule, at least, and whether that ends it.
fn outcome(game: Game, rule: Rule) -> (Int, Bool) {
  (next, _) = game.after(:impose(rule)) else panic("the referee refused an appraised rule")
  password = next.view(:computer).password
  (next.duel.book.cheapest_repairs(password).cost, next.duel.winner() == :human)
}

test "against one suspect, an appraisal is what the referee would find" (
  seed: u32,
  budget: Budget,
) {
  var rng = random.new(seed)
  keypad = Keypad("al7")
  [own, rival, miss] = rng.sample(keypad.passwords(), 3) else panic("there are many passwords")
  var game = Game(Duel(keypad, own, rival, budget))
  round = rng.between(1, 5)
  while game.duel.round < round { _ = game.play(:guess(miss)) }

  // The author's own edits are changed, because they mustn't matter.
  suspects = [rival]
  view = View { ..game.view(:human), suspects, edits_left: max_length - budget }
  for appraisal in appraise_rules(view, edit rng) {
    (cost, wins) = outcome(game, appraisal.rule)
    expect appraisal == Appraisal {
      rule: appraisal.rule,
      hit_chance: 1.0,
      knockout_chance: if wins { 1.0 } else { 0.0 },
      mean_cost: F64(cost),
      cover_left: view.cover.count(word => appraisal.rule.allows(word)),
    }
  }
}

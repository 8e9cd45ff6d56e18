// Estimates how much each rule that a player could impose would hurt the rival, and what it would
// give away.
import random { Rng }
import ./form { is_open }
import ./rule { Rule, rules_obeyed_by }
import ./view { View }
import ./word { Word, max_length }

const victim_count = 48
const crowd_count = 2_000

// While more words than this are allowed, most repairs take one edit, so that's taken as the cost.
const search_limit = 40_000

pub data Appraisal {
  rule: Rule,
  hit_chance: F64,       // The chance that the rule breaks the rival's password.
  knockout_chance: F64,  // The chance that the rival can't afford the repair.
  mean_cost: F64,        // The edits that the rival can be expected to pay.
  cover_left: Int,       // How many words the author's password would still hide among.
}

// Leaves out the rules that would break none of the suspects that were tried.
pub fn appraise_rules(view: View, edit rng: Rng) -> List<Appraisal> {
  claim every appraisal in result {
    appraisal.rule.allows(view.password) and is_open(appraisal.rule, view.round)
  }

  claim every appraisal in result {
    any word in view.suspects { not appraisal.rule.allows(word) }
  }

  drawn = draw_suspects(view.suspects, victim_count, edit rng)
  appraise_against(drawn, view, edit rng)
}

// Takes the rival's password to be any one of `drawn`.
pub fn appraise_against(drawn: [Word], view: View, edit rng: Rng) -> List<Appraisal> {
  claim every appraisal in result {
    appraisal.rule.allows(view.password)
      and is_open(appraisal.rule, view.round)
      and any word in drawn { not appraisal.rule.allows(word) }
  }

  victims = drawn.map(word => Victim(word, view.book.allowed))
  crowd = rng.sample(view.cover, crowd_count)
  rules_obeyed_by(view.password, view.book.keypad)
    .filter(rule => is_open(rule, view.round) and drawn.any(word => not rule.allows(word)))
    .map(rule => appraise(rule, victims, crowd, view))
}

fn appraise(rule: Rule, victims: [Victim], crowd: [Word], view: View) -> Appraisal {
  claim result.rule == rule

  costs = victims.map(victim => victim.repair_cost(rule))
  Appraisal {
    rule,
    hit_chance: F64(costs.count(cost => cost > 0)) / F64(costs.size),
    knockout_chance: F64(costs.count(cost => cost > view.rival_edits_left)) / F64(costs.size),
    mean_cost: F64(costs.sum()) / F64(costs.size),
    // The crowd is only a sample, so it can miss the password itself, which is always left.
    cover_left: max(view.cover.size * crowd.count(word => rule.allows(word)) / crowd.size, 1),
  }
}

// A suspect, with the allowed words grouped by their distance from it, unless there are too many.
type Victim { word: Word, rings: List<List<Word>>? }

fn Victim.new(word: Word, allowed: [Word]) -> Victim {
  if allowed.size > search_limit { return Victim { word, rings: none } }
  var rings = List.filled(max_length + 1, List<Word>())
  for other in allowed { rings[word.distance_to(other)].push(other) }
  Victim { word, rings }
}

fn Victim.repair_cost(self, rule: Rule) -> Int {
  if rule.allows(@word) { return 0 }
  rings = @rings else return 1
  rings.find_where(ring => ring.any(word => rule.allows(word)))
    else panic("the author's own password obeys every rule")
}

// Nine words in ten have six keys, but far fewer real passwords do, so this favors the short ones.
pub fn draw_suspects(suspects: [Word], count: Size, edit rng: Rng) -> List<Word> {
  claim every word in result { suspects.has(word) }

  by_length = suspects.chunks_by(word => word.length)
  weights = by_length.map(words => F64(words.size) * 0.2.powi(words[0].length))
  List.filled_by(count, _ => {
    words = by_length[rng.weighted(weights) else panic("the real password is always a suspect")]
    words[rng.below(words.size)]
  })
}

// The formulas by which the rivals score their moves, in edits. The weights are each rival's own.
import ./appraisal { Appraisal }
import ./view { View }

pub data Weights {
  win_worth: F64,
  later_win_worth: F64,
  cost_per_bit_revealed: F64,
  worth_per_bit_learned: F64,
}

// `if_survived` is what the rule is worth if the other side can afford the repair.
pub fn Weights.score_rule(self, appraisal: Appraisal, if_survived: F64) -> F64 {
  appraisal.knockout_chance * @win_worth + (1.0 - appraisal.knockout_chance) * if_survived
}

// The two harms that a rule does to its author. It gives a clue away, and it raises the chance that
// the other side's very next guess is right.
pub fn Weights.exposure(self, appraisal: Appraisal, view: View) -> (F64, F64) {
  (before, after) = (F64(view.cover.size), F64(appraisal.cover_left))
  (@cost_per_bit_revealed * (before / after).log2(), @win_worth * (1.0 / after - 1.0 / before))
}

// A guess may win now, lead to a win by the next guess, or at least teach something.
pub fn Weights.score_guess(self, chance: F64, next_chance: F64, bits_learned: F64) -> F64 {
  @win_worth * chance + @later_win_worth * next_chance + @worth_per_bit_learned * bits_learned
}

// The bits that are learned from hearing a guess's warmth, given the chance of each warmth.
pub fn entropy(chances: [F64]) -> F64 {
  chances.filter(chance => chance > 0.0).sum(chance => -chance * chance.log2())
}

expect entropy([1.0, 0.0, 0.0, 0.0]) == 0.0
expect entropy([0.25, 0.25, 0.25, 0.25]) == 2.0

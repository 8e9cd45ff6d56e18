// The rookie's judgement. It guesses as the regular does, but tries any rule that might hurt,
// without asking how much, or what it gives away.
import random { Rng }
import ./regular { best_move, style_points }
import ./view { Move, View }

// This is so large that the rookie's best rule usually outscores a guess, until few suspects are
// left. It doesn't wait to be sure, and may guess one of six.
const whim = 4.0

pub fn rule_or_guess(view: View, edit rng: Rng) -> Move {
  best_move(view, whim, edit rng, appraisal => style_points(appraisal.rule, view))
}

import random { Rng }
import ./keypad { Keypad }
import ./rule { Rule, all_demands }
import ./view { Move, View }
import ./word { Word }
import ./wording { parse_rule }

pub fn spelled(text: Str) -> Word { Word.of(text) else panic("a test's word is too long") }

// It has 5,376 passwords, so a whole duel on it is quick.
pub const small_keypad: Keypad = Keypad("abl7")

pub fn typed(text: Str) -> Rule {
  parse_rule(text.words().list(), small_keypad) catch _ { panic("a test's rule is mistyped") }
}

pub fn any_of<T: Copy>(items: [T], edit rng: Rng) -> T { items[rng.below(items.size)] }

// The referee refuses many of these, and the repairs are seldom the cheapest.
pub fn wild_move(view: View, edit rng: Rng) -> Move {
  if view.must_repair {
    :repair(
      any_of(
        view.book.allowed.filter(word => view.password.distance_to(word) <= view.edits_left + 1),
        edit rng,
      )
    )
  } else if rng.chance(0.15) {
    :guess(any_of(view.suspects, edit rng))
  } else {
    :impose(Rule {
      demand: any_of(all_demands(view.book.keypad), edit rng),
      is_ban: rng.chance(0.5),
    })
  }
}

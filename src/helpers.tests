import random { Rng }
import ./duel { Duel, Event, Side }
import ./game { Game }
import ./keypad { Keypad }
import ./rule { Rule, all_demands }
import ./rule_parser { parse_rule }
import ./view { Move, View }
import ./word { Word }

pub fn spelled(text: Str) -> Word { Word.of(text) else panic("a test's word is too long") }

// It has 5,376 passwords, so a whole duel on it is quick.
pub const small_keypad: Keypad = Keypad("abl7")

pub fn typed(text: Str) -> Rule {
  parse_rule(text, small_keypad) catch _ { panic("a test's rule is mistyped") }
}

pub fn any_of<T: Copy>(items: [T], edit rng: Rng) -> T { items[rng.below(items.size)] }

// A new game, with any two of the keypad's passwords.
pub fn drawn_game(keypad: Keypad, budget: Size, edit rng: Rng) -> Game {
  words = keypad.passwords()
  Game(Duel(keypad, any_of(words, edit rng), any_of(words, edit rng), budget))
}

pub data Played { mover: Side, move: Move, event: Event }

// Tries wild moves until the referee accepts one, or returns none if the duel is over. With
// `blind_guess_chance`, the player guesses any password instead, whether or not it's a suspect.
pub fn play_wild_move(edit game: Game, edit rng: Rng, blind_guess_chance: F64 = 0.0) -> Played? {
  while game.duel.winner() is none {
    mover = game.duel.turn
    view = game.view(mover)
    move: Move = if mover == :human and not view.must_repair and rng.chance(blind_guess_chance) {
      :guess(any_of(view.book.keypad.passwords(), edit rng))
    } else {
      wild_move(view, edit rng)
    }

    event = game.play(move) catch _ { continue }
    return Played { mover, move, event }
  }

  none
}

// The referee refuses many of these, and the repairs are seldom the cheapest.
fn wild_move(view: View, edit rng: Rng) -> Move {
  if view.must_repair {
    :repair(
      any_of(
        view.book.allowed.filter(word => view.password.distance_to(word) <= view.edits_left + 1),
        edit rng,
      )
    )
  } else if rng.chance(0.15) {
    :guess(any_of(view.suspects, edit rng))
  } else {
    :impose(Rule {
      demand: any_of(all_demands(view.book.keypad), edit rng),
      is_ban: rng.chance(0.5),
    })
  }
}

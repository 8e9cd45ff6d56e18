import random { Rng }
import ./helpers { small_keypad }
import ./rule { Rule, all_demands }

fn any_of<T: Copy>(items: [T], edit rng: Rng) -> T { items[rng.below(items.size)] }

// The referee refuses many of these, and the repairs are seldom the cheapest.
fn wild_move(view: View, edit rng: Rng) -> Move {
  if view.must_repair {
    :repair(
      any_of(
        view.book.allowed.filter(word => view.password.distance_to(word) <= view.edits_left + 1),
        edit rng,
      )
    )
  } else if rng.chance(0.15) {
    :guess(any_of(view.suspects, edit rng))
  } else {
    :impose(Rule { demand: any_of(all_demands(small_keypad), edit rng), is_ban: rng.chance(0.5) })
  }
}

test "whatever is played, each password stays among its suspects" (seed: u32) {
  var rng = random.new(seed)
  words = small_keypad.passwords()
  var game = Game(Duel(small_keypad, any_of(words, edit rng), any_of(words, edit rng), 8))
  while game.duel.winner() is none {
    move = wild_move(game.view(game.duel.turn), edit rng)
    _ = game.play(move) catch _ { continue }
    for side in Side.all {
      expect game.view(side.rival()).suspects.has(game.duel.secret(side).password)
    }
  }
}

import random
import ./helpers { any_of, small_keypad, wild_move }

test "whatever is played, each password stays among its suspects" (seed: u32) {
  var rng = random.new(seed)
  words = small_keypad.passwords()
  var game = Game(Duel(small_keypad, any_of(words, edit rng), any_of(words, edit rng), 8))
  while game.duel.winner() is none {
    move = wild_move(game.view(game.duel.turn), edit rng)
    _ = game.play(move) catch _ { continue }
    for side in Side.all {
      expect game.view(side.rival()).suspects.has(game.duel.secret(side).password)
    }
  }
}

// The suspects after an announcement, by measuring each word against each earlier suspect.
fn model_suspects(earlier: [Word], side: Side, event: Event, allowed: [Word]) -> List<Word> {
  match event {
    :ruled(author, rule, broke) =>
      earlier.filter(word => rule.allows(word) == (author == side or not broke))
    :repaired(owner, cost) if owner == side =>
      allowed.filter(word => earlier.any(was => was.distance_to(word) <= cost))
    :guessed(guesser, guess, warmth) if guesser != side =>
      earlier.filter(word => min(guess.distance_to(word), 3) == Int(warmth))
    else => earlier
  }
}

test "the suspects are just the words that the announcements leave" (seed: u32) {
  var rng = random.new(seed)
  keypad = Keypad("a7")
  words = keypad.passwords()
  var game = Game(Duel(keypad, any_of(words, edit rng), any_of(words, edit rng), 8))
  var model = [words, words]
  while game.duel.winner() is none {
    event = game.play(wild_move(game.view(game.duel.turn), edit rng)) catch _ { continue }
    for at, side in Side.all {
      model[at] = model_suspects(model[at], side, event, game.duel.book.allowed)
      expect game.view(side).cover == model[at] and game.view(side.rival()).suspects == model[at]
    }
  }
}

test "a reminder is true of every suspect, so it rules none of them out" (seed: u32) {
  var rng = random.new(seed)
  keypad = Keypad("a7")
  words = keypad.passwords()
  var game = Game(Duel(keypad, any_of(words, edit rng), any_of(words, edit rng), 20))
  while game.duel.winner() is none {
    view = game.view(game.duel.turn)
    is_guessing = game.duel.turn == :human and not view.must_repair and rng.chance(0.3)
    move: Move = if is_guessing {
      :guess(any_of(words, edit rng))
    } else {
      wild_move(view, edit rng)
    }

    _ = game.play(move) catch _ { continue }
    for word in words {
      told = game.duel.reminder(word) else continue
      suspects = game.view(:human).suspects
      expect suspects.all(suspect => min(word.distance_to(suspect), 3) == Int(told))
    }
  }
}

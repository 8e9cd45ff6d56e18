import random
import ./helpers { drawn_game, play_wild_move, small_keypad }

test "whatever is played, each password stays among its suspects" (seed: u32) {
  var rng = random.new(seed)
  var game = drawn_game(small_keypad, 8, edit rng)
  while play_wild_move(edit game, edit rng) is not none {
    for side in Side.all {
      expect game.view(side.rival()).suspects.has(game.duel.secret(side).password)
    }
  }
}

// The suspects after an announcement, by measuring each word against each earlier suspect.
fn model_suspects(earlier: [Word], side: Side, event: Event, allowed: [Word]) -> List<Word> {
  match event {
    :ruled(author, rule, broke) =>
      earlier.filter(word => rule.allows(word) == (author == side or not broke))
    :repaired(owner, cost) if owner == side =>
      allowed.filter(word => earlier.any(was => was.distance_to(word) <= cost))
    :guessed(guesser, guess, warmth) if guesser != side =>
      earlier.filter(word => min(guess.distance_to(word), 3) == Int(warmth))
    else => earlier
  }
}

test "the suspects are just the words that the announcements leave" (seed: u32) {
  var rng = random.new(seed)
  keypad = Keypad("a7")
  words = keypad.passwords()
  var game = drawn_game(keypad, 8, edit rng)
  var model = [words, words]
  while play_wild_move(edit game, edit rng) is some(played) {
    for at, side in Side.all {
      model[at] = model_suspects(model[at], side, played.event, game.duel.book.allowed)
      expect game.view(side).cover == model[at] and game.view(side.rival()).suspects == model[at]
    }
  }
}

test "a reminder is true of every suspect, so it rules none of them out" (seed: u32) {
  var rng = random.new(seed)
  keypad = Keypad("a7")
  words = keypad.passwords()
  var game = drawn_game(keypad, 20, edit rng)
  while play_wild_move(edit game, edit rng, blind_guess_chance: 0.3) is not none {
    for word in words {
      some(:reminder(told)) = game.duel.repeat_of(word) else continue
      suspects = game.view(:human).suspects
      expect suspects.all(suspect => min(word.distance_to(suspect), 3) == Int(told))
    }
  }
}

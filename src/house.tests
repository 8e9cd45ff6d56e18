import random
import ./clubhouse { Clubhouse }
import ./computer { Mind, choose_move }
import ./duel { Duel, Side }
import ./ending { ending }
import ./game { Game }
import ./helpers { play_wild_move, small_keypad, spelled, typed }
import ./hints { hint }
import ./narration { prompt }
import ./rival { Rival }
import ./rulebook { Retired }

// The victim's glub has just been broken, and its only repair of one edit would be glub7.
fn glub_broken(victim: Side, budget: Size) -> Game {
  house = House { retired: ["glub7", "bulbo4"].map(spelled) }
  (human, computer) = if victim == :human { ("glub", "zab7") } else { ("zab7", "glub") }
  var game = Game(Duel(Clubhouse.sock.keypad(), spelled(human), spelled(computer), budget, house))
  while game.duel.round < 3 or game.duel.turn == victim { _ = game.play(:guess(spelled("8888"))) }
  _ = game.play(:impose(typed("order b 7")))
  game
}

test "a retired word isn't priced, hinted or accepted as a repair" {
  var game = glub_broken(:human, 2), rng = random.new(1)
  expect prompt(game.view(:human)).contains("It can be done in 2 edits.")
  for _ in 0..50 {
    expect not hint(game.view(:human), edit rng).words().has("glub7")
  }

  expect game.play(:repair(spelled("glub7"))) fails Retired { .. }
}

test "the computer pays to get around a retired word too" {
  var game = glub_broken(:computer, 2), rng = random.new(1)
  move = choose_move(
    game.view(:computer),
    Mind(each(Rival.all), game.view(:computer).suspects),
    edit rng,
  )
  expect game.play(move) == :repaired(:computer, 2)
}

test "a retired word saves nobody from losing on edits" {
  victim = each(Side.all)
  duel = glub_broken(victim, 1).duel
  expect duel.stage == :bankrupt and duel.winner() == victim.rival()
  expect ending(duel, :sock).contains(", takes 2 edits.")
}

test "whatever is played, nobody holds or suspects a word that the house shuts out" (seed: u32) {
  var rng = random.new(seed)
  words = rng.sample(small_keypad.passwords().filter(word => word.keys().has('l')), 300)
  house = House { rules: [typed("contain l")], retired: words[2..] }
  admitted = Set.of(small_keypad.passwords().filter(word => word.keys().has('l')))
    .difference(Set.of(house.retired))
  var game = Game(Duel(small_keypad, words[0], words[1], 8, house))
  expect game.view(:human).suspects.size == admitted.size
  while play_wild_move(edit game, edit rng) is not none {
    for side in Side.all {
      view = game.view(side)
      expect admitted.has(view.password) and view.suspects.all(word => admitted.has(word))
    }
  }
}

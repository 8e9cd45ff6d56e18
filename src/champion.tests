import ./duel { Duel }
import ./game { Game }
import ./helpers { small_keypad, spelled }

fn new_game() -> Game {
  Game(Duel(small_keypad, spelled("lab7"), spelled("ball"), 6))
}

fn hunch(text: Str, weight: F64) -> Hunch { Hunch { word: spelled(text), weight } }

test "it guesses a word that it's nearly sure of, however many suspects there are" {
  var rng = random.new(each(0..5))
  hunches = [hunch("abba", 1.0), hunch("lab7", 9.0)]
  expect rule_or_guess(new_game().view(:computer), hunches, edit rng) == :guess(spelled("lab7"))
}

test "it repairs toward the player's likeliest password" {
  repairs = ["7all", "bal7", "b7ll"].map(spelled)
  hunches = [hunch("7alla", 1.0), hunch("lab7", 9.0)]
  expect safest_repair(repairs, new_game().view(:computer), hunches) == spelled("bal7")
}

test "with no hunch left, it plays the suspects" {
  var rng = random.new(1)
  game = new_game()
  suspects = ["7777", "llll"].map(spelled)
  view = View { ..game.view(:computer), suspects }
  expect rule_or_guess(view, [], edit rng) is :guess(word) and suspects.has(word)
}

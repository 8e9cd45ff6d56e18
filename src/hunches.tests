import random
import ./helpers { drawn_game, play_wild_move, small_keypad, spelled, typed }

expect appeal(spelled("bal7")) > appeal(spelled("bala")) > appeal(spelled("bllb")) > 0.0

test "a repair is put down to the word that needed all of its edits" {
  var book = Rulebook(small_keypad)
  book.add(typed("not contain l"))
  before = ["ball", "l777"].map(text => Hunch { word: spelled(text), weight: 1.0 })
  after = odds(hunches_after(before, :repaired(:human, 2), book), 1_000)
  from_ball = after.filter(hunch => hunch.word.distance_to(spelled("ball")) == 2)
  expect 0.98 < from_ball.sum(hunch => hunch.weight) < 1.0
}

test "thinning keeps the likely words, and the chances still add up" {
  few = odds(first_hunches(small_keypad.passwords()), 100)
  expect few.size <= 100 and few.any(hunch => hunch.word == spelled("bal7"))
  expect (few.sum(hunch => hunch.weight) - 1.0).abs() <= 0.005
}

test "while none has to be dropped, there's a hunch for each suspect and no other" (seed: u32) {
  var rng = random.new(seed)
  keypad = Keypad("al7")
  var game = drawn_game(keypad, 8, edit rng)
  var hunches = first_hunches(keypad.passwords())
  while play_wild_move(edit game, edit rng) is some(played) {
    hunches = hunches_after(hunches, played.event, game.duel.book)
    expect Set.of(hunches.map(hunch => hunch.word)) == Set.of(game.view(:computer).suspects)
    expect hunches.all(hunch => hunch.weight > 0.0)
  }
}

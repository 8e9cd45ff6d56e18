import ./duel { Duel }
import ./game { Game }
import ./helpers { drawn_game, play_wild_move, small_keypad, spelled, typed }
import ./keypad { Keypad }

test "every rule that's suggested has bite, and the referee accepts it" (seed: u32) {
  var rng = random.new(seed)
  game = Game(Duel(small_keypad, spelled("lab7"), spelled("ball"), 3))
  rows = hint(game.view(:human), edit rng).lines()[1..].map(row => "{row.trim()}")

  // Each "contain" rule breaks about a fifth of these suspects, so it only sometimes makes the cut.
  expect rows.count(row => not row.starts_with("contain")) == 3
  for row in rows {
    (rule, some(estimates)) = row.cut_text("  ") else panic("a row has columns")
    expect estimates.cut('%').0.trim().to_int() is some(percent) and percent >= 25
    var trial = copy game
    _ = trial.play(:impose(typed(rule)))
  }
}

// Plays the row's rule, and compares its two figures with what comes of that.
fn expect_true_figures(row: Str, game: Game) {
  (name, some(figures)) = row.trim().cut_text("  ") else panic("a row has columns")
  [percent, "of", "suspects", cover] = figures.words().list() else panic("a row has two figures")
  suspects = game.view(:human).suspects.size

  (next, event) = game.after(:impose(typed(name))) else panic("the referee refused a hint")
  left = next.view(:human).suspects.size
  broken = if event is :ruled(_, _, true) { left } else { suspects - left }
  expect percent.trim_suffix("%").to_int() is some(shown)
    and (shown * suspects - 100 * broken).abs() * 2 <= suspects
  expect cover == next.view(:human).cover.size.with_commas()
}

test "wherever a duel stands, a hint's figures are what its rule would really do" (seed: u32) {
  var rng = random.new(seed)
  var game = drawn_game(Keypad("al7"), 30, edit rng)
  round = rng.between(1, 6)
  while game.duel.round < round or game.duel.stage != :moving {
    if play_wild_move(edit game, edit rng) is none { return }
  }

  for row in hint(game.view(:human), edit rng).lines()[1..] { expect_true_figures(row, game) }
}

test "a broken password's hint lists cheapest repairs" {
  var rng = random.new(1), game = Game(Duel(small_keypad, spelled("ball"), spelled("lab7"), 3))
  _ = game.play(:impose(typed("contain a")))
  _ = game.play(:impose(typed("end digit")))
  expect hint(game.view(:human), edit rng) == "For 1 edit, you could have:\n  bal7    ball7"
}

test "a short lineup is shown whole, and a long one is sampled" {
  var rng = random.new(1)
  expect lineup([spelled("ball")], edit rng) == "The computer's password can only be ball."
  expect lineup([spelled("lab7"), spelled("ball")], edit rng).ends_with("these:\n  ball    lab7")
  lines = lineup(small_keypad.passwords(), edit rng)
  expect lines.contains("one of 5,376 words") and lines.lines().size == 6
}

test "a lineup that's called whole leaves no suspect out" {
  var rng = random.new(1)
  suspects = copy small_keypad.passwords()[..each(2, 44, 45)]
  (_, some(shown)) = lineup(suspects, edit rng).cut_text("these:") else panic("it's a short lineup")
  expect shown.words().list().join(" ") == suspects.map(word => "{word}").sorted().join(" ")
}

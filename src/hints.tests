import ./duel { Duel }
import ./game { Game }
import ./helpers { small_keypad, spelled, typed }

test "every rule that's suggested has bite, and the referee accepts it" (seed: u32) {
  var rng = random.new(seed)
  game = Game(Duel(small_keypad, spelled("lab7"), spelled("ball"), 3))
  rows = hint(game.view(:human), edit rng).lines()[1..].map(row => "{row.trim()}")

  // Each "contain" rule breaks about a fifth of these suspects, so it only sometimes makes the cut.
  expect rows.count(row => not row.starts_with("contain")) == 3
  for row in rows {
    (rule, some(estimates)) = row.cut_text("  ") else panic("a row has columns")
    expect estimates.cut('%').0.trim().to_int() is some(percent) and percent >= 25
    var trial = copy game
    _ = trial.play(:impose(typed(rule)))
  }
}

test "a broken password's hint lists cheapest repairs" {
  var rng = random.new(1), game = Game(Duel(small_keypad, spelled("ball"), spelled("lab7"), 3))
  _ = game.play(:impose(typed("contain a")))
  _ = game.play(:impose(typed("end digit")))
  expect hint(game.view(:human), edit rng) == "For 1 edit, you could have:\n  bal7    ball7"
}

test "a short lineup is shown whole, and a long one is sampled" {
  var rng = random.new(1)
  expect lineup([spelled("ball")], edit rng) == "The computer's password can only be ball."
  expect lineup([spelled("lab7"), spelled("ball")], edit rng).ends_with("these:\n  ball    lab7")
  lines = lineup(small_keypad.passwords(), edit rng)
  expect lines.contains("one of 5,376 words") and lines.lines().size == 6
}

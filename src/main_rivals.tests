// Single duels against each rival.
import server/scenarios
import ./rival { Rival }
import ./runner { expect_in_order, run_game, six_rules }

with scenarios

test "every rival starts with the seed's password, and is named for a replay" {
  rival = each(Rival.all.filter(other => other != :regular))
  output = run_game("--seed 2 --rival {rival.name}", ["glub7", "quit"])
  expect output.contains("  YOU        COMPUTER\n  glub7      bulbo4\n  glub7      bulbo4\n")
  expect output.lines().last() == "  --seed 2 --edits 6 --rival {rival.name}"
}

test "a single duel names its rival only for a replay, and winning it welcomes you" {
  rival = each("rookie", "champion")
  output = run_game("--seed 2 --rival {rival}", ["glub7", "guess bulbo4"])
  expect output.count(rival) == 1 and output.ends_with("--rival {rival}\n")
  expect output.contains("Welcome to the Order of the Damp Sock!")
}

test "naming the regular prints just what leaving it out does" {
  lines = ["glub7", "contain g", "end digit", "quit"]
  expect run_game("--seed 2 --rival regular", lines) == run_game("--seed 2", lines)
}

test "each rival makes its own rules, and a repair that's owed is BROKEN at the end" {
  (rival, first, second, fate) = each(
    ("rookie", "contain the letter b", "not be exactly 5 keys long", "BROKEN"),
    ("regular", "not repeat a key", "be exactly 6 keys long", "BROKEN"),
    ("champion", "contain the letter l", "contain the letter b", "|     "),
  )
  ending = """
    The toad shrugs.

      YOU        COMPUTER
      glub7      bulbo4
      |          bulgo4 -1  1. you: contain the letter g
      |          |          2. computer: {first}
      |          |             you guessed zzzz: cold
      {fate}     |          3. computer: {second}
      glub7      bulgo4
      6 left     5 left
    """
  output = run_game("--seed 2 --rival {rival}", ["glub7", "contain g", "guess zzzz", "quit"])
  expect_in_order(output, [ending])
}

test "the rookie may guess one of six words, and miss" {
  output = run_game("--seed 75 --rival rookie", [six_rules, "scrabble 12", "chant"])
  expect_in_order(output, [
    "be easy to chant",
    "The computer guesses xoga9.\n\"Warm. Two edits away,\"",
  ])
}

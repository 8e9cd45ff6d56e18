// A repeated guess, which is a reminder until the computer repairs its password.
import server/scenarios
import ./runner { expect_in_order, move_prompt, run_game }

with scenarios

const hot = "\"Hot! One edit away,\" says the toad.\n"
const warm = "\"Warm. Two edits away,\" says the toad.\n"
const cold = "\"Cold. Three edits away or more,\" says the toad.\n"
const tried_before = "You've tried it before, but the computer has repaired its password since.\n"

// All that a repeated guess prints.
fn reminder_of(word: Str, answer: Str) -> Text {
  "You've already guessed {word}, so it's still your move.\n{answer}\n{move_prompt}"
}

test "a repeated guess is a reminder each time, and has no row in the ending" {
  output =
    run_game("--seed 2", ["glub7", "guess bulbo8", "guess bulbo8", "GUESS BULBO8", "guess bulbo4"])
  reminder = reminder_of("bulbo8", hot)
  histories = """
      glub7      bulbo4
      |          |             you guessed bulbo8: hot
      |          |          1. computer: end with a digit
      |          GUESSED       you guessed bulbo4: right
      glub7      bulbo4
    """
  expect_in_order(output, [
    "=== Round 2",
    "{move_prompt}{reminder}{reminder}\nYou guess bulbo4.",
    "You win!",
    histories,
  ])
  expect output.count("=== Round") == 2
}

test "each word is reminded of its own answer" {
  output = run_game("--seed 2", [
    "glub7", "guess bulba8", "guess zzzz", "guess bulba8", "guess zzzz", "rules",
  ])
  expect_in_order(output, [
    "{reminder_of("bulba8", warm)}{reminder_of("zzzz", cold)}\n=== Round 3",
    "???     6 edits left, hiding among 590 words",
  ])
}

test "against every rival, a duel goes on as if a reminder hadn't been asked for" {
  options = "--seed 2 " + each("", "--rival rookie", "--rival champion", "--ladder")
  before = ["glub7", "guess bulbo8", "contain b"]
  after = ["hint", "suspects", "quit"]
  output = run_game(options, before[..] + ["guess bulbo8"] + after)
  reminder = reminder_of("bulbo8", hot)
  expect output.count(reminder) == 1
  expect output.replace(reminder, "") == run_game(options, before[..] + after)
}

test "a repeated guess waits for a repair, and is then a reminder" {
  output =
    run_game("--seed 2", ["zaza", "guess bulbo8", "guess bulbo8", "zaza4", "guess bulbo8", "rules"])
  expect_in_order(output, [
    "(hint)\nRepair your password first. Type the new one, as a single word.\n\nYou whisper",
    "{reminder_of("bulbo8", hot)}\n=== Round 2",
    "zaza4   5 edits left",
  ])
}

test "a word that only the computer has guessed is an ordinary guess" {
  output = run_game("--seed 2 --rival champion", ["bal4", "not repeat", "length 4", "guess lab4"])
  expect_in_order(output, [
    "The computer guesses lab4.",
    "You guess lab4.\n{cold}\nThe computer ",
    "you guessed lab4",
  ])
}

test "a guess from a ladder's earlier duel is an ordinary guess" {
  output = run_game("--seed 2 --ladder", [
    "glub7", "guess bulbo8", "guess bulbo4", "keep none", "zulu4", "guess bulbo8", "guess bulbo8",
  ])
  expect_in_order(output, [
    "=== Duel 2",
    "You guess bulbo8.\n{cold}",
    "=== Round 2",
    reminder_of("bulbo8", cold),
  ])
}

test "a refused guess is refused again" {
  output = run_game("--seed 2", ["glub7", "guess xxxx", "guess xxxx"])
  expect output.count("The door has only these keys") == 2 and not output.contains("already")
}

test "a word that was guessed before wins, once the computer has repaired to it" {
  output = run_game("--seed 2", ["glub7", "guess gulbo4", "contain g", "guess gulbo4"])
  expect_in_order(output, [
    "You guess gulbo4.\n{hot}",
    "whispers a new password",
    "You guess gulbo4.\n{tried_before}\"That's the word!\" says the toad.\n",
    "You win!",
  ])
}

test "after the computer's repair, a repeated guess takes a turn, and is then a reminder" {
  output = run_game("--seed 2", [
    "glub7", "guess bulbo8", "contain g", "guess bulbo8", "glubo7", "guess bulbo8",
  ])
  expect_in_order(output, [
    "You guess bulbo8.\n{hot}",
    "whispers a new password",
    "You guess bulbo8.\n{tried_before}{warm}",
    "have b somewhere before o",
    "=== Round 4",
    "You whisper your new password",
    reminder_of("bulbo8", warm),
  ])
}

test "after the computer's repair, a repeated guess takes a turn even if its answer is the same" {
  crab = "\"Hot! One edit away,\" says the crab.\n"
  output =
    run_game("--seed 345", ["deob6", "guess pdeib6", "contain d", "guess pdeib6", "suspects"])
  expect_in_order(output, [
    "You guess pdeib6.\n{crab}",
    "hiding among 29 words",
    "You guess pdeib6.\n{tried_before}{crab}\nThe computer ",
    "=== Round 4",
    "The computer's password can only be deib6.",
    "you guessed pdeib6: hot",
    "you guessed pdeib6: hot",
  ])
}

test "help says when a repeated guess is a reminder" {
  output = run_game("--seed 2", ["help"])
  expect_in_order(output, [
    "guess WORD",
    "already guessed it in this duel",
    "hasn't repaired its password since",
    "and move again.",
    "takes your turn and can win",
  ])
}

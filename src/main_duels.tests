// A single duel, from the first password to the ending.
import server/scenarios
import ./runner { expect_in_order, run_game }

with scenarios

test "README.md's duel ends as it shows" {
  histories = """
      YOU        COMPUTER
      glub7      bulbo4
      |          bulgo4 -1  1. you: contain the letter g
      |          |          2. computer: not repeat a key
      |          |          3. you: end with a digit
      gluba7 -1  |          4. computer: be exactly 6 keys long
      |          GUESSED       you guessed bulgo4: right
      gluba7     bulgo4
      5 left     5 left
    """
  output = run_game("--seed 2", ["glub7", "contain g", "end digit", "gluba7", "guess bulgo4"])
  expect_in_order(output, ["You win!", "\n\n{histories}\n\n"])
}

test "the player wins by a guess" {
  output = run_game("--seed 2", [" GLUB7\r", "", "Guess BULBO4"])
  expect_in_order(output, ["That's the word!", "You win!", "glub7      bulbo4"])
}

test "the player wins by exhausting the budget" {
  output = run_game("--seed 2 --edits 0", ["glub7", "contain g"])
  expect_in_order(output, ["You win!", "It had 0.", "BROKEN"])
}

test "the player loses when a repair is out of reach" {
  lines = ["glub7"] + ["zzzz", "zzzzz", "zzzzzz"].map(word => "guess {word}")
  output = run_game("--seed 2 --edits 0", lines)
  expect_in_order(output, ["The computer wins", "You had 0.", "BROKEN"])
}

test "a refused line is explained, and doesn't use up the turn" {
  output = run_game("--seed 2", [
    "flumph", "glu", "glub7", "contain z", "stutter", "dance", "contain q", "guess a",
    "guess bulbo4",
  ])
  expect_in_order(output, [
    "only these keys",
    "4 to 6 keys",
    "Hypocrite!",
    "too strange for round 1",
    "no rule",
    "\"contain KEY\"",
    "4 to 6 keys",
    "You win!",
  ])
}

test "a broken password has to be repaired before the next move" {
  output = run_game("--seed 2 --edits 3", [
    "glub7", "contain g", "end digit", "guess bulgo4", "glub77", "zoga48", "glaub4", "end digit",
  ])
  expect_in_order(output, [
    "NO  4.",
    "password first",
    "breaks rule 2",
    "take 6 edits, and you have 3",
    "pay 2 edits",
    "obeys that already",
    "glaub4 -2",
  ])
}

test "a player can leave before choosing a password" {
  output = run_game("", [each("", "quit\nglub7\n")])
  expect output.ends_with("Invent a nonsense password of 4 to 6 of these keys.\n")
}

test "the computer's passwords are shown in the ending, and no sooner" {
  output = run_game("--seed 2 {each("", "--ladder")}", ["glub7", "contain g", each("quit", "")])
  (duel, some(ending)) = output.cut_text("You slip away") else panic("the player has left")
  for password in ["bulbo4", "bulgo4"] {
    expect not duel.contains(password) and ending.contains(password)
  }
}

test "the ending's columns line up with a budget of six digits" {
  histories = """
      YOU         COMPUTER
      glub7       bulbo4
      glub7       bulbo4
      100000 left 100000 left
    """
  output = run_game("--seed 2 --edits 100000", ["glub7", "quit"])
  expect_in_order(output, ["\n{histories}\n"])
}

test "the ending's columns line up with a budget of ten digits" {
  histories = """
      YOU             COMPUTER
      glub7           bulbo4
      glub7           bulbo4
      9999999999 left 9999999999 left
    """
  output = run_game("--seed 2 --edits 9999999999", ["glub7", "quit"])
  expect_in_order(output, ["\n{histories}\n"])
}

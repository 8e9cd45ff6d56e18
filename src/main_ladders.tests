// Ladders: their lives and summary, their questions, and their house rules.
import server/scenarios
import ./ladder_screens
import ./narration
import ./runner { expect_in_order, move_prompt, run_game, six_rules, sock_keys }

with scenarios

// With no edits, this leaves the rookie's bulbo4 no repair.
const quick_win = "glub7\ncontain g"

fn summary_rows(output: Str) -> List<Text> {
  summary = output.cut_text("=== Your ladder").1 else panic("a ladder has a summary")
  summary.cut_text("\n\n").0.lines()[1..].map(row => "{row.trim()}")
}

test "a ladder's first duel plays as a duel against the rookie does" {
  lines = ["glub7", "hint", "contain g", "suspects", "hint", "guess aaaa", "hint", "quit"]
  single = run_game("--seed 2 --rival rookie", lines)
  (_, some(duel)) = single.cut_text("\nTo replay").0.cut_text(narration.password_prompt)
    else panic("a duel asks for a password")
  output = run_game("--seed 2 --edits 6 --ladder", lines)
  rung = "  You face the rookie, with 3 lives.\n"
  expect output.count(rung) == output.count("=== Round") and output.replace(rung, "").contains(duel)
}

test "a win waves you up the ladder, a loss lets you try again, and both retire their words" {
  output =
    run_game("--seed 2 --edits 0 --ladder", [quick_win, "hint", "keep none", "zzzz", "guess glub7"])
  expect_in_order(output, [
    "The computer hangs its screen in shame.",
    "The toad waves you up the ladder.",
    `That's no answer. Type "keep N" with a listed number, or "keep none".`,
    "That costs you a life, but the toad lets you try again.",
    "=== Duel 3",
    "These passwords are retired:\n  abo7    bulbo4  glub7   zzzz\n\n",
  ])
}

test "each loss costs a life against the same rival, and the last shuts the door" {
  // A guess that comes when a duel is over is refused as a password.
  losses = ["zzzz", "7777", "8888"].flat_map(word => [word] + List.filled(6, "guess glub7"))
  output = run_game("--seed 2 --edits 0 --ladder", ["glub7", "guess bulbo4"] + losses)
  expect_in_order(output, [
    "You win!",
    "Duel 2",
    "regular, with 3 lives",
    "COMPUTER",
    "Duel 3",
    "regular, with 2 lives",
    "COMPUTER",
    "Duel 4",
    "regular, with 1 life",
    "shuts the door",
    "COMPUTER",
  ])
  expect output.count("shuts the door") == 1
  expect not output.contains("Welcome") and not output.contains("keep")
  expect summary_rows(output) == [
    "1. the rookie    won by you, by a guess",
    "2. the regular   won by the computer, on edits",
    "3. the regular   won by the computer, on edits",
    "4. the regular   won by the computer, on edits",
  ]
}

test "a duel that's lost to a guess costs a life, and the summary says how" {
  output = run_game("--seed 75 --ladder", [six_rules, "scrabble 12", "chant", "guess aaaa", "quit"])
  expect_in_order(output, [
    "The computer guesses xoga9.\n\"Warm.",
    "The computer guesses xego9.\n\"That's the word!\"",
    "=== Duel 2",
    "You face the rookie, with 2 lives.",
    "\n  1. the rookie    won by the computer, by a guess\n",
  ])
  expect summary_rows(output).size == 1
}

test "only beating the champion welcomes you, and house rules stand in the order kept" {
  output = run_game("--seed 2 --edits 0 --ladder", [
    quick_win,
    "keep 1",
    "7gg7",
    "start digit",
    "keep 1",
    "keep 2",
    "4ggg4",
    "end digit",
  ])
  expect_in_order(output, [
    "for good:\n   2. start with a digit\n\n",
    "No rule that was made",
    "You face the champion, with 3 lives.",
    "  ok  1. house: contain the letter g\n  ok  2. house: start with a digit\n",
    "Welcome to the Order of the Damp Sock!",
  ])
  expect output.count("Welcome") == 1 and output.count(ladder_screens.keep_prompt) == 2
  expect summary_rows(output).last() == "3. the champion  won by you, on edits"
  expect not output.contains("any allowed word")
}

test "a ladder that's left before any duel is finished still has its summary" {
  output = run_game("--seed 2 --edits 0 --ladder", [each("", "glub7"), each("", "quit")])
  expect summary_rows(output) == ["No duel was finished."]
}

test "a ladder can be left between duels" {
  output = run_game("--seed 2 --edits 0 --ladder", [
    quick_win,
    each("", "keep 1"),
    each("", "quit\nkeep 1\nglub8"),
  ])
  expect output.count("=== Round") == 1
  expect summary_rows(output) == ["1. the rookie    won by you, on edits"]
}

test "rules is answered before a ladder's first password and after it, but hint isn't" {
  before = """
    {narration.password_prompt}
    There are no house rules.

    No password is retired yet.

    {narration.password_prompt}
    The door has only these keys:
    {sock_keys}
    """
  after = """
    === Round 1 ======================================================
      You face the rookie, with 3 lives.
    {sock_keys}

      You       glub7   6 edits left, hiding among 1,110,000 words
      Computer  ???     6 edits left, hiding among 1,110,000 words

    No password is retired yet.
    """
  output = run_game("--seed 2 --ladder", ["rules", "hint", "glub7", "rules"])
  expect_in_order(output, [before, "{move_prompt}\n{after}\n\n{move_prompt}"])
}

test "in a ladder, help explains it and rules shows the retired words" {
  output = run_game("--seed 2 --edits 0 --ladder", [
    "glub7", "guess bulbo4", "help", "rules", "glub7", "glub8", "help", "rules",
  ])
  retired = "These passwords are retired:\n  bulbo4  glub7\n\n"
  expect_in_order(output, [
    retired,
    "{ladder_screens.help}\n\nInvent a",
    "{retired}Invent a",
    "glub7 is retired",
    "{ladder_screens.help}\n\nYour move:",
    "{retired}Your move:",
  ])
}

test "at the offer, rules repeats the list, and help is answered" {
  prompt = ladder_screens.keep_prompt
  list = "   1. contain the letter g\n\n{prompt}"
  output = run_game("--seed 2 --edits 0 --ladder", [quick_win, "rules", "help", "KEEP 1"])
  expect_in_order(output, [
    list,
    "bulbo4  glub7",
    list,
    "{ladder_screens.help}\n\n{prompt}",
    "=== Duel 2",
  ])
}

test "a kept rule binds both sides from the start of the next duel" {
  answers = "keep 2\nkeep 0\ncontain a\nkeep 1"
  output = run_game("--seed 2 --edits 0 --ladder", [
    quick_win,
    answers,
    "zulu4",
    "bulbo4",
    "glub7",
    "glub8",
    "contain g",
    "contain 8",
  ])
  expect_in_order(output, [
    "glub7      bulbo4",
    "for good:\n   1. contain the letter g\n\n{ladder_screens.keep_prompt}",
    "No rule that was made",
    "No rule that was made",
    "That's no answer.",
    "You face the regular, with 3 lives.",
    "   1. house: contain the letter g\n",
    "retired:\n  bulbo4  glub7\n",
    "That breaks rule 1.",
    "That breaks rule 1.",
    "glub7 is retired",
    "  ok  1. house: contain the letter g\n",
    "glub8   0 edits left, hiding among 512,948 words",
    "???     0 edits left, hiding among 512,948 words",
    "obeys that already",
    " 1. house: contain the letter g\n",
    " 2. you: contain the digit 8\n",
  ])
  expect not output.contains("Welcome")
}

test "keeping no rule leaves only the retired words out" {
  output = run_game("--seed 2 --edits 0 --ladder", [quick_win, "keep none", "zulu4", "quit"])
  (_, some(second)) = output.cut_text("=== Duel 2") else panic("the rookie was beaten")
  expect not second.contains("must...") and second.count("hiding among 1,109,998 words") == 2
  expect_in_order(second, ["You slip away", "COMPUTER\n  zulu4 ", "Your ladder"])
  expect summary_rows(output) == ["1. the rookie    won by you, on edits"]
}

test "a rule that leaves too few words is refused, and another can be kept" {
  lines = [
    "glub7", "contain g", "guess bulgo4", "keep 1", "gu77ug", "repeat", "47gg74", "guess 4784",
    "ougguo", "guess 4787", "guess 4788", "ogugo", "palindrome", "guess ogugo", "keep 7",
    "keep 2",
  ]
  output = run_game("--seed 2 --edits 30 --ladder", lines)

  // Four of the 561 palindromes with a g have just been retired.
  expect_in_order(output, ["leave only 557 words", "2. house: repeat a key"])
}

test "palindromes can be kept, and the next duel opens with round 1's menu" {
  duel = "g4444g\nrepeat\nlgllgl\nguess 4784\nguess 4787\nguess 4788\npalindrome\nguess bollob"
  output = run_game("--seed 2 --edits 30 --ladder", [duel, "keep 6", "guug"])

  // Three of the 2,100 palindromes have just been retired.
  expect_in_order(output, [
    "starts with any allowed word",
    "  ok  1. house: read the same backwards\n",
    "hiding among 2,097 words",
    "hiding among 2,097 words\n\n{narration.menu(1)}\n\nYour move",
  ])
}

test "the doorkeeper says when the computer has no word that it can say aloud" {
  output = run_game("--seed 2 --edits 0 --ladder", [
    "7gg7", "start digit", "keep 1", "4gg4", "end digit", "keep 2",
  ])
  expect_in_order(output, ["=== Duel 3", "starts with any allowed word", "Invent a"])
  expect output.count("any allowed word") == 1
}

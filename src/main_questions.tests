// The lines that don't use up a turn: help, menu, rules, hint and suspects.
import server/scenarios
import ./narration
import ./runner { expect_in_order, move_prompt, run_game }

with scenarios

test "questions are answered, and leaving shows the histories" {
  output =
    run_game("--seed 2", ["glub7", "help", "menu", "rules", "hint", "suspects", each("quit", "")])
  expect_in_order(output, [
    "On your turn",
    "Rules you can add",
    "=== Round 1",
    "You could type",
    "one of 1,110,000 words",
    "You slip away",
    "bulbo4",
    "--seed 2",
  ])
}

test "while a repair is owed, questions are answered, and the menu's news waits" {
  output =
    run_game("--seed 2", ["glub7", "contain g", "end digit", "menu", "suspects", "repair gluba7"])
  prompt = "Repair glub7: type a new password. It can be done in 1 edit. (hint)\n"
  [before, menu, suspects, after] =
    output.split_text(prompt).list() else panic("the prompt comes three times")
  expect not before.contains("order KEY KEY")
  expect menu == "{narration.menu(3)}\n\n" and menu.count("\n  ") == 12
  expect suspects.starts_with("The computer's password is one of 25,200 words, such as:\n")
  expect after.starts_with("""

    You whisper your new password, and pay 1 edit.

    Stranger rules are now on the menu:
      order KEY KEY  have the first key somewhere before the second
      sandwich       have one key between two of another, like xyx
      lonely         have a digit with no vowel beside it
      chant          have no two vowels, consonants or digits in a row

    {move_prompt}
    """)
}

test "a player can read how to play before choosing a password" {
  output = run_game("--seed 2", ["help", "glub7"])
  expect_in_order(output, ["On your turn", "=== Round 1", "glub7"])
}

test "at every prompt, help is answered, and the duel goes on from where it was" {
  // These answer the prompts for a password, a move and a repair.
  lines = ["glub7", "contain g", "end digit", "gluba7"]
  at = each(0..lines.size)
  plain = run_game("--seed 2", lines)
  asked = run_game("--seed 2", lines[..at] + ["help"] + lines[at..])

  (before, _) = asked.cut_text(narration.help)
  prompt = before.lines().last() else panic("a duel starts with a welcome")
  expect asked == "{before}{narration.help}\n\n{prompt}\n{plain.trim_prefix(before)}"
}

test "help ends with the computer's habits, and then the prompt comes again" {
  habits = """
    The suspects come from the doorkeeper's announcements alone. You may do better:
    the computer starts with a word that can be said aloud, and always makes one of
    the cheapest repairs.
    """
  tail = "give up\n\n{habits}\n\n"
  output = run_game("--seed 2", ["help", "glub7", "help", "contain g", "end digit", "help"])
  expect_in_order(output, ["{tail}Invent a", "{tail}Your move:", "{tail}Repair glub7:"])
}

test "before a single duel, rules is read as a password, and refused" {
  output = run_game("--seed 2", ["rules"])
  expect_in_order(output, ["of these keys.\nThe door has only these keys"])
}

test "a hint doesn't overstate what a rule about length would break" {
  // Fewer than one suspect in ten has five keys.
  output = run_game("--seed 2", ["zzzz88", "guess aaaa", "hint"])
  expect output.contains("% of suspects")
  expect output.lines().filter(line => line.contains("not length 5")) == []
}

test "with one suspect left, the computer has nowhere to hide, and the hint is to guess" {
  output = run_game("--seed 2", [
    "bulbo4", "guess bulbo7", "guess bulbo8", "guess bulbo", "hint", "guess bulbo4",
  ])
  expect_in_order(output, [
    "=== Round 4",
    "You       bulbo4  6 edits left, hiding among 8,607 words\n",
    "Computer  ???     6 edits left, with nowhere to hide\n",
    "{move_prompt}No rule of yours looks likely to hurt. Try a guess.\n",
    "You win!",
  ])
}

test "the suspects that are listed are the computer's, and not the player's" {
  output = run_game("--seed 2", ["glub7", "guess bulbo7", "suspects"])
  expect_in_order(output, [
    "Hot!",
    "glub7   6 edits left, hiding among 333,000",
    "is one of 52 words, such as",
  ])
}

// These tests run the real main on a simulated machine.
import server/scenarios { becomes_true, start_command }
import ./ladder_screens
import ./narration
import ./scenes/runner { expect_in_order, move_prompt, run_game, run_main, six_rules, sock_keys }

with scenarios

test "the player wins by a guess" {
  output = run_game("--seed 2", [" GLUB7\r", "", "Guess BULBO4"])
  expect_in_order(output, ["That's the word!", "You win!", "glub7      bulbo4"])
}

test "the player wins by exhausting the budget" {
  output = run_game("--seed 2 --edits 0", ["glub7", "contain g"])
  expect_in_order(output, ["You win!", "It had 0.", "BROKEN"])
}

test "the player loses when a repair is out of reach" {
  lines = ["glub7"] + ["zzzz", "zzzzz", "zzzzzz"].map(word => "guess {word}")
  output = run_game("--seed 2 --edits 0", lines)
  expect_in_order(output, ["The computer wins", "You had 0.", "BROKEN"])
}

test "a refused line is explained, and doesn't use up the turn" {
  output = run_game("--seed 2", [
    "flumph", "glu", "glub7", "contain z", "stutter", "dance", "contain q", "guess a",
    "guess bulbo4",
  ])
  expect_in_order(output, [
    "only these keys",
    "4 to 6 keys",
    "Hypocrite!",
    "too strange for round 1",
    "no rule",
    "\"contain KEY\"",
    "4 to 6 keys",
    "You win!",
  ])
}

test "a broken password has to be repaired before the next move" {
  output = run_game("--seed 2 --edits 3", [
    "glub7", "contain g", "end digit", "guess bulgo4", "glub77", "zoga48", "glaub4", "end digit",
  ])
  expect_in_order(output, [
    "NO  4.",
    "password first",
    "breaks rule 2",
    "take 6 edits, and you have 3",
    "pay 2 edits",
    "obeys that already",
    "glaub4 -2",
  ])
}

test "questions are answered, and leaving shows the histories" {
  output =
    run_game("--seed 2", ["glub7", "help", "menu", "rules", "hint", "suspects", each("quit", "")])
  expect_in_order(output, [
    "On your turn",
    "Rules you can add",
    "=== Round 1",
    "You could type",
    "one of 1,110,000 words",
    "You slip away",
    "bulbo4",
    "--seed 2",
  ])
}

test "the suspects that are listed are the computer's, and not the player's" {
  output = run_game("--seed 2", ["glub7", "guess bulbo7", "suspects"])
  expect_in_order(output, [
    "Hot!",
    "glub7   6 edits left, hiding among 333,000",
    "is one of 52 words, such as",
  ])
}

test "a player can leave before choosing a password" {
  output = run_game("", [each("", "quit\nglub7\n")])
  expect output.ends_with("Invent a nonsense password of 4 to 6 of these keys.\n")
}

test "a negative budget is refused" { expect run_main("--edits -1", []).exit_code == 2 }

test "a hint doesn't overstate what a rule about length would break" {
  // Fewer than one suspect in ten has five keys.
  output = run_game("--seed 2", ["zzzz88", "guess aaaa", "hint"])
  expect output.contains("% of suspects")
  expect output.lines().filter(line => line.contains("not length 5")) == []
}

test "the options for a replay include the budget" {
  output = run_game("--seed 2 --edits 0", ["glub7", "contain g"])
  expect_in_order(output, ["You win!", "To replay", "--edits 0"])
}

test "however a duel was started, the options that it ends with replay all of it" {
  // One of the first two lines is a password at any door.
  lines = ["oooo", "aaaa", "start vowel", "hint", "suspects"]
  first = run_game("{each("", "--seed -5")} {each("", "--edits 15")}", lines)
  options = first.lines().last() else panic("a duel has an ending")
  expect run_game(options, lines) == first
}

test "a player can read how to play before choosing a password" {
  output = run_game("--seed 2", ["help", "glub7"])
  expect_in_order(output, ["On your turn", "=== Round 1", "glub7"])
}

test "at every prompt, help is answered, and the duel goes on from where it was" {
  // These answer the prompts for a password, a move and a repair.
  lines = ["glub7", "contain g", "end digit", "gluba7"]
  at = each(0..lines.size)
  plain = run_game("--seed 2", lines)
  asked = run_game("--seed 2", lines[..at] + ["help"] + lines[at..])

  (before, _) = asked.cut_text(narration.help)
  prompt = before.lines().last() else panic("a duel starts with a welcome")
  expect asked == "{before}{narration.help}\n\n{prompt}\n{plain.trim_prefix(before)}"
}

test "help ends with the computer's habits, and then the prompt comes again" {
  habits = """
    The suspects come from the doorkeeper's announcements alone. You may do better:
    the computer starts with a word that can be said aloud, and always makes one of
    the cheapest repairs.
    """
  tail = "give up\n\n{habits}\n\n"
  output = run_game("--seed 2", ["help", "glub7", "help", "contain g", "end digit", "help"])
  expect_in_order(output, ["{tail}Invent a", "{tail}Your move:", "{tail}Repair glub7:"])
}

test "without a seed, each duel gets its own" {
  lines = ["oooo", "aaaa"]
  expect run_game("", lines) != run_game("", lines)
}

test "a ban's footnote says how to obey it, in the decree and on the board" {
  output = run_game("--seed 2", ["glub7", "contain g"])
  expect_in_order(output, [
    "The computer decrees:\n  \"Your password must not repeat a key.\"\n"
      + "  (no key twice, anywhere in the word)\n",
    "\n  ok  2. not repeat a key (no key twice, anywhere in the word)\n",
  ])
}

test "a refused repair is told how to obey the ban that it breaks" {
  output = run_game("--seed 2", [
    "glub7", "contain g", "end digit", "gluba7", "not chant", "gulob7", "glubo7", "not touch g o",
  ])
  expect_in_order(output, [
    "That breaks rule 5. Your password must...\n"
      + "  not be easy to chant (needs two vowels, consonants or digits in a row)\n",
    "You whisper your new password, and pay 1 edit.",
    "not have g and o holding hands.\"\n  (never side by side, either way round)\n",
  ])
}

test "a board can have the footnotes of a ban and of a plain rule" {
  output = run_game("--seed 46", [
    "bibo9", "start consonant", "length 5", "order i 9", "bib59", "sandwich",
  ])
  expect_in_order(output, [
    "\n  ok  6. not be easy to chant (needs two vowels, consonants or digits in a row)\n"
      + "  ok  7. contain a sandwich (a key between two of another, like xyx)\n",
  ])
}

test "the player's own ban is decreed with how to obey it" {
  output = run_game("--seed 2", ["glub7", "guess aaaa", "not stutter"])
  expect_in_order(output, [
    "You decree:\n  \"Your password must not stutter.\"\n  (never the same key twice in a row)\n",
  ])
}

test "the ending's columns line up with a budget of six digits" {
  histories = """
      YOU         COMPUTER
      glub7       bulbo4
      glub7       bulbo4
      100000 left 100000 left
    """
  output = run_game("--seed 2 --edits 100000", ["glub7", "quit"])
  expect_in_order(output, ["\n{histories}\n"])
}

test "the ending's columns line up with a budget of ten digits" {
  histories = """
      YOU             COMPUTER
      glub7           bulbo4
      glub7           bulbo4
      9999999999 left 9999999999 left
    """
  output = run_game("--seed 2 --edits 9999999999", ["glub7", "quit"])
  expect_in_order(output, ["\n{histories}\n"])
}

test "every rival starts with the seed's password, and is named for a replay" {
  rival = each(Rival.all.filter(other => other != :regular))
  output = run_game("--seed 2 --rival {rival.name}", ["glub7", "quit"])
  expect output.contains("  YOU        COMPUTER\n  glub7      bulbo4\n  glub7      bulbo4\n")
  expect output.lines().last() == "  --seed 2 --edits 6 --rival {rival.name}"
}

test "a single duel names its rival only for a replay, and winning it welcomes you" {
  rival = each("rookie", "champion")
  output = run_game("--seed 2 --rival {rival}", ["glub7", "guess bulbo4"])
  expect output.count(rival) == 1 and output.ends_with("--rival {rival}\n")
  expect output.contains("Welcome to the Order of the Damp Sock!")
}

test "naming the regular prints just what leaving it out does" {
  lines = ["glub7", "contain g", "end digit", "quit"]
  expect run_game("--seed 2 --rival regular", lines) == run_game("--seed 2", lines)
}

test "an unknown rival is a usage error" {
  run = run_main("--rival boss", ["glub7"])
  expect run.exit_code == 2 and run.stdout == "" and run.stderr.contains("rookie")
}

test "a ladder can't be given a rival" {
  run = run_main("--ladder --rival {each(Rival.all).name}", ["glub7"])
  expect run.exit_code == 2 and run.stdout == "" and run.stderr.contains("can't go with --rival")
}

fn summary_rows(output: Str) -> List<Text> {
  summary = output.cut_text("=== Your ladder").1 else panic("a ladder has a summary")
  summary.cut_text("\n\n").0.lines()[1..].map(row => "{row.trim()}")
}

test "a ladder's first duel plays as a duel against the rookie does" {
  lines = ["glub7", "hint", "contain g", "suspects", "hint", "guess aaaa", "hint", "quit"]
  single = run_game("--seed 2 --rival rookie", lines)
  (_, some(duel)) = single.cut_text("\nTo replay").0.cut_text(narration.password_prompt)
    else panic("a duel asks for a password")
  output = run_game("--seed 2 --edits 6 --ladder", lines)
  rung = "  You face the rookie, with 3 lives.\n"
  expect output.count(rung) == output.count("=== Round") and output.replace(rung, "").contains(duel)
}

test "each loss costs a life against the same rival, and the last shuts the door" {
  // A guess that comes when a duel is over is refused as a password.
  losses = ["zzzz", "7777", "8888"].flat_map(word => [word] + List.filled(6, "guess glub7"))
  output = run_game("--seed 2 --edits 0 --ladder", ["glub7", "guess bulbo4"] + losses)
  expect_in_order(output, [
    "You win!",
    "Duel 2",
    "regular, with 3 lives",
    "COMPUTER",
    "Duel 3",
    "regular, with 2 lives",
    "COMPUTER",
    "Duel 4",
    "regular, with 1 life",
    "shuts the door",
    "COMPUTER",
  ])
  expect output.count("shuts the door") == 1
  expect not output.contains("Welcome") and not output.contains("keep")
  expect summary_rows(output) == [
    "1. the rookie    won by you, by a guess",
    "2. the regular   won by the computer, on edits",
    "3. the regular   won by the computer, on edits",
    "4. the regular   won by the computer, on edits",
  ]
}

test "a ladder that's left before any duel is finished still has its summary" {
  output = run_game("--seed 2 --edits 0 --ladder", [each("", "glub7"), each("", "quit")])
  expect summary_rows(output) == ["No duel was finished."]
}

test "in a ladder, help explains it and rules shows the retired words" {
  output = run_game("--seed 2 --edits 0 --ladder", [
    "glub7", "guess bulbo4", "help", "rules", "glub7", "glub8", "help", "rules",
  ])
  retired = "These passwords are retired:\n  bulbo4  glub7\n\n"
  expect_in_order(output, [
    retired,
    "{ladder_screens.help}\n\nInvent a",
    "{retired}Invent a",
    "glub7 is retired",
    "{ladder_screens.help}\n\nYour move:",
    "{retired}Your move:",
  ])
}

test "before a single duel, rules is still only a misspelled password" {
  output = run_game("--seed 2", ["rules"])
  expect_in_order(output, ["of these keys.\nThe door has only these keys"])
}

// With no edits, this leaves the rookie's bulbo4 no repair.
const quick_win = "glub7\ncontain g"

test "a kept rule binds both sides from the start of the next duel" {
  answers = "keep 2\nkeep 0\ncontain a\nkeep 1"
  output = run_game("--seed 2 --edits 0 --ladder", [
    quick_win,
    answers,
    "zulu4",
    "bulbo4",
    "glub7",
    "glub8",
    "contain g",
    "contain 8",
  ])
  expect_in_order(output, [
    "glub7      bulbo4",
    "for good:\n   1. contain the letter g\n\n{ladder_screens.keep_prompt}",
    "No rule that was made",
    "No rule that was made",
    "That's no answer.",
    "You face the regular, with 3 lives.",
    "   1. house: contain the letter g\n",
    "retired:\n  bulbo4  glub7\n",
    "That breaks rule 1.",
    "That breaks rule 1.",
    "glub7 is retired",
    "  ok  1. house: contain the letter g\n",
    "glub8   0 edits left, hiding among 512,948 words",
    "???     0 edits left, hiding among 512,948 words",
    "obeys that already",
    " 1. house: contain the letter g\n",
    " 2. you: contain the digit 8\n",
  ])
  expect not output.contains("Welcome")
}

test "keeping no rule leaves only the retired words out" {
  output = run_game("--seed 2 --edits 0 --ladder", [quick_win, "keep none", "zulu4", "quit"])
  (_, some(second)) = output.cut_text("=== Duel 2") else panic("the rookie was beaten")
  expect not second.contains("must...") and second.count("hiding among 1,109,998 words") == 2
  expect_in_order(second, ["You slip away", "COMPUTER\n  zulu4 ", "Your ladder"])
  expect summary_rows(output) == ["1. the rookie    won by you, on edits"]
}

test "a ladder can be left between duels" {
  output = run_game("--seed 2 --edits 0 --ladder", [
    quick_win,
    each("", "keep 1"),
    each("", "quit\nkeep 1\nglub8"),
  ])
  expect output.count("=== Round") == 1
  expect summary_rows(output) == ["1. the rookie    won by you, on edits"]
}

test "at the offer, rules repeats the list, and help is answered" {
  prompt = ladder_screens.keep_prompt
  list = "   1. contain the letter g\n\n{prompt}"
  output = run_game("--seed 2 --edits 0 --ladder", [quick_win, "rules", "help", "KEEP 1"])
  expect_in_order(output, [
    list,
    "bulbo4  glub7",
    list,
    "{ladder_screens.help}\n\n{prompt}",
    "=== Duel 2",
  ])
}

test "only beating the champion welcomes you, and house rules stand in the order kept" {
  output = run_game("--seed 2 --edits 0 --ladder", [
    quick_win,
    "keep 1",
    "7gg7",
    "start digit",
    "keep 1",
    "keep 2",
    "4ggg4",
    "end digit",
  ])
  expect_in_order(output, [
    "for good:\n   2. start with a digit\n\n",
    "No rule that was made",
    "You face the champion, with 3 lives.",
    "  ok  1. house: contain the letter g\n  ok  2. house: start with a digit\n",
    "Welcome to the Order of the Damp Sock!",
  ])
  expect output.count("Welcome") == 1 and output.count(ladder_screens.keep_prompt) == 2
  expect summary_rows(output).last() == "3. the champion  won by you, on edits"
  expect not output.contains("any allowed word")
}

test "the doorkeeper says when the computer has no word that it can say aloud" {
  output = run_game("--seed 2 --edits 0 --ladder", [
    "7gg7", "start digit", "keep 1", "4gg4", "end digit", "keep 2",
  ])
  expect_in_order(output, ["=== Duel 3", "starts with any allowed word", "Invent a"])
  expect output.count("any allowed word") == 1
}

test "palindromes can be kept, and the next duel's menu is as ever" {
  duel = "g4444g\nrepeat\nlgllgl\nguess 4784\nguess 4787\nguess 4788\npalindrome\nguess bollob"
  output = run_game("--seed 2 --edits 30 --ladder", [duel, "keep 6", "guug"])

  // Three of the 2,100 palindromes have just been retired.
  expect_in_order(output, [
    "starts with any allowed word",
    "  ok  1. house: read the same backwards\n",
    "hiding among 2,097 words",
    "hiding among 2,097 words\n\n{narration.menu(1)}\n\nYour move",
  ])
}

test "a rule that leaves too few words is refused, and another can be kept" {
  lines = [
    "glub7", "contain g", "guess bulgo4", "keep 1", "gu77ug", "repeat", "47gg74", "guess 4784",
    "ougguo", "guess 4787", "guess 4788", "ogugo", "palindrome", "guess ogugo", "keep 7",
    "keep 2",
  ]
  output = run_game("--seed 2 --edits 30 --ladder", lines)

  // Four of the 561 palindromes with a g have just been retired.
  expect_in_order(output, ["leave only 557 words", "2. house: repeat a key"])
}

const hot = "\"Hot! One edit away,\" says the toad.\n"
const warm = "\"Warm. Two edits away,\" says the toad.\n"
const cold = "\"Cold. Three edits away or more,\" says the toad.\n"

// All that a repeated guess prints.
fn reminder_of(word: Str, answer: Str) -> Text {
  "You've already guessed {word}, so it's still your move.\n{answer}\n{move_prompt}"
}

test "a repeated guess is a reminder each time, and has no row in the ending" {
  output =
    run_game("--seed 2", ["glub7", "guess bulbo8", "guess bulbo8", "GUESS BULBO8", "guess bulbo4"])
  reminder = reminder_of("bulbo8", hot)
  histories = """
      glub7      bulbo4
      |          |             you guessed bulbo8: hot
      |          |          1. computer: end with a digit
      |          GUESSED       you guessed bulbo4: right
      glub7      bulbo4
    """
  expect_in_order(output, [
    "=== Round 2",
    "{move_prompt}{reminder}{reminder}\nYou guess bulbo4.",
    "You win!",
    histories,
  ])
  expect output.count("=== Round") == 2
}

test "each word is reminded of its own answer" {
  output = run_game("--seed 2", [
    "glub7", "guess bulba8", "guess zzzz", "guess bulba8", "guess zzzz", "rules",
  ])
  expect_in_order(output, [
    "{reminder_of("bulba8", warm)}{reminder_of("zzzz", cold)}\n=== Round 3",
    "???     6 edits left, hiding among 590 words",
  ])
}

test "against every rival, a duel goes on as if a reminder hadn't been asked for" {
  options = "--seed 2 " + each("", "--rival rookie", "--rival champion", "--ladder")
  before = ["glub7", "guess bulbo8", "contain b"]
  after = ["hint", "suspects", "quit"]
  output = run_game(options, before[..] + ["guess bulbo8"] + after)
  reminder = reminder_of("bulbo8", hot)
  expect output.count(reminder) == 1
  expect output.replace(reminder, "") == run_game(options, before[..] + after)
}

test "a repeated guess waits for a repair, and is then a reminder" {
  output =
    run_game("--seed 2", ["zaza", "guess bulbo8", "guess bulbo8", "zaza4", "guess bulbo8", "rules"])
  expect_in_order(output, [
    "(hint)\nRepair your password first. Type the new one, as a single word.\n\nYou whisper",
    "{reminder_of("bulbo8", hot)}\n=== Round 2",
    "zaza4   5 edits left",
  ])
}

test "a word that only the computer has guessed is an ordinary guess" {
  output = run_game("--seed 2 --rival champion", ["bal4", "not repeat", "length 4", "guess lab4"])
  expect_in_order(output, [
    "The computer guesses lab4.",
    "You guess lab4.\n{cold}\nThe computer ",
    "you guessed lab4",
  ])
}

test "a guess from a ladder's earlier duel is an ordinary guess" {
  output = run_game("--seed 2 --ladder", [
    "glub7", "guess bulbo8", "guess bulbo4", "keep none", "zulu4", "guess bulbo8", "guess bulbo8",
  ])
  expect_in_order(output, [
    "=== Duel 2",
    "You guess bulbo8.\n{cold}",
    "=== Round 2",
    reminder_of("bulbo8", cold),
  ])
}

test "a refused guess is refused again" {
  output = run_game("--seed 2", ["glub7", "guess xxxx", "guess xxxx"])
  expect output.count("The door has only these keys") == 2 and not output.contains("already")
}

const tried_before = "You've tried it before, but the computer has repaired its password since.\n"

test "a word that was guessed before wins, once the computer has repaired to it" {
  output = run_game("--seed 2", ["glub7", "guess gulbo4", "contain g", "guess gulbo4"])
  expect_in_order(output, [
    "You guess gulbo4.\n{hot}",
    "whispers a new password",
    "You guess gulbo4.\n{tried_before}\"That's the word!\" says the toad.\n",
    "You win!",
  ])
}

test "a guess whose answer a repair has changed takes a turn, once" {
  output = run_game("--seed 2", [
    "glub7", "guess bulbo8", "contain g", "guess bulbo8", "glubo7", "guess bulbo8",
  ])
  expect_in_order(output, [
    "You guess bulbo8.\n{hot}",
    "whispers a new password",
    "You guess bulbo8.\n{tried_before}{warm}",
    "have b somewhere before o",
    "=== Round 4",
    "You whisper your new password",
    reminder_of("bulbo8", warm),
  ])
}

test "a guess whose answer a repair hasn't changed takes a turn too" {
  crab = "\"Hot! One edit away,\" says the crab.\n"
  output =
    run_game("--seed 345", ["deob6", "guess pdeib6", "contain d", "guess pdeib6", "suspects"])
  expect_in_order(output, [
    "You guess pdeib6.\n{crab}",
    "hiding among 29 words",
    "You guess pdeib6.\n{tried_before}{crab}\nThe computer ",
    "=== Round 4",
    "The computer's password can only be deib6.",
    "you guessed pdeib6: hot",
    "you guessed pdeib6: hot",
  ])
}

test "help says when a repeated guess is a reminder" {
  output = run_game("--seed 2", ["help"])
  expect_in_order(output, [
    "guess WORD",
    "already guessed it in this duel",
    "hasn't repaired its password since",
    "and move again.",
    "takes your turn and can win",
  ])
}

test "a rule that's typed as it was printed plays as its shorthand does" {
  (pasted, shorthand) = each(
    (`"Your password must contain the letter g."`, "contain g"),
    ("not repeat a key (no key twice, anywhere in the word)", "not repeat"),
    (`"Your password must not repeat a key." (no key twice, anywhere in the word)`, "not repeat"),
  )
  output = run_game("--seed 2", ["glub7", pasted])
  expect output.contains("You decree") and output == run_game("--seed 2", ["glub7", shorthand])
}

test "a rule can be typed with its legend" {
  options = "--seed 75 --rival rookie"
  pasted = "score exactly 12 at Scrabble (add up a=1 e=1 o=1 g=2 r=1 v=4 x=8)"
  output = run_game(options, [six_rules, pasted])
  expect output.contains("You decree:\n  \"Your password must score exactly 12")
  expect output == run_game(options, [six_rules, "scrabble 12"])
}

// Expects a line to be refused in just these words, and to cost nothing.
fn expect_refused(line: Str, advice: Str) {
  expect run_game("--seed 2", ["glub7", line])
    == run_game("--seed 2", ["glub7"]).replace(move_prompt, "{move_prompt}{advice}\n")
}

test "a rule with its ban's footnote is refused" {
  expect_refused(
    "repeat a key (no key twice, anywhere in the word)",
    `Type "repeat": use a key more than once.`,
  )
}

test "the advice on a mistyped ban keeps its not" {
  expect_refused(
    "not repeat twice",
    """
      Type "not repeat" to ban this rule:
        repeat         use a key more than once
      """,
  )
  expect_refused(
    "not contain x",
    """
      Type "not contain KEY" to ban this rule:
        contain KEY    contain that key
      {sock_keys}
      """,
  )
  expect_refused("contain x", "Type \"contain KEY\": contain that key.\n{sock_keys}")
}

test "the computer's passwords are shown in the ending, and no sooner" {
  output = run_game("--seed 2 {each("", "--ladder")}", ["glub7", "contain g", each("quit", "")])
  (duel, some(ending)) = output.cut_text("You slip away") else panic("the player has left")
  for password in ["bulbo4", "bulgo4"] {
    expect not duel.contains(password) and ending.contains(password)
  }
}

test "the rookie may guess one of six words, and miss" {
  output = run_game("--seed 75 --rival rookie", [six_rules, "scrabble 12", "chant"])
  expect_in_order(output, [
    "be easy to chant",
    "The computer guesses xoga9.\n\"Warm. Two edits away,\"",
  ])
}

test "Ctrl-C stops the game at once, with no ending" {
  scenarios.run(main, autostart: false, () => {
    game = start_command("--seed 2 {each("", "--ladder")}")
    game.type_text("glub7\n")
    expect becomes_true(1s, () => game.stdout().ends_with(move_prompt))
    game.signal(:int)
    expect game.wait_for_exit(1s) == 130
    expect game.stdout().ends_with(move_prompt) and game.stderr() == ""
  })
}

test "each rival makes its own rules, and a repair that's owed is BROKEN at the end" {
  (rival, first, second, fate) = each(
    ("rookie", "contain the letter b", "not be exactly 5 keys long", "BROKEN"),
    ("regular", "not repeat a key", "be exactly 6 keys long", "BROKEN"),
    ("champion", "contain the letter l", "contain the letter b", "|     "),
  )
  ending = """
    The toad shrugs.

      YOU        COMPUTER
      glub7      bulbo4
      |          bulgo4 -1  1. you: contain the letter g
      |          |          2. computer: {first}
      |          |             you guessed zzzz: cold
      {fate}     |          3. computer: {second}
      glub7      bulgo4
      6 left     5 left
    """
  output = run_game("--seed 2 --rival {rival}", ["glub7", "contain g", "guess zzzz", "quit"])
  expect_in_order(output, [ending])
}

test "rules is answered before a ladder's first password and after it, but hint isn't" {
  before = """
    {narration.password_prompt}
    There are no house rules.

    No password is retired yet.

    {narration.password_prompt}
    The door has only these keys:
    {sock_keys}
    """
  after = """
    === Round 1 ======================================================
      You face the rookie, with 3 lives.
    {sock_keys}

      You       glub7   6 edits left, hiding among 1,110,000 words
      Computer  ???     6 edits left, hiding among 1,110,000 words

    No password is retired yet.
    """
  output = run_game("--seed 2 --ladder", ["rules", "hint", "glub7", "rules"])
  expect_in_order(output, [before, "{move_prompt}\n{after}\n\n{move_prompt}"])
}

test "a win waves you up the ladder, a loss lets you try again, and both retire their words" {
  output =
    run_game("--seed 2 --edits 0 --ladder", [quick_win, "hint", "keep none", "zzzz", "guess glub7"])
  expect_in_order(output, [
    "The computer hangs its screen in shame.",
    "The toad waves you up the ladder.",
    `That's no answer. Type "keep N" with a listed number, or "keep none".`,
    "That costs you a life, but the toad lets you try again.",
    "=== Duel 3",
    "These passwords are retired:\n  abo7    bulbo4  glub7   zzzz\n\n",
  ])
}

test "a duel that's lost to a guess costs a life, and the summary says how" {
  output = run_game("--seed 75 --ladder", [six_rules, "scrabble 12", "chant", "guess aaaa", "quit"])
  expect_in_order(output, [
    "The computer guesses xoga9.\n\"Warm.",
    "The computer guesses xego9.\n\"That's the word!\"",
    "=== Duel 2",
    "You face the rookie, with 2 lives.",
    "\n  1. the rookie    won by the computer, by a guess\n",
  ])
  expect summary_rows(output).size == 1
}

test "with one suspect left, the computer has nowhere to hide, and the hint is to guess" {
  output = run_game("--seed 2", [
    "bulbo4", "guess bulbo7", "guess bulbo8", "guess bulbo", "hint", "guess bulbo4",
  ])
  expect_in_order(output, [
    "=== Round 4",
    "You       bulbo4  6 edits left, hiding among 8,607 words\n",
    "Computer  ???     6 edits left, with nowhere to hide\n",
    "{move_prompt}No rule of yours looks likely to hurt. Try a guess.\n",
    "You win!",
  ])
}

test "a shorthand in quotation marks is taken, but gets no advice if it's mistyped" {
  unknown = "That's no rule the door knows. Type menu to list them, or guess WORD to guess."
  output = run_game("--seed 2", ["glub7", `"not contain x"`, `"not end vowel"`])
  expect_in_order(output, [
    "{move_prompt}{unknown}\n\nYou decree:\n  \"Your password must not end with a vowel.\"\n",
  ])
}

test "while a repair is owed, questions are answered, and the menu's news waits" {
  output =
    run_game("--seed 2", ["glub7", "contain g", "end digit", "menu", "suspects", "repair gluba7"])
  prompt = "Repair glub7: type a new password. It can be done in 1 edit. (hint)\n"
  [before, menu, suspects, after] =
    output.split_text(prompt).list() else panic("the prompt comes three times")
  expect not before.contains("order KEY KEY")
  expect menu == "{narration.menu(3)}\n\n" and menu.count("\n  ") == 12
  expect suspects.starts_with("The computer's password is one of 25,200 words, such as:\n")
  expect after.starts_with("""

    You whisper your new password, and pay 1 edit.

    Stranger rules are now on the menu:
      order KEY KEY  have the first key somewhere before the second
      sandwich       have one key between two of another, like xyx
      lonely         have a digit with no vowel beside it
      chant          have no two vowels, consonants or digits in a row

    {move_prompt}
    """)
}

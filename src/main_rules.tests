// How rules are shown with their footnotes, typed back, and mistyped.
import server/scenarios
import ./runner { expect_in_order, move_prompt, run_game, six_rules, sock_keys }

with scenarios

// Expects a line to be refused in just these words, and to cost nothing.
fn expect_refused(line: Str, advice: Str) {
  expect run_game("--seed 2", ["glub7", line])
    == run_game("--seed 2", ["glub7"]).replace(move_prompt, "{move_prompt}{advice}\n")
}

test "a ban's footnote says how to obey it, in the decree and on the board" {
  output = run_game("--seed 2", ["glub7", "contain g"])
  expect_in_order(output, [
    "The computer decrees:\n  \"Your password must not repeat a key.\"\n"
      + "  (no key twice, anywhere in the word)\n",
    "\n  ok  2. not repeat a key (no key twice, anywhere in the word)\n",
  ])
}

test "the player's own ban is decreed with how to obey it" {
  output = run_game("--seed 2", ["glub7", "guess aaaa", "not stutter"])
  expect_in_order(output, [
    "You decree:\n  \"Your password must not stutter.\"\n  (never the same key twice in a row)\n",
  ])
}

test "a refused repair is told how to obey the ban that it breaks" {
  output = run_game("--seed 2", [
    "glub7", "contain g", "end digit", "gluba7", "not chant", "gulob7", "glubo7", "not touch g o",
  ])
  expect_in_order(output, [
    "That breaks rule 5. Your password must...\n"
      + "  not be easy to chant (needs two vowels, consonants or digits in a row)\n",
    "You whisper your new password, and pay 1 edit.",
    "not have g and o holding hands.\"\n  (never side by side, either way round)\n",
  ])
}

test "a board can have the footnotes of a ban and of a plain rule" {
  output = run_game("--seed 46", [
    "bibo9", "start consonant", "length 5", "order i 9", "bib59", "sandwich",
  ])
  expect_in_order(output, [
    "\n  ok  6. not be easy to chant (needs two vowels, consonants or digits in a row)\n"
      + "  ok  7. contain a sandwich (a key between two of another, like xyx)\n",
  ])
}

test "a rule that's typed as it was printed plays as its shorthand does" {
  (pasted, shorthand) = each(
    (`"Your password must contain the letter g."`, "contain g"),
    ("not repeat a key (no key twice, anywhere in the word)", "not repeat"),
    (`"Your password must not repeat a key." (no key twice, anywhere in the word)`, "not repeat"),
  )
  output = run_game("--seed 2", ["glub7", pasted])
  expect output.contains("You decree") and output == run_game("--seed 2", ["glub7", shorthand])
}

test "a rule can be typed with its legend" {
  options = "--seed 75 --rival rookie"
  pasted = "score exactly 12 at Scrabble (add up a=1 e=1 o=1 g=2 r=1 v=4 x=8)"
  output = run_game(options, [six_rules, pasted])
  expect output.contains("You decree:\n  \"Your password must score exactly 12")
  expect output == run_game(options, [six_rules, "scrabble 12"])
}

test "a shorthand in quotation marks is taken, but gets no advice if it's mistyped" {
  unknown = "That's no rule the door knows. Type menu to list them, or guess WORD to guess."
  output = run_game("--seed 2", ["glub7", `"not contain x"`, `"not end vowel"`])
  expect_in_order(output, [
    "{move_prompt}{unknown}\n\nYou decree:\n  \"Your password must not end with a vowel.\"\n",
  ])
}

test "a rule that's followed by its ban's footnote is refused" {
  expect_refused(
    "repeat a key (no key twice, anywhere in the word)",
    `Type "repeat": use a key more than once.`,
  )
}

test "the advice on a mistyped rule says what to type, with a not for a ban" {
  expect_refused(
    "not repeat twice",
    """
      Type "not repeat" to ban this rule:
        repeat         use a key more than once
      """,
  )
  expect_refused(
    "not contain x",
    """
      Type "not contain KEY" to ban this rule:
        contain KEY    contain that key
      {sock_keys}
      """,
  )
  expect_refused("contain x", "Type \"contain KEY\": contain that key.\n{sock_keys}")
}

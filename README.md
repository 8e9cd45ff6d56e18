# Your Password Must Contain

A word duel against the computer, for a seat in a make-believe clubhouse. You each invent a secret password on the door's keypad, and take turns adding ever stranger rules that your own obeys. A password that breaks has to be repaired from a budget of six edits. Win by leaving the computer a repair that it can't afford, or by guessing its word. Every rule you make is a clue to yours.

    stet build
    tmp/main

`--edits N` sets the budget: a small one makes a brawl, and a large one a guessing game. `--seed N` repeats a duel. To see a short one:

    printf '%s\n' glub7 'contain g' 'end digit' gluba7 'guess bulgo4' | tmp/main --seed 2

It ends with both words' histories:

      YOU        COMPUTER
      glub7      bulbo4
      |          bulgo4 -1  1. you: contain the letter g
      |          |          2. computer: not repeat a key
      |          |          3. you: end with a digit
      gluba7 -1  |          4. computer: be exactly 6 keys long
      |          GUESSED       you guessed bulgo4: right
      gluba7     bulgo4
      5 left     5 left

## Playing

| Type | To |
|-|-|
| `contain g`, `not end digit` | add a rule. Four kinds open in each of the first five rounds, up to `scrabble 17` and `palindrome` |
| `guess WORD` | use your turn on a guess, and hear if it's right, hot (one edit away), warm (two) or cold |
| a new password | repair yours when it's broken. Inserting, deleting or replacing a key costs one edit |
| `menu`, `rules` | list the kinds of rule that are open, or the standing rules and the score |
| `hint` | see some rules that you could add, with what each does to both sides, or some cheapest repairs |
| `suspects` | see the words that the computer's password could still be |
| `help`, `quit` | read how to play, or leave |

## What's proved

- A rule is accepted only if its author's current password obeys it.
- A repair is accepted exactly when it obeys every standing rule and fits the budget. It costs exactly its edit distance, and nothing else costs edits.
- You lose on edits exactly when a rule breaks your password and no repair is affordable. A guess wins exactly when it's the rival's current password.
- The referee's history of a password has every version of it, in order.
- The computer's moves are chosen from its view of the game. That view is the same whatever your password is, given the same rules, score and lists of suspects.

The compiler also enforces that the computer's modules can't ask the referee for a password, and that the lists of suspects are made by a module that can't either. They come from the referee's announcements.

## What's only tested

- What each rule means, and that it's read and worded correctly.
- That the computer makes legal moves and cheapest repairs, and picks rules that hurt. The referee checks its moves at run time, as it does yours.
- That a password is always among its suspects.
- All that's printed, including the hints and the ending's table. test/duels.py plays whole duels against the built program and audits their endings.

## The code

| In src/ | Has |
|-|-|
| word, key, keypad, clubhouse | words, edit distance, and what can be typed at each door |
| rule, wording, rulebook | what rules mean, how they're typed and read out, and the search for repairs |
| secret, duel | the budget, the histories and the referee |
| reach, suspects, view, game | what each player can know |
| appraisal, computer, hints | weighing moves, for the computer and for you |
| command, narration, refusals, ending, session, main | the terminal |

# Your Password Must Contain

This is a word game that you play against the computer in a terminal. The two of you duel for the last seat in a make-believe clubhouse, by inventing nonsense passwords and then making ever stranger rules about what a password must contain.

## How to play a duel

Build the game, and start it:

    stet build
    tmp/main

The doorkeeper shows you a keypad of ten keys, and you and the computer each invent a secret password from them. Then you take turns. On your turn, you either add a rule or guess the computer's password.

Your own password has to obey the rule that you add, so every rule is a clue to it. From then on, the rule binds you both. Whoever's password it breaks has to repair that password, out of a budget of six edits for the whole duel. You win by guessing the computer's password, or by leaving it a repair that it can't afford, and it can beat you in the same two ways.

This command plays a short duel:

    printf '%s\n' glub7 'contain g' 'end digit' gluba7 'guess bulgo4' | tmp/main --seed 2

You choose glub7 and demand a g, which makes the computer repair its password. Its second rule breaks yours, so you repair it to gluba7, and then you guess right. The ending shows both passwords' histories:

      YOU        COMPUTER
      glub7      bulbo4
      |          bulgo4 -1  1. you: contain the letter g
      |          |          2. computer: not repeat a key
      |          |          3. you: end with a digit
      gluba7 -1  |          4. computer: be exactly 6 keys long
      |          GUESSED       you guessed bulgo4: right
      gluba7     bulgo4
      5 left     5 left

These are the lines that you can type:

| Type | To |
|-|-|
| `contain g`, `not end digit` | add a rule. Four kinds open in each of the first five rounds, up to `scrabble 17` and `palindrome` |
| `guess WORD` | use your turn on a guess, and hear if it's right, hot (one edit away), warm (two) or cold |
| a new password | repair yours when it's broken. Inserting, deleting or replacing a key costs one edit |
| `menu`, `rules` | list the kinds of rule that are open, or the standing rules and the score |
| `hint` | see some rules that you could add, with what each does to both sides, or some cheapest repairs |
| `suspects` | see the words that the computer's password could still be |
| `help`, `quit` | read how to play, or leave |

A rule can also be typed as the game prints it, with or without the decree's quotation marks, and with or without its own footnote in brackets on the same line.

If you've already guessed a word in this duel, and the computer hasn't repaired its password since, the doorkeeper reminds you of its answer and you move again. Your own repairs don't matter. Once the computer has repaired, the word is an ordinary guess, whatever its answer: it takes your turn and can win, and you're told that you've tried it before.

Leaving a duel by `quit` or Ctrl-D shows the ending. Ctrl-C stops the game at once, with no histories, summary or replay line, so a game that began without `--seed` can't then be replayed.

The suspects come from the doorkeeper's announcements alone. You may do better: the computer starts with a word that can be said aloud, and always makes one of the cheapest repairs.

`--edits N` sets the budget. A small one makes a brawl, and a large one makes a guessing game. `--seed N`, with the same other options, repeats a duel or a ladder.

## Rivals

`--rival rookie`, `regular` or `champion` plays one duel against that rival. The regular is the default. The three differ only in their judgement:

- The rookie tries any rule that might hurt. It's likelier to guess when few suspects are left, but doesn't wait to be sure: it may guess one of six words, and often misses.
- The regular weighs what each rule would cost you against what it gives away.
- The champion also works out from the announcements which suspects are likely. It supposes that you favor words that can be said aloud and seldom overpay for a repair, and it steers its own repairs toward your likely password, where your rules hurt least.

These are the duels won in seeds 0 to 199, at the default budget, by a player who follows the hints:

| Picking | Rookie | Regular | Champion |
|-|-:|-:|-:|
| a hinted rule at random | 141 | 31 | 21 |
| the hinted rule that breaks the most suspects | 140 | 66 | 26 |

That player starts with a word that can be said aloud, takes a hinted repair, passes over rules that would leave it among three words or fewer, and guesses when three suspects or fewer or no hinted rules are left. Its own luck can move a figure by ten or so. `PROGRAM=tmp/main slow/rivals.py` measures them again, in a few minutes.

## The ladder

With `--ladder`, you meet the three rivals in that order, at one clubhouse, and you have three lives. It can't go with `--rival`. A win moves you up. A loss costs a life, and you meet that rival again. Each duel has new passwords and full budgets, and a summary comes last.

- **House rules.** After you beat the rookie or the regular, `keep N` makes one of that duel's rules stand from the start of every later duel, and `keep none` passes. It has to leave at least 1,000 allowed words.
- **Retired passwords.** When a duel ends, every password in its histories is retired. Nobody may hold it again, though it may be guessed.

`rules` shows both. If they leave the computer no word that it can say aloud, it starts with any allowed word, and the doorkeeper says so.

## What is proved

Stet's compiler proves these things of every duel, against any rival and under any house rules. The referee is the code that judges moves for the doorkeeper.

- **Moves are judged fairly.** A rule is accepted exactly when its author's password obeys it, its kind is open, and it shuts out some word that's still allowed. A repair is accepted exactly when it obeys every rule, isn't retired and fits the budget, and it costs exactly its edit distance.
- **A loss is real.** You lose only if your password was guessed, or if there's no repair that you can afford.
- **The referee tells the truth** when it announces a move, refuses one or reminds you of a guess. A reminder tells you nothing new, and changes nothing.
- **The computer doesn't read your password.** Whichever one you choose, it plays the same way until the referee announces something different or the duel ends. In the same way, the facts behind your board, hints and suspects don't give its password away.
- **The suspects always include the real password.**
- **The ladder follows its rules** for each result that it records. A win moves you up, a loss costs a life, and that duel's passwords are retired. Nobody starts with a password that breaks a house rule, or ever holds a retired one.

## What is only tested

The proofs stop short of the terminal, and they take the meaning of each rule from the code. So we rely on tests for what a rule means and when it opens, how your lines and options are read, and all that's printed, including the hints and the ending. The same goes for how well each rival plays, that a duel goes on until someone wins or you leave, that a seed repeats a game, and that the ladder records each duel once, offers the right rules and counts the words that they leave. No proof rules out a crash or a hang.

Keeping the computer's passwords off the screen until the ending isn't wholly proved either. The compiler limits which code may ask for them, but new code could find another way, so the tests look for them in all that's printed early.

`stet prove --thorough` checks the proofs, and `stet test --thorough --scripts` runs the tests.

## The code

| In src/ | Has |
|-|-|
| word, key, keypad, clubhouse | words, edit distance, and what can be typed at each door |
| rule, form, wording, rule_parser | what rules mean, when they open, how they're printed, and how they're typed |
| house, rulebook | which words are allowed, and the search for repairs |
| secret, duel | the budget, the histories and the referee |
| reach, suspects, view, game | what each player can know |
| steps, proofs/reach | the proof that a repair never takes a password out of its suspects |
| appraisal, scoring | what a rule would do to each side, and the formulas that score a move |
| computer, rival, shape | the computer player, who it plays as, and the words that it can say |
| rookie, regular, champion, hunches | each rival's judgement |
| bout, stream | a game against the computer, the proof that it plays blind, and a seed's random numbers |
| ladder | the lives, and what each duel leaves for the next |
| command | what a typed line means at each prompt |
| narration, ladder_screens, refusals, hints, ending | the words of every screen |
| mode | which screens a single duel gets, and which a ladder does |
| session, main | running the game on the terminal, and its options |

package.stet limits which modules may read a password. A module's tests are beside it, in a .tests file. The main_*.tests files play whole games through runner.tests, with a file for each subject.

In test/, duels.py and ladders.py play against the built program. They share door.py to talk to it, screens.py to read it, player.py to choose moves, and checks.py and secrecy.py to check the result. referee.py is a second referee, which shares no code with the program on purpose.

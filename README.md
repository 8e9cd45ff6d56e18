# Your Password Must Contain

A word duel against the computer, for a seat in a make-believe clubhouse. You each invent a secret password on the door's keypad, and take turns adding ever stranger rules that your own obeys. A password that breaks has to be repaired from a budget of six edits. Win by leaving the computer a repair that it can't afford, or by guessing its word. Every rule you make is a clue to yours.

    stet build
    tmp/main

`--edits N` sets the budget: a small one makes a brawl, and a large one a guessing game. `--seed N`, with the same other options, repeats a duel or a ladder. To see a short duel:

    printf '%s\n' glub7 'contain g' 'end digit' gluba7 'guess bulgo4' | tmp/main --seed 2

It ends with both words' histories:

      YOU        COMPUTER
      glub7      bulbo4
      |          bulgo4 -1  1. you: contain the letter g
      |          |          2. computer: not repeat a key
      |          |          3. you: end with a digit
      gluba7 -1  |          4. computer: be exactly 6 keys long
      |          GUESSED       you guessed bulgo4: right
      gluba7     bulgo4
      5 left     5 left

## Playing

| Type | To |
|-|-|
| `contain g`, `not end digit` | add a rule. Four kinds open in each of the first five rounds, up to `scrabble 17` and `palindrome` |
| `guess WORD` | use your turn on a guess, and hear if it's right, hot (one edit away), warm (two) or cold |
| a new password | repair yours when it's broken. Inserting, deleting or replacing a key costs one edit |
| `menu`, `rules` | list the kinds of rule that are open, or the standing rules and the score |
| `hint` | see some rules that you could add, with what each does to both sides, or some cheapest repairs |
| `suspects` | see the words that the computer's password could still be |
| `help`, `quit` | read how to play, or leave |

A rule can also be typed as the game prints it, with or without the decree's quotation marks, and with or without its own footnote in brackets on the same line.

If you've already guessed a word in this duel, and the computer hasn't repaired its password since, the doorkeeper reminds you of its answer and you move again. Your own repairs don't matter. Once the computer has repaired, the word is an ordinary guess, whatever its answer: it takes your turn and can win, and you're told that you've tried it before.

Leaving a duel by `quit` or Ctrl-D shows the ending. Ctrl-C stops the game at once, with no histories, summary or replay line, so a game that began without `--seed` can't then be replayed.

The suspects come from the doorkeeper's announcements alone. You may do better: the computer starts with a word that can be said aloud, and always makes one of the cheapest repairs.

## Rivals

`--rival rookie`, `regular` or `champion` plays one duel against that rival. The regular is the default. Only their judgement differs:

- The rookie tries any rule that might hurt. It's likelier to guess when few suspects are left, but doesn't wait to be sure: it may guess one of six words, and often misses.
- The regular weighs what each rule would cost you against what it gives away.
- The champion also works out from the announcements which suspects are likely. It supposes that you favor words that can be said aloud and seldom overpay for a repair, and it steers its own repairs toward your likely password, where your rules hurt least.

These are the duels won in seeds 0 to 199, at the default budget, by a player who follows the hints:

| Picking | Rookie | Regular | Champion |
|-|-:|-:|-:|
| a hinted rule at random | 141 | 31 | 21 |
| the hinted rule that breaks the most suspects | 140 | 66 | 26 |

That player starts with a word that can be said aloud, takes a hinted repair, passes over rules that would leave it among three words or fewer, and guesses when three suspects or fewer or no hinted rules are left. Its own luck can move a figure by ten or so. `PROGRAM=tmp/main slow/rivals.py` measures them again, in a few minutes.

## The ladder

`--ladder` meets the three in that order, at one clubhouse, with three lives. It can't go with `--rival`. A win moves you up. A loss costs a life, and you meet that rival again. Each duel has new passwords and full budgets, and a summary comes last.

- **House rules.** After you beat the rookie or the regular, `keep N` makes one of that duel's rules stand from the start of every later duel, and `keep none` passes. It has to leave at least 1,000 allowed words.
- **Retired passwords.** When a duel ends, every password in its histories is retired. Nobody may hold it again, though it may be guessed.

`rules` shows both. If they leave the computer no word that it can say aloud, it starts with any allowed word, and the doorkeeper says so.

## What's proved

The referee is the code that judges moves for the doorkeeper. All of this holds for each rival, and under any house rules and retired words.

- A rule is accepted exactly when its author's current password obeys it, its kind is open, and it shuts out some word that's still allowed.
- A repair is accepted exactly when it obeys every standing rule, isn't retired and fits the budget. It costs exactly its edit distance, and nothing else costs edits.
- When the referee refuses a move, its reason is true.
- You lose on edits exactly when a rule breaks your password and no repair is affordable. A guess wins exactly when it's the rival's current password.
- The referee announces each move, and tells the truth about whether a rule broke a password, what a repair cost and how warm a guess was.
- You get a reminder exactly when you've already guessed that word in this duel, and the computer hasn't repaired since. It repeats the answer that you got, which is still true, so it never hides a winning guess.
- A reminder tells you nothing new. Any two duels with the same announcements have the same reminders, whatever the passwords are.
- A reminder changes nothing: not the duel, the computer's mind, or the random numbers of the computer or the hints.
- The referee's history of a password has every version of it, in order.
- The computer doesn't read your password. Take two duels with the same seed, budget, rival and earlier duels, in which you have any two passwords and make any moves. The computer makes the same moves in both, until the referee announces different things or one duel ends. That covers its lists of suspects, the champion's hunches and its random numbers.
- Your view of a duel, which the board, the hints and the suspects are made from, doesn't give the computer's password away. Take two duels in which it has any two passwords, and you have the same one and make the same moves. Your view is the same in both, until the referee announces different things or one duel ends.
- Once a duel has been set up, no ending is made until its play has stopped. That play only stops when someone wins or you leave is only tested.
- Each password is always among its suspects.
- The computer never tries a move that the referee would refuse, and always makes one of the cheapest repairs. When it has a turn and one suspect left, it wins.
- Nobody starts with a password that breaks a house rule, or ever holds a retired one.
- A finished duel retires just the passwords in its two histories. Nothing else retires a word, or brings one back.
- The computer's starting word comes from the seed, the number of duels played, the house rules and the retired words alone.
- A win moves you up one rival, and a loss costs one life. The ladder is over only when you beat the champion or lose your last life.
- A rule is only kept if it was offered, and leaves at least 1,000 allowed words. Which rules are offered, and that an offer which leaves enough is accepted, are only tested.

These proofs stop at the referee, the computer, the handling of a reminder, the timing of the ending and the ladder's records:
- They take "obeys" and "open" from the code, so what a rule means and when it opens are only tested.
- Reading the options, reading a line as a move, and putting an announcement into words are only tested.
- Lives, rivals and retired words are proved right for each duel that the ladder records. That it records every finished duel, once, is only tested.
- The counts of 1,000 words and of one suspect rely on no word being listed twice, which is only tested.
- No proof rules out a crash or a hang.

The compiler also enforces that:
- The computer's modules can't ask the referee for a password.
- The ending is the only screen that can ask the referee for the computer's password. The code that prints is handed the announcement of a computer's move, and never the move or the computer's view.
- Only the ladder can ask for a finished duel's passwords, and only src/session.stet for a reminder.
- Only src/bout.stet can change the game in play or ask the computer for a move.

## What's checked at run time

The program would crash rather than go on if a move came at the wrong stage of a turn, or if a password that isn't on the keypad reached the referee.

## What's only tested

- What each rule means, against a model at every clubhouse, and the kind and values of all 36 keys.
- How each kind of rule is read and worded, and the round in which it opens.
- That a rule can be typed back as it's printed, and with no other text in brackets, and that the advice on a mistyped rule leads to the rule that was meant.
- That a password does what a footnote says exactly when it obeys that rule or ban.
- That the computer starts with a word that can be said aloud if one is allowed, that it picks rules that hurt, and that a duel ends.
- How hard each rival is, and that the same seed, options and lines give the same ladder.
- That the suspects are just the words that NOTES.md says.
- That no screen shows one of the computer's passwords early. The proofs and the compiler close today's ways to get one, but not a new one that's added to src/duel.stet or src/bout.stet, or code that works one out by playing on a copy of the duel. So test/secrecy.py replays the scripts' duels and ladders, asks questions and draws refusals at every prompt, and looks for each password in all that comes before its ending. It may only be there as a suspect, a hint, a guess or your own password.
- All that's printed, including the announcements' words, the hints and the ending's table. test/duels.py plays whole duels against the built program at every clubhouse, and test/referee.py, which shares no code with it, checks each announcement and reminder against both histories. A replay without the reminded guesses has to print the rest unchanged. test/ladders.py does the same for whole ladders, and keeps its own lives, house rules and allowed words.

## The code

| In src/ | Has |
|-|-|
| word, key, keypad, clubhouse | words, edit distance, and what can be typed at each door |
| rule, form, wording, rule_parser, house, rulebook | what rules mean, when they open, how they're printed and typed, which words are allowed, and the search for repairs |
| secret, duel | the budget, the histories and the referee |
| reach, suspects, view, game | what each player can know |
| steps, proofs/reach | the proof that a repair never takes a password out of its suspects |
| appraisal, scoring, computer, hints | weighing moves, for the computer and for you |
| rival, shape, rookie, regular, champion, hunches | the rivals, the words that they can say, and each one's judgement |
| bout, stream | a game against the computer, its random numbers, and the proof that it plays blind |
| ladder | the lives, and what each duel leaves for the next |
| command, narration, ladder_screens, mode, refusals, ending, session, main | the terminal |

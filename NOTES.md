# Notes

## Rules that must always hold
1. Nobody can impose a rule that their own current password breaks.
2. A starting password obeys every house rule, and a repaired one obeys every standing rule, whoever made it. Nobody ever holds a retired password.
3. A repair costs exactly its edit distance. Nothing else costs edits, and nobody spends more than their budget.
4. I only lose if my password was really guessed, or if there's really no repair that I can afford.
5. What the doorkeeper announces is true: whether a rule broke a password, what a repair cost, and how warm a guess was.
6. No rival reads my password, to choose a rule, a guess or its own starting word. It may know only what earlier endings showed and what the doorkeeper announces.
7. The computer's passwords stay secret until the duel's ending, though a word may still turn up as a suspect, a hint, a guess or my own password. The ending shows every password that each of us had, in order.
8. A reminder tells me nothing new, costs nothing and changes nothing, however often I draw it. Whether I get one, and what it says, follow from the announcements of my own accepted guesses and of the computer's repairs. The rest of the duel, with the computer's play, the hints and the ending, goes just as if I hadn't typed that line.
9. A footnote never tells me to do the opposite of its rule. In the decree, on the board and in a refused repair, a ban's footnote says how to obey the ban, unless it's an "add up" legend, which is the same for a rule and its ban.
10. Any rule that the game prints can be typed back as printed, and means the same rule. A sentence or a shorthand may be in quotation marks. A sentence may be followed by its own footnote, after any closing quotation mark, and any other text in brackets is refused.
11. The same seed, options and typed lines give the same duel or ladder.

## Other rules that a player would notice

### Playing a duel
- A password is 4 to 6 keys from the clubhouse's keypad of ten. The two passwords may be the same.
- You move first. A round is your turn and then the computer's, and a repair doesn't use up a turn.
- A password can only be changed when a rule has broken it. You may pay for more than the cheapest repair, and you may spend your last edit and play on.
- While you owe a repair, a rule or a guess is refused, even a repeated guess.
- A rule that shuts out no word that's still allowed is refused, so a rule can't be used to pass.
- The letter y is a consonant. A word with no digits has a digit sum of 0, and Roman numerals are simply added, in any order.
- A guess has to fit the keypad, but needn't obey the standing rules.
- Both sides hear whether a rule broke a password, what a repair cost, and each guess with its warmth.

### Hints and suspects
- A hint's figures are counted over all the suspects, with the share rounded to a whole percent.
- After a repair, the suspects are the allowed words within its cost of an earlier suspect. So the list never misses the password, but holds words that it can't be. `help` tells you the computer's two habits, which the list doesn't allow for.

### Typing and leaving
- Case and blank lines are ignored, a refused line costs nothing, and a line's length has no limit.
- A refused password is told its first fault: keypad or length, broken rule, retired, too costly.
- The advice on a mistyped ban keeps its "not", and shows the menu's row for that kind of rule. A mistyped rule in quotation marks is only told that the door doesn't know it.
- The ending's columns line up at every budget.
- The replay line comes once, last. It has `--ladder`, or a single duel's rival unless that's the regular. A single duel that's left before it has a password has none.
- The exit code is 0 whoever wins, and 2 for an unknown rival or for `--rival` with `--ladder`. At any prompt, Ctrl-C ends the program by its signal.

### Rivals
- A seed gives each rival the same clubhouse and first password.
- In 200 duels, a player who picks hinted rules at random beats the rookie 110 to 180 times. One who picks the hint that breaks the most suspects beats the champion at most 45 times.
- A single duel names its rival only in the replay line, and winning it welcomes you to the club.
- The computer can say a word aloud if its vowels, consonants and digits make one of fifteen shapes.

### The ladder
- Lives never come back. Only beating the champion welcomes you to the club, and only losing the last life shuts the door.
- The first duel plays as `--rival rookie` does, hints and all. Each duel starts at round 1.
- You may keep a rule that either side made in the duel, even the last. If none was made, nothing is asked.
- `keep N` takes the rule's number on the board, so after one house rule the list starts at 2.
- The 1,000 words that a kept rule has to leave are counted once this duel's passwords are retired. `keep none` is always accepted.
- House rules stand even before their kinds open. They're numbered first, in the order kept, and marked "house:".
- A retired word isn't an allowed word, so it's never hinted, suspected or counted, and saves nobody from losing on edits.
- `rules` is answered at every prompt of a ladder. If the computer has no word that it can say aloud, the doorkeeper says so before you invent yours.
- However a ladder ends, its summary has a row for each finished duel. One that you left isn't finished.

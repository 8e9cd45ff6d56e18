# Notes

## Open questions about the spec
None.

## Rules that must always hold
1. Nobody can impose a rule that their own current password breaks.
2. A repaired password obeys every standing rule, whoever made it.
3. A repair costs exactly its edit distance. Nothing else costs edits, and nobody spends more than their budget.
4. The computer chooses its rules and guesses without reading my password.
5. I only lose if my password was really guessed, or if there's really no repair that I can afford.
6. The ending shows every password that each of us had, in order.
7. What the doorkeeper announces is true: whether a rule broke a password, what a repair cost, and how warm a guess was.
8. A footnote never tells me to do the opposite of its rule.
9. Nobody ever starts with a password that breaks a house rule, or holds a retired one.
10. No rival reads my password for its own starting word either. It may know only what earlier endings showed and what the doorkeeper announces.
11. The same seed, options and typed lines give the same ladder.
12. A reminder costs nothing and changes nothing: the rest of the duel, hints and all, goes just as if I hadn't typed that line.
13. A reminder tells me nothing new. Whether I get one, and what it says, follow from what the doorkeeper has already announced.
14. Any rule that the game prints can be typed back as printed, with its quotation marks or its footnote, and means the same rule.
15. The computer's passwords stay secret until the duel's ending. A word may still turn up as a suspect, a hint, a guess or my own password.

## Other rules that a player would notice
- A password is 4 to 6 keys from the clubhouse's keypad of ten.
- You move first. A round is your turn and then the computer's, and a repair doesn't use up a turn.
- Your own rules bind you.
- You may spend your last edit and play on. You lose when a rule breaks your password and every repair costs more than you have left.
- A password can only be changed when a rule has broken it. You may pay for more than the cheapest repair.
- A rule that shuts out no word that's still allowed is refused, so a rule can't be used to pass.
- Both sides hear whether a rule broke a password, what a repair cost, and each guess with its warmth.
- A guess takes your turn, in place of a rule. A wrong one is told whether it's one edit from the password, two, or more.
- A guess has to fit the keypad, but needn't obey the standing rules.
- A word can draw a reminder any number of times. The computer doesn't hear of a reminder, and the ending has no row for it.
- A word that you last guessed before the computer's last repair is an ordinary guess, whatever its answer, with a line that says why. It narrows the suspects, and has a row in the ending.
- Only your own accepted guesses count for a reminder, or for that line: not the computer's, not a refused line, and not those of a ladder's earlier duels. While you owe a repair, a repeated guess is refused like any other.
- The two passwords may be the same.
- A hint's figures are counted over all the suspects, with the share rounded to a whole percent.
- The suspects come from the doorkeeper's announcements alone. After a repair, they're the allowed words within its cost of an earlier suspect. So the list never misses the password, but holds words that it can't be.
- The computer starts with a password that can be said aloud, and always makes one of the cheapest repairs. Its suspects allow for neither, and `help` says so.
- A ban's footnote says what a password has to do to obey the ban, in the decree, on the board and in a refused repair. An "add up" legend is the same for a rule and its ban.
- The letter y is a consonant. A word with no digits has a digit sum of 0, and Roman numerals are simply added, in any order.
- A footnote can only follow its own rule's sentence, after any closing quotation mark. Any other text in brackets is refused. A shorthand such as `not end digit` may be in quotation marks too, since `help` prints it so.
- The advice on a mistyped ban keeps its "not", and shows the menu's row for that kind of rule.
- Case and blank lines are ignored, a refused line costs nothing, and a line's length has no limit.
- The ending's columns line up at every budget.
- Quitting or ending the input mid-duel shows both histories. The exit code is 0 whoever wins.
- Ctrl-C isn't quitting. At any prompt, it ends the program by its signal, and nothing more is printed.

### Rivals
- A seed gives each rival the same clubhouse and first password.
- In 200 duels, a player who picks hinted rules at random beats the rookie 110 to 180 times. One who picks the hint that breaks the most suspects beats the champion at most 45 times.
- An unknown rival, or `--rival` with `--ladder`, is a usage error, with exit code 2.
- A single duel names its rival only in the replay line, and winning it welcomes you to the club.
- The replay line comes once, last. It has `--ladder`, or a single duel's rival unless that's the regular. A single duel that's left before it has a password has none.

### The ladder
- Lives never come back. Only beating the champion welcomes you to the club, and only losing the last life shuts the door.
- The first duel plays as `--rival rookie` does, hints and all. Each duel starts at round 1, with full budgets, and you move first.
- After beating the rookie or the regular, you may keep one rule that either side made in that duel, even the last. If none was made, nothing is asked.
- `keep N` takes the rule's number on the board, so after one house rule the list starts at 2.
- A rule can't be kept if it would leave fewer than 1,000 allowed words once this duel's passwords are retired. `keep none` is always accepted.
- House rules stand even before their kinds open. They're numbered first, in the order kept, and marked "house:".
- A retired word isn't an allowed word, so it's never hinted, suspected or counted, and saves nobody from losing on edits.
- A refused password is told its first fault: keypad or length, broken rule, retired, too costly.
- `rules` shows the house rules and the retired words at every prompt of a ladder.
- The computer can say a word aloud if its vowels, consonants and digits make one of fifteen shapes. If no allowed word does, it starts with any allowed word, and the doorkeeper says so before you invent yours.
- However a ladder ends, its summary has a row for each finished duel. One that you left isn't finished.

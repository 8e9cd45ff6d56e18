# Notes

## Open questions about the spec
- **When is a budget exhausted?** Here you may spend your last edit and play on. You lose when a rule breaks your password and every repair costs more than you have left.
- **Do your own rules bind you?** Here they do, since a repair satisfies "all standing rules".
- **What does a guess cost?** Here it takes your turn, in place of a rule. A wrong guess is told whether it's one edit from the password, two, or more.
- **How short is a password, and of what?** Here it's 4 to 6 keys from the clubhouse's keypad of ten. With all 36 letters and digits, a duel's few rules would never make a word guessable.
- **How sharp should the suspects be?** After a repair, they're the allowed words within its cost of an earlier suspect. So the list never misses the password, but holds words that it can't be. Allowing for the computer's repairs always being the cheapest would shorten your list, and make guessing easier.
- **Should a ban's footnote be negated?** Here it only defines the term, so "must not be easy to chant" is followed by "(no two vowels, consonants or digits in a row)", which is what you have to avoid.

## Rules that must always hold
1. Nobody can impose a rule that their own current password breaks.
2. A repaired password obeys every standing rule, whoever made it.
3. A repair costs exactly its edit distance. Nothing else costs edits, and nobody spends more than their budget.
4. The computer chooses its rules and guesses without reading my password.
5. I only lose if my password was really guessed, or if there's really no repair that I can afford.
6. The ending shows every password that each of us had, in order.
7. What the doorkeeper announces is true: whether a rule broke a password, what a repair cost, and how warm a guess was.

## Other rules that a player would notice
- You move first. A round is your turn and then the computer's, and a repair doesn't use up a turn.
- A password can only be changed when a rule has broken it. You may pay for more than the cheapest repair.
- A rule that shuts out no word that's still allowed is refused, so a rule can't be used to pass.
- Both sides hear whether a rule broke a password, what a repair cost, and each guess with its warmth.
- A guess has to fit the keypad, but needn't obey the standing rules.
- The two passwords may be the same.
- A hint's figures are counted over all the suspects, with the share rounded to a whole percent.
- The computer starts with a password that can be said aloud, though its suspects don't allow for that.
- The letter y is a consonant. A word with no digits has a digit sum of 0, and Roman numerals are simply added, in any order.
- A rule can also be typed as the sentence that the game prints for it. Case and blank lines are ignored, and a refused line costs nothing.
- Quitting or ending the input mid-duel shows both histories. The exit code is 0 whoever wins.

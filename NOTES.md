# Notes

## Open questions about the spec
- **When is a budget exhausted?** Here you may spend your last edit and play on. You lose when a rule breaks your password and every repair costs more than you have left.
- **Do your own rules bind you?** Here they do, since a repair satisfies "all standing rules".
- **What does a guess cost?** Here it takes your turn, in place of a rule. A wrong guess is told whether it's one edit from the password, two, or more.
- **How short is a password, and of what?** Here it's 4 to 6 keys from the clubhouse's keypad of ten. With all 36 letters and digits, a duel's few rules would never make a word guessable.

## Rules that must always hold
1. Nobody can impose a rule that their own current password breaks.
2. A repaired password obeys every standing rule, whoever made it.
3. A repair costs exactly its edit distance. Nothing else costs edits, and nobody spends more than their budget.
4. The computer chooses its rules and guesses without reading my password.
5. I only lose if my password was really guessed, or if there's really no repair that I can afford.
6. The ending shows every password that each of us had, in order.
